// Estimates how many travelers a day a network of routes would carry. It goes by average waits in
// place of a timetable, so it's rough, but it's quick enough to try hundreds of networks.
import ../rules/basics { Airline, CityId, Route, city_count, day }
import ../rules/kinds { Kind, Mix }
import ../rules/trips { connection, max_legs }
import ./airways { Airways }
import ./dispatch

// One airline's view of the market. `threats` has the other's offer for each pair of cities.
pub type Forecast { threats: List<Threat?> }

// `room` is the share of those who'd like the trip that find a seat on it.
data Threat { minutes: F64, room: F64 }

// A route in the network. `minutes` includes the average wait, and `seats` is for a day, both ways.
data Link { route: Route, minutes: F64, seats: F64 }

// The quickest way to a city, by the places of its links in the network.
data Path { minutes: F64, links: List<Int> }

// The travelers a day who would take one path, if it had room for them all.
data Flow { pair: Int, path: Path, travelers: F64 }

pub fn Forecast.new(airways: Airways, airline: Airline) -> Forecast {
  unopposed = Forecast { threats: List.filled(city_count * city_count, none) }
  links = links_of(airways, airways.routes(airline.other()))
  flows = unopposed.flows(airways, links)
  rooms = room_on_links(links, flows)
  var threats = unopposed.threats
  for flow in flows {
    threats[flow.pair] = Threat { minutes: flow.path.minutes, room: room_on(flow.path, rooms) }
  }

  Forecast { threats }
}

// `routes` says which planes fly each.
pub fn Forecast.travelers(self, airways: Airways, routes: Map<Route, Mix>) -> F64 {
  links = links_of(airways, routes)
  flows = @flows(airways, links)
  rooms = room_on_links(links, flows)
  var total = 0.0
  for flow in flows { total += flow.travelers * room_on(flow.path, rooms) }

  total
}

// How many more travelers a day the airline might carry with more or fewer planes of a kind on this
// route. It's below zero for a loss.
pub fn gain(airways: Airways, airline: Airline, route: Route, kind: Kind, planes: Int = 1) -> Int {
  outlook = Forecast.new(airways, airline)
  routes = airways.routes(airline)
  more = outlook.travelers(airways, changed(routes, route, kind, planes))
    - outlook.travelers(airways, routes)
  more.round().to_int_clamped()
}

// The same routes, with more or fewer planes on one of them.
pub fn changed(
  take routes: Map<Route, Mix>,
  route: Route,
  kind: Kind,
  planes: Int,
) -> Map<Route, Mix> {
  routes.get_or_insert(route, Mix {}).add(kind, planes)
  routes.retain((_, mix) => mix.total() > 0)
  routes
}

fn links_of(airways: Airways, routes: Map<Route, Mix>) -> List<Link> {
  routes.map((route, planes) => {
    round_trip = F64(dispatch.round_trip(airways.atlas, route))
    interval = round_trip / F64(planes.total())
    flying = airways.atlas.flight_minutes(route.low, route.high)
    Link {
      route,
      minutes: F64(flying) + interval / 2.0,
      seats: F64(2 * planes.seats() * day) / round_trip,
    }
  })
}

// Traffic is taken to be the same both ways, so each pair of cities has one flow.
fn Forecast.flows(self, airways: Airways, links: [Link]) -> List<Flow> {
  var flows = List<Flow>()
  for from in 0..city_count {
    if not links.any(link => link.route.touches(from)) { continue }
    paths = paths_from(from, links)
    for to in from + 1..city_count {
      path = paths[to] else continue
      pair = from * city_count + to
      wishes = airways.demand.daily_between(from, to) + airways.demand.daily_between(to, from)
      share = share_won(path.minutes, F64(airways.atlas.patience(from, to)), @threats[pair])
      flows.push(Flow { pair, path, travelers: wishes * share })
    }
  }

  flows
}

fn paths_from(origin: CityId, links: [Link]) -> List<Path?> {
  var paths: List<Path?> = List.filled(city_count, none)
  paths[origin] = Path { minutes: F64(-connection), links: [] }
  for _ in 0..max_legs {
    // A round goes on from the paths that it began with, since a quicker one may have more legs.
    known = copy paths
    for id, link in links {
      extend(edit paths, known, link.route.low, link, id)
      extend(edit paths, known, link.route.high, link, id)
    }
  }

  paths
}

fn extend(edit paths: List<Path?>, known: [Path?], from: CityId, link: Link, id: Int) {
  so_far = known[from] else return
  (to, minutes) = (link.route.other_end(from), so_far.minutes + F64(connection) + link.minutes)
  if paths[to] is some(other) and other.minutes <= minutes { return }
  paths[to] = Path { minutes, links: so_far.links + [id] }
}

// A trip loses those for whom it's too slow, and those who find a quicker seat with the other
// airline.
fn share_won(minutes: F64, patience: F64, threat: Threat?) -> F64 {
  willing = chance_of_beating(minutes, patience)
  other = threat else return willing
  willing * (1.0 - other.room * chance_of_beating(other.minutes, min(minutes, patience)))
}

// Waits vary, so a trip that's slower on average is still sometimes the quicker.
fn chance_of_beating(minutes: F64, other: F64) -> F64 {
  1.0 / (1.0 + ((minutes - other) / 50.0).exp())
}

// Travelers come in clumps, so a link begins to turn some away before it's quite full.
fn room_on_links(links: [Link], flows: [Flow]) -> List<F64> {
  var wanted = List.filled(links.size, 0.0)
  for flow in flows {
    for id in flow.path.links { wanted[id] += flow.travelers }
  }

  List.filled_by(
    links.size,
    id => 1.0 / (1.0 + (wanted[id] / links[id].seats).powi(4)).sqrt().sqrt(),
  )
}

fn room_on(path: Path, rooms: [F64]) -> F64 { path.links.map(id => rooms[id]).min() else 1.0 }
