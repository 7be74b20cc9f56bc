// Estimates how many travelers a day a network of routes would carry. It goes by average waits in
// place of a timetable, so it's rough, but it's quick enough to try hundreds of networks.
import ../rules/basics { Airline, CityId, Route, city_count, day }
import ../rules/kinds { Kind, Mix }
import ./airways { Airways }
import ./atlas { Atlas }
import ./demand { Demand }
import ./network { changed, swapped }
import ./paths { Link, Path, links_of }

// In looking for a detour, a link that has no room counts as this much slower.
const full_link_minutes = 400.0

// One airline's view of the market, for each pair of cities. Someone who leaves an empty seat with
// the other airline counts as one traveler, plus `rivalry`.
pub type Forecast { pairs: List<Pair>, rivalry: F64 = 0.0 }

// `wishes` is for a day, both ways. `threat` is the other airline's offer.
data Pair { wishes: F64, patience: F64, threat: Threat? = none, usual: Takers? = none }

// The travelers a day who would take a trip of this length.
data Takers { minutes: F64, travelers: F64 }

// `willing` is the share of travelers for whom it's quick enough, and `room` is the share of those
// that find a seat on it.
data Threat { minutes: F64, willing: F64, room: F64 }

// The travelers a day who would take one path, if it had room for them all.
data Flow { pair: Int, path: Frozen<Path>, travelers: F64 }

// This takes today's demand to last, even if there's a festival.
pub fn Forecast.new(airways: Airways, airline: Airline, rivalry: F64 = 0.0) -> Forecast {
  Forecast { ..Forecast.under(airways.demand, airways, airline), rivalry }
}

fn Forecast.under(demand: Demand, airways: Airways, airline: Airline) -> Forecast {
  var outlook = Forecast {
    pairs: List.filled_by(city_count * city_count, pair => {
      (from, to) = (pair / city_count, pair % city_count)
      Pair {
        wishes: demand.daily_between(from, to) + demand.daily_between(to, from),
        patience: F64(airways.atlas.patience(from, to)),
      }
    }),
  }

  links = links_of(airways.atlas, airways.routes(airline.other()))
  flows = outlook.flows(links)
  rooms = room_on_links(links, flows)
  for flow in flows {
    edit pair = outlook.pairs[flow.pair]
    (minutes, room) = (flow.path.minutes, room_on(flow.path, rooms))
    pair.threat = Threat { minutes, willing: chance_of_beating(minutes, pair.patience), room }
  }

  outlook
}

// `routes` says which planes fly each.
pub fn Forecast.travelers(self, airways: Airways, routes: Map<Route, Mix>) -> F64 {
  links = links_of(airways.atlas, routes)
  flows = @flows(links)
  carried(flows, room_on_links(links, flows))
}

// The same with one more plane on the route, for each kind in turn. They'd keep the same timetable,
// so the trips are only worked out once.
pub fn Forecast.with_each_kind(
  self,
  airways: Airways,
  routes: Map<Route, Mix>,
  route: Route,
) -> List<F64> {
  networks = Kind.all.map(kind => links_of(airways.atlas, changed(copy routes, route, kind, 1)))
  flows = @flows(networks[0])
  wanted = wanted_on_links(networks[0], flows)
  networks.map(links => carried(flows, rooms_for(links, wanted)))
}

// Networks that are much like this one will be forecast more quickly, with the same results.
pub fn Forecast.prepare_for(edit self, airways: Airways, routes: Map<Route, Mix>) {
  for flow in @flows(links_of(airways.atlas, routes)) {
    @pairs[flow.pair].usual = Takers { minutes: flow.path.minutes, travelers: flow.travelers }
  }
}

fn carried(flows: [Flow], rooms: [F64]) -> F64 {
  var total = 0.0
  for flow in flows { total += flow.travelers * room_on(flow.path, rooms) }

  total
}

// How many more travelers the airline might carry in the next 24 hours, with more or fewer planes
// of a kind on this route. It's below zero for a loss.
pub fn gain(airways: Airways, airline: Airline, route: Route, kind: Kind, planes: Int = 1) -> Int {
  Baseline.new(airways, airline).adding(route, kind, planes: planes)
}

// The gain from adding a plane of this kind to a route, from taking one off, and from swapping this
// kind for the other. It's none where the route hasn't the planes for that.
pub data Prospect { kind: Kind, adding: Int, removing: Int?, swapping: Int? }

pub fn prospects(airways: Airways, airline: Airline, route: Route) -> List<Prospect> {
  flying = airways.routes(airline).get(route) else Mix {}
  baseline = Baseline.new(airways, airline)
  routes = baseline.routes
  Kind.all.map(kind => Prospect {
    kind,
    adding: baseline.gain(changed(copy routes, route, kind, 1)),
    removing: if flying.count(kind) > 0 {
      baseline.gain(changed(copy routes, route, kind, -1))
    } else {
      none
    },
    swapping: if flying.count(kind) >= kind.per_trade() {
      baseline.gain(swapped(copy routes, route, kind))
    } else {
      none
    },
  })
}

// What an order is measured against: the airline's routes once its swaps are over, and what they'd
// carry in the next 24 hours.
pub type Baseline { atlas: Atlas, routes: Map<Route, Mix>, spells: List<Spell> }

// A share of those hours in which the demand stays the same, and the travelers a day at that rate.
// Each is forecast by itself, since a festival's crowd can't use the seats that fly after it.
data Spell { share: F64, outlook: Forecast, travelers: F64 }

fn Spell.new(minutes: Int, take outlook: Forecast, atlas: Atlas, routes: Map<Route, Mix>) -> Spell {
  travelers = outlook.travelers_closely(atlas, routes)
  Spell { share: F64(minutes) / F64(day), outlook, travelers }
}

// A festival ends at midnight, and one that hasn't begun isn't foreseen.
pub fn Baseline.new(airways: Airways, airline: Airline) -> Baseline {
  routes = network.after_swaps(airways, airline)
  after_festival = if airways.demand.festival is none { 0 } else { airways.now % day }
  var spells: List<Spell> = [
    Spell(day - after_festival, Forecast.new(airways, airline), airways.atlas, routes),
  ]
  if after_festival > 0 {
    ordinary = Forecast.under(Demand.new(airways.atlas), airways, airline)
    spells.push(Spell(after_festival, ordinary, airways.atlas, routes))
  }

  Baseline { atlas: airways.atlas, routes, spells }
}

pub fn Baseline.adding(self, route: Route, kind: Kind, planes: Int = 1) -> Int {
  @gain(changed(copy @routes, route, kind, planes))
}

fn Baseline.gain(self, routes: Map<Route, Mix>) -> Int {
  change = @spells.sum(spell => {
    spell.share * (spell.outlook.travelers_closely(@atlas, routes) - spell.travelers)
  })

  change.round().to_int_clamped()
}

// This is nearer the truth than `travelers`, but too slow for the planners. Those who find the
// quickest way full try another, as when a commuter opens a shortcut that's too small for them all.
fn Forecast.travelers_closely(self, atlas: Atlas, routes: Map<Route, Mix>) -> F64 {
  links = links_of(atlas, routes)
  quickest = @flows(links)
  rooms = room_on_links(links, quickest)
  crowded = List.filled_by(links.size, id => Link {
    ..links[id],
    minutes: links[id].minutes + full_link_minutes * (1.0 - rooms[id]),
  })

  // Both networks join the same pairs of cities, so their flows are in the same order.
  var detours = List<Flow>()
  for k, other in @flows(crowded) {
    (first, minutes) = (quickest[k].path, other.path.minutes_on(links))
    if minutes <= first.minutes_on(links) { continue }
    turned_away = 1.0 - room_on(first, rooms)
    detours.push(Flow { ..other, travelers: @takers(other.pair, minutes) * turned_away })
  }

  carried_closely(links, quickest + detours)
}

// Someone who's turned away from one leg takes no seat on the others, which leaves more room there.
// A few rounds are enough for that to settle.
fn carried_closely(links: [Link], flows: [Flow]) -> F64 {
  var rooms = List.filled(links.size, 1.0)
  for _ in 0..4 {
    var seated = List.filled(links.size, 0.0)
    for flow in flows {
      add_along(edit seated, flow.path, flow.travelers * room_on_every_leg(flow.path, rooms))
    }

    rooms = List.filled_by(links.size, id => links[id].room_for(seated[id] / rooms[id]))
  }

  flows.sum(flow => flow.travelers * room_on_every_leg(flow.path, rooms))
}

// Traffic is taken to be the same both ways, so each pair of cities has one flow.
fn Forecast.flows(self, links: [Link]) -> List<Flow> {
  gates = paths.gates_of(links)
  var flows = List<Flow>()
  for from in 0..city_count {
    if gates[from].is_empty() { continue }
    quickest = paths.quickest_from(from, gates)
    for to in from + 1..city_count {
      path = quickest[to] else continue
      pair = from * city_count + to
      flows.push(Flow { pair, path, travelers: @takers(pair, path.minutes) })
    }
  }

  flows
}

// A trip loses those for whom it's too slow, and those who find a quicker seat with the other
// airline.
fn Forecast.takers(self, pair: Int, minutes: F64) -> F64 {
  Pair { wishes, patience, threat, usual } = @pairs[pair]
  if usual is some(known) and known.minutes == minutes { return known.travelers }
  willing = chance_of_beating(minutes, patience)
  other = threat else return wishes * willing
  beaten = chance_of_beating(other.minutes, min(minutes, patience))

  // These would have found a seat with the other airline, and nobody else will fill it.
  taken = (other.willing - beaten) * other.room * other.room
  wishes * (willing * (1.0 - other.room * beaten + @rivalry * taken))
}

// Waits vary, so a trip that's slower on average is still sometimes the quicker.
fn chance_of_beating(minutes: F64, other: F64) -> F64 {
  1.0 / (1.0 + ((minutes - other) / 50.0).exp())
}

fn room_on_links(links: [Link], flows: [Flow]) -> List<F64> {
  rooms_for(links, wanted_on_links(links, flows))
}

fn wanted_on_links(links: [Link], flows: [Flow]) -> List<F64> {
  var wanted = List.filled(links.size, 0.0)
  for flow in flows { add_along(edit wanted, flow.path, flow.travelers) }

  wanted
}

fn rooms_for(links: [Link], wanted: [F64]) -> List<F64> {
  List.filled_by(links.size, id => links[id].room_for(wanted[id]))
}

fn add_along(edit wanted: List<F64>, path: Path, travelers: F64) {
  wanted[path.link] += travelers
  if path.before is some(before) { add_along(edit wanted, before, travelers) }
}

fn room_on_every_leg(path: Path, rooms: [F64]) -> F64 {
  before = path.before else return rooms[path.link]
  rooms[path.link] * room_on_every_leg(before, rooms)
}

fn room_on(path: Path, rooms: [F64]) -> F64 {
  before = path.before else return rooms[path.link]
  min(rooms[path.link], room_on(before, rooms))
}
