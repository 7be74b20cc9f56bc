// The quickest ways across a network. They go by average waits in place of a timetable.
import ../rules/basics { CityId, Route, city_count, day }
import ../rules/kinds { Mix }
import ../rules/trips { connection, max_legs }
import ./atlas { Atlas }
import ./timetable

// A route in the network. `minutes` includes the average wait, and `seats` is for a day, both ways.
pub data Link { route: Route, minutes: F64, seats: F64 }

// The share of those who want a seat that get one. Travelers come in clumps, so a link begins to
// turn some away before it's quite full.
pub fn Link.room_for(self, wanted: F64) -> F64 {
  1.0 / (1.0 + (wanted / @seats).powi(4)).sqrt().sqrt()
}

// A link as it's seen from one of its ends. `link` is its place in the network.
pub data Gate { link: Int, to: CityId, minutes: F64 }

// A way to a city. `link` is the place of its last leg in the network, and `before` has the rest.
pub data Path { city: CityId, minutes: F64, link: Int, before: Frozen<Path>? }

pub fn links_of(atlas: Atlas, routes: Map<Route, Mix>) -> List<Link> {
  routes.map((route, planes) => {
    round_trip = F64(timetable.round_trip(atlas, route))
    interval = round_trip / F64(planes.total())
    flying = atlas.flight_minutes(route.low, route.high)
    Link {
      route,
      minutes: F64(flying) + interval / 2.0,
      seats: F64(2 * planes.seats() * day) / round_trip,
    }
  })
}

// The ways out of each city.
pub fn gates_of(links: [Link]) -> List<List<Gate>> {
  var gates = List.filled(city_count, List<Gate>())
  for link, Link { route, minutes, .. } in links {
    gates[route.low].push(Gate { link, to: route.high, minutes })
    gates[route.high].push(Gate { link, to: route.low, minutes })
  }

  gates
}

// The quickest way to each city. A round goes on from just the paths that the last one found.
pub fn quickest_from(origin: CityId, gates: [List<Gate>]) -> List<Frozen<Path>?> {
  var paths: List<Frozen<Path>?> = List.filled(city_count, none)
  var latest: List<Frozen<Path>?> = [none]
  for _ in 0..max_legs {
    for before in replace(edit latest, []) {
      ready = if before is some(path) { path.minutes + F64(connection) } else { 0.0 }
      for gate in gates[before?.city else origin] {
        (city, minutes) = (gate.to, ready + gate.minutes)
        if city == origin or paths[city] is some(other) and other.minutes <= minutes { continue }
        paths[city] = Frozen.of(Path { city, minutes, link: gate.link, before })
        latest.push(paths[city])
      }
    }
  }

  paths
}

// How long the path takes if its links are these.
pub fn Path.minutes_on(self, links: [Link]) -> F64 {
  before = @before else return links[@link].minutes
  before.minutes_on(links) + F64(connection) + links[@link].minutes
}
