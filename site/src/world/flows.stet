// Travelers on their way across a network, and the room that its links have for them.
import ../rules/basics { city_count }
import ./paths { Link, Path }

// The travelers a day who would take one path, if it had room for them all. `pair` is
// `from * city_count + to`.
pub data Flow { pair: Int, path: Frozen<Path>, travelers: F64 }

// Traffic is taken to be the same both ways, so each pair of cities has one flow, by its quickest
// path. `takers` says how many of a pair's travelers would take a trip of so many minutes.
pub fn across(links: [Link], takers: fn(Int, F64) -> F64) -> List<Flow> {
  gates = paths.gates_of(links)
  var flows = List<Flow>()
  for from in 0..city_count {
    if gates[from].is_empty() { continue }
    quickest = paths.quickest_from(from, gates)
    for to in from + 1..city_count {
      path = quickest[to] else continue
      pair = from * city_count + to
      flows.push(Flow { pair, path, travelers: takers(pair, path.minutes) })
    }
  }

  flows
}

// For each link, the share of those who want a seat on it that get one.
pub fn room_on_links(links: [Link], flows: [Flow]) -> List<F64> {
  rooms_for(links, wanted_on_links(links, flows))
}

pub fn wanted_on_links(links: [Link], flows: [Flow]) -> List<F64> {
  var wanted = List.filled(links.size, 0.0)
  for flow in flows { add_along(edit wanted, flow.path, flow.travelers) }

  wanted
}

pub fn rooms_for(links: [Link], wanted: [F64]) -> List<F64> {
  List.filled_by(links.size, id => links[id].room_for(wanted[id]))
}

pub fn add_along(edit wanted: List<F64>, path: Path, travelers: F64) {
  wanted[path.link] += travelers
  if path.before is some(before) { add_along(edit wanted, before, travelers) }
}

pub fn room_on_fullest_leg(path: Path, rooms: [F64]) -> F64 {
  before = path.before else return rooms[path.link]
  min(rooms[path.link], room_on_fullest_leg(before, rooms))
}
