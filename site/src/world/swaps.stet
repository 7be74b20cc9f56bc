// A swap trades a route's own planes for the other kind. They first finish their flights, and count
// against the allowance until then, so the new planes have to wait for them.
import ../rules/basics { Minute, Route }
import ../rules/kinds { Kind, Mix }
import ../rules/plane { Plane }

// `kind` is that of the planes that go.
pub data Swap { route: Route, kind: Kind }

// The new planes that a route is waiting for, and the minute by which they'll all have come.
pub data Awaited { planes: Mix, until: Minute }

// It's none if the route has no swap under way.
pub fn awaited(fleet: [Plane], route: Route) -> Awaited? {
  going = fleet.filter(plane => plane.swapped_from == route)
  until = try going.flat_map(plane => plane.flights).map(flight => flight.arrives).max()
  jets = going.count(plane => plane.kind == :jet)
  Awaited { planes: Mix { jets: (going.size - jets) / 2, commuters: 2 * jets }, until }
}

// The same, for each route that has one.
pub fn under_way(fleet: [Plane]) -> Map<Route, Awaited> {
  var found = Map<Route, Awaited>()
  for route in Set.of(fleet.filter_map(plane => plane.swapped_from)) {
    if awaited(fleet, route) is some(planes) { found[route] = planes }
  }

  found
}

// A swap whose planes have all finished their flights, if there is one.
pub fn next_due(fleet: [Plane]) -> Swap? {
  for plane in fleet {
    swap = Swap { route: plane.swapped_from else continue, kind: plane.kind }
    if fleet.count(each => has_finished(each, swap)) >= swap.kind.per_trade() { return swap }
  }

  none
}

// Takes the planes of a swap that's due out of the fleet.
pub fn give_up(edit fleet: List<Plane>, swap: Swap) {
  for _ in 0..swap.kind.per_trade() {
    place = fleet.find_where(plane => has_finished(plane, swap)) else panic("the swap is due")
    _ = fleet.remove(place)
  }
}

fn has_finished(plane: Plane, swap: Swap) -> Bool {
  plane.swapped_from == swap.route and plane.kind == swap.kind and plane.flights.is_empty()
}
