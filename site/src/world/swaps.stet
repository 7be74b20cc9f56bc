// A swap trades a route's own planes for the other kind. They first finish their flights, and count
// against the allowance until then, so the new planes have to wait for them.
import ../rules/basics { Minute, Route }
import ../rules/kinds { Kind, Mix }
import ../rules/plane { Plane }
import ./atlas { Atlas }
import ./shuttle { keep_their_times }
import ./spares { halves, has_lost_idle_planes, unassigned }

// `kind` is that of the planes that go.
pub data Swap { route: Route, kind: Kind }

// The new planes that a route is waiting for, and the minute by which they'll all have come.
pub data Awaited { planes: Mix, until: Minute }

// It's none if the route has no swap under way.
pub fn awaited(fleet: [Plane], route: Route) -> Awaited? {
  going = fleet.filter(plane => plane.swapped_from == route)
  until = try going.flat_map(plane => plane.flights).map(flight => flight.arrives).max()
  jets = going.count(plane => plane.kind == :jet)
  Awaited { planes: Mix { jets: (going.size - jets) / 2, commuters: 2 * jets }, until }
}

// The same, for each route that has one.
pub fn under_way(fleet: [Plane]) -> Map<Route, Awaited> {
  var found = Map<Route, Awaited>()
  for route in Set.of(fleet.filter_map(plane => plane.swapped_from)) {
    if awaited(fleet, route) is some(planes) { found[route] = planes }
  }

  found
}

// Whether the swap's planes have all finished their flights.
pub fn Swap.is_due(self, fleet: [Plane]) -> Bool {
  claim result == (finished(fleet, @route, @kind) >= planes_in_a_swap(@kind))

  fleet.count(plane => has_finished(plane, self)) >= @kind.per_trade()
}

pub fn next_due(fleet: [Plane]) -> Swap? {
  claim match result {
    some(swap) => finished(fleet, swap.route, swap.kind) >= planes_in_a_swap(swap.kind)
    none => none_is_due(fleet)
  }

  for plane in fleet {
    swap = Swap { route: plane.swapped_from else continue, kind: plane.kind }
    if swap.is_due(fleet) { return swap }
  }

  none
}

// Takes the planes of a swap that's due out of the fleet.
pub fn retire(edit fleet: List<Plane>, swap: Swap) {
  proved require finished(fleet, swap.route, swap.kind) >= planes_in_a_swap(swap.kind)
  claim has_retired(old fleet, fleet, swap, planes_in_a_swap(swap.kind))

  retire_one(edit fleet, swap)
  if swap.kind.per_trade() == 2 { retire_one(edit fleet, swap) }
}

fn retire_one(edit fleet: List<Plane>, swap: Swap) {
  proved require finished(fleet, swap.route, swap.kind) >= 1
  claim has_retired(old fleet, fleet, swap, 1)

  place = fleet.find_where(plane => has_finished(plane, swap)) else panic("the swap is due")
  _ = fleet.remove(place)
}

fn has_finished(plane: Plane, swap: Swap) -> Bool {
  plane.swapped_from == swap.route and plane.kind == swap.kind and plane.flights.is_empty()
}

// ## The rules of a swap, which the dispatcher and the airways are proved against

pub spec fn planes_in_a_swap(kind: Kind) -> Int {
  if kind == :jet { 1 } else { 2 }
}

// How many planes of a kind fly the route, how many are being swapped from it, and how many of
// those have no flight left.
pub spec fn staying(fleet: [Plane], route: Route, kind: Kind) -> Int {
  fleet.count(plane => plane.route == route and plane.kind == kind)
}

pub spec fn going(fleet: [Plane], route: Route, kind: Kind) -> Int {
  fleet.count(plane => plane.swapped_from == route and plane.kind == kind)
}

pub spec fn finished(fleet: [Plane], route: Route, kind: Kind) -> Int {
  fleet.count(
    plane => plane.swapped_from == route and plane.kind == kind and plane.flights.size == 0
  )
}

// How many it will have once its swaps are over.
pub spec fn will_have(fleet: [Plane], route: Route, kind: Kind) -> Int {
  staying(fleet, route, kind) + match kind {
    :jet => going(fleet, route, :commuter) / 2
    :commuter => 2 * going(fleet, route, :jet)
  }
}

// No commuter is left waiting for a second one that will never come.
pub spec fn are_in_pairs(fleet: [Plane]) -> Bool {
  every route: Route { going(fleet, route, :commuter) % 2 == 0 }
}

// The route could have new planes now.
pub spec fn is_due_on(fleet: [Plane], route: Route) -> Bool {
  finished(fleet, route, :jet) >= 1 or finished(fleet, route, :commuter) >= 2
}

pub spec fn none_is_due(fleet: [Plane]) -> Bool {
  every route: Route { not is_due_on(fleet, route) }
}

// No swap has begun, ended or been called off.
pub spec fn have_same_swaps(before: [Plane], after: [Plane]) -> Bool {
  every route: Route {
    every kind: Kind { going(after, route, kind) == going(before, route, kind) }
  }
}

// The fleet takes up as much of its allowance as it did, and has as many spare planes of each kind.
pub spec fn is_even_trade(before: [Plane], after: [Plane]) -> Bool {
  halves(after) == halves(before)
    and every kind: Kind { unassigned(after, kind) == unassigned(before, kind) }
}

// Every plane is just as it was, unless it flies this route or is being swapped from it.
pub spec fn touches_only(before: [Plane], after: [Plane], route: Route) -> Bool {
  (every plane in before { after.has(plane) or route_of(plane) == route })
    and every plane in after { before.has(plane) or route_of(plane) == route }
}

pub spec fn route_of(plane: Plane) -> Route? {
  if plane.route is none { plane.swapped_from } else { plane.route }
}

// Once its swaps are over, the route will have a jet fewer and two commuters more, or the other way
// around. Nothing else has changed.
pub spec fn is_swapped(before: [Plane], after: [Plane], swap: Swap) -> Bool {
  is_even_trade(before, after) and touches_only(before, after, swap.route) and every route: Route {
    every kind: Kind {
      change = if kind == swap.kind { -planes_in_a_swap(kind) } else { planes_in_a_swap(kind) }
      will_have(after, route, kind)
        == will_have(before, route, kind) + if route == swap.route { change } else { 0 }
    }
  }
}

// The fleet has lost this many planes, which the swap had taken and which had no flight left.
pub spec fn has_retired(before: [Plane], after: [Plane], swap: Swap, planes: Int) -> Bool {
  has_lost_idle_planes(before, after)
    and touches_only(before, after, swap.route)
    and halves(after) == halves(before) - (if swap.kind == :jet { 2 * planes } else { planes })
    and (every kind: Kind { unassigned(after, kind) == unassigned(before, kind) })
    and has_ended(before, after, swap, planes)
    and every route: Route {
      every kind: Kind { staying(after, route, kind) == staying(before, route, kind) }
    }
}

// This many of the swap's planes, which had finished, are no longer being swapped. All others are.
pub spec fn has_ended(before: [Plane], after: [Plane], swap: Swap, planes: Int) -> Bool {
  every route: Route {
    every kind: Kind {
      gone = if (route, kind) == (swap.route, swap.kind) { planes } else { 0 }
      going(after, route, kind) == going(before, route, kind) - gone
        and finished(after, route, kind) == finished(before, route, kind) - gone
    }
  }
}

// Only this swap has more planes that have finished than it did, and by no more than `planes`.
pub spec fn frees_at_most(before: [Plane], after: [Plane], swap: Swap, planes: Int) -> Bool {
  every route: Route {
    every kind: Kind {
      freed = if (route, kind) == (swap.route, swap.kind) { planes } else { 0 }
      finished(after, route, kind) <= finished(before, route, kind) + freed
    }
  }
}

// Swaps that were due have given their routes just the planes that were coming to them. No other
// route has been touched.
pub spec fn have_paid_out(before: [Plane], after: [Plane]) -> Bool {
  is_even_trade(before, after)
    and (every route: Route {
      every kind: Kind {
        will_have(after, route, kind) == will_have(before, route, kind)
      }
    })
    and (every plane in before { after.has(plane) or is_affected(plane, before) })
    and (every plane in after { before.has(plane) or is_affected(plane, before) })
    and (not none_is_due(before) or after == before)
}

spec fn is_affected(plane: Plane, fleet: [Plane]) -> Bool {
  route_of(plane) is some(route) and is_due_on(fleet, route)
}

// A minute passes, in which every plane keeps its route and its times. Then each swap that has come
// due is finished. This says more than `fleet_continues`, which allows for any order.
pub spec fn flies_without_orders(
  before: [Plane],
  after: [Plane],
  atlas: Atlas,
  now: Minute,
) -> Bool {
  none_is_due(after) and any flown: [Plane] {
    keep_their_times(before, flown, atlas, now) and have_paid_out(flown, after)
  }
}
