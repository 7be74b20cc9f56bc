// The rules of a swap. swaps.stet and the airways are proved against them.
import ../../rules/basics { Minute, Route }
import ../../rules/kinds { Kind }
import ../../rules/plane { Plane }
import ../atlas { Atlas }
import ../swaps { Swap }
import ./assigning { is_put_to_work, planes_on }
import ./shuttle { free_at, keep_their_times, owed }
import ./trading { halves, has_lost_idle_planes, unassigned }

pub spec fn planes_in_a_swap(kind: Kind) -> Int {
  if kind == :jet { 1 } else { 2 }
}

// How many planes of a kind are being swapped from the route, and how many of those have no flight
// left.
pub spec fn going(fleet: [Plane], route: Route, kind: Kind) -> Int {
  fleet.count(plane => plane.swapped_from == route and plane.kind == kind)
}

pub spec fn finished(fleet: [Plane], route: Route, kind: Kind) -> Int {
  fleet.count(
    plane => plane.swapped_from == route and plane.kind == kind and plane.flights.size == 0
  )
}

// How many the route will have once its swaps are over.
pub spec fn will_have(fleet: [Plane], route: Route, kind: Kind) -> Int {
  planes_on(fleet, route, kind) + match kind {
    :jet => going(fleet, route, :commuter) / 2
    :commuter => 2 * going(fleet, route, :jet)
  }
}

// No commuter is left waiting for a second one that will never come.
pub spec fn are_in_pairs(fleet: [Plane]) -> Bool {
  every route: Route { going(fleet, route, :commuter) % 2 == 0 }
}

// The route could have new planes now.
pub spec fn is_due_on(fleet: [Plane], route: Route) -> Bool {
  finished(fleet, route, :jet) >= 1 or finished(fleet, route, :commuter) >= 2
}

pub spec fn none_is_due(fleet: [Plane]) -> Bool {
  every route: Route { not is_due_on(fleet, route) }
}

// No swap has begun, ended or been called off.
pub spec fn have_same_swaps(before: [Plane], after: [Plane]) -> Bool {
  every route: Route {
    every kind: Kind { going(after, route, kind) == going(before, route, kind) }
  }
}

// The fleet takes up as much of its allowance as it did, and has as many spare planes of each kind.
pub spec fn is_even_trade(before: [Plane], after: [Plane]) -> Bool {
  halves(after) == halves(before)
    and every kind: Kind { unassigned(after, kind) == unassigned(before, kind) }
}

// Every plane is just as it was, unless it flies this route or is being swapped from it.
pub spec fn touches_only(before: [Plane], after: [Plane], route: Route) -> Bool {
  (every plane in before { after.has(plane) or route_of(plane) == route })
    and every plane in after { before.has(plane) or route_of(plane) == route }
}

pub spec fn route_of(plane: Plane) -> Route? {
  if plane.route is none { plane.swapped_from } else { plane.route }
}

// Once its swaps are over, the route will have a jet fewer and two commuters more, or the other way
// around. Nothing else has changed.
pub spec fn is_swapped(before: [Plane], after: [Plane], swap: Swap) -> Bool {
  is_even_trade(before, after) and touches_only(before, after, swap.route) and every route: Route {
    every kind: Kind {
      change = if kind == swap.kind { -planes_in_a_swap(kind) } else { planes_in_a_swap(kind) }
      will_have(after, route, kind)
        == will_have(before, route, kind) + if route == swap.route { change } else { 0 }
    }
  }
}

// The fleet has lost this many planes, which the swap had taken and which had no flight left.
pub spec fn has_retired(before: [Plane], after: [Plane], swap: Swap, planes: Int) -> Bool {
  has_lost_idle_planes(before, after)
    and touches_only(before, after, swap.route)
    and halves(after) == halves(before) - (if swap.kind == :jet { 2 * planes } else { planes })
    and (every kind: Kind { unassigned(after, kind) == unassigned(before, kind) })
    and has_ended(before, after, swap, planes)
    and every route: Route {
      every kind: Kind {
        planes_on(after, route, kind) == planes_on(before, route, kind)
      }
    }
}

// This many of the swap's planes, which had finished, are no longer being swapped. All others are.
pub spec fn has_ended(before: [Plane], after: [Plane], swap: Swap, planes: Int) -> Bool {
  every route: Route {
    every kind: Kind {
      gone = if (route, kind) == (swap.route, swap.kind) { planes } else { 0 }
      going(after, route, kind) == going(before, route, kind) - gone
        and finished(after, route, kind) == finished(before, route, kind) - gone
    }
  }
}

// Only this swap has more planes that have finished than it did, and by no more than `planes`.
pub spec fn frees_at_most(before: [Plane], after: [Plane], swap: Swap, planes: Int) -> Bool {
  every route: Route {
    every kind: Kind {
      freed = if (route, kind) == (swap.route, swap.kind) { planes } else { 0 }
      finished(after, route, kind) <= finished(before, route, kind) + freed
    }
  }
}

// Swaps that were due have given their routes just the planes that were coming to them. No other
// route has been touched.
pub spec fn have_paid_out(before: [Plane], after: [Plane]) -> Bool {
  is_even_trade(before, after)
    and (every route: Route {
      every kind: Kind {
        will_have(after, route, kind) == will_have(before, route, kind)
      }
    })
    and (every plane in before { after.has(plane) or is_affected(plane, before) })
    and (every plane in after { before.has(plane) or is_affected(plane, before) })
    and (not none_is_due(before) or after == before)
}

spec fn is_affected(plane: Plane, fleet: [Plane]) -> Bool {
  route_of(plane) is some(route) and is_due_on(fleet, route)
}

// A minute passes, in which every plane keeps its route and its times. Then each swap that has come
// due is finished. This says more than `fleet_continues`, which allows for any order.
pub spec fn flies_without_orders(
  before: [Plane],
  after: [Plane],
  atlas: Atlas,
  now: Minute,
) -> Bool {
  none_is_due(after) and any flown: [Plane] {
    keep_their_times(before, flown, atlas, now) and have_paid_out(flown, after)
  }
}

// Each plane that has left the route is of the swap's kind, and has only the flights that it must
// finish. None of that kind that stays would have been free any sooner.
pub spec fn has_sent_off(before: [Plane], after: [Plane], swap: Swap, now: Minute) -> Bool {
  after.size == before.size and every k, plane in before {
    if plane.route != swap.route {
      after[k] == plane
    } else if after[k].route != swap.route {
      (after[k].swapped_from, plane.kind) == (some(swap.route), swap.kind)
        and after[k].flights == plane.flights[..owed(plane, now)]
        and every j, other in before {
          if after[j].route == swap.route and other.kind == swap.kind {
            free_at(plane, now) <= free_at(other, now)
          }
        }
    }
  }
}

// The swap's planes have left the fleet, and `kept` has the rest. Its route has then gained a jet,
// or one commuter and a second, just as if they had been added.
pub spec fn is_exchanged(
  before: [Plane],
  after: [Plane],
  atlas: Atlas,
  swap: Swap,
  now: Minute,
) -> Bool {
  any kept: [Plane] {
    has_retired(before, kept, swap, planes_in_a_swap(swap.kind)) and match swap.kind {
      :commuter => is_put_to_work(kept, after, atlas, swap.route, :jet, now)
      :jet => any first: [Plane] {
        is_put_to_work(kept, first, atlas, swap.route, :commuter, now)
          and is_put_to_work(first, after, atlas, swap.route, :commuter, now)
      }
    }
  }
}
