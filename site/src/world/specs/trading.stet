// The rules of spare planes and trades. The dispatcher and the airways are proved against them.
import ../../rules/basics { Route }
import ../../rules/continuity { are_in_order_of_id }
import ../../rules/kinds { Kind }
import ../../rules/plane { Plane }
import ./swapping { have_same_swaps }

// What the fleet takes up of the allowance, where a jet is two halves and a commuter is one.
pub spec fn halves(fleet: [Plane]) -> Int {
  fleet.sum(plane => if plane.kind == :jet { 2 } else { 1 })
}

pub spec fn fits(fleet: [Plane], allowance: Int) -> Bool { halves(fleet) <= 2 * allowance }

pub spec fn to_come(fleet: [Plane], allowance: Int, kind: Kind) -> Int {
  left = 2 * allowance - halves(fleet)
  if kind == :jet { left / 2 } else { left % 2 }
}

pub spec fn is_unassigned(plane: Plane, kind: Kind) -> Bool {
  plane.route is none and plane.swapped_from is none and plane.kind == kind
}

pub spec fn unassigned(fleet: [Plane], kind: Kind) -> Int {
  fleet.count(plane => is_unassigned(plane, kind))
}

pub spec fn spare(fleet: [Plane], allowance: Int, kind: Kind) -> Int {
  to_come(fleet, allowance, kind) + unassigned(fleet, kind)
}

pub spec fn is_parked(plane: Plane, kind: Kind) -> Bool {
  is_unassigned(plane, kind) and plane.flights.size == 0
}

pub spec fn parked(fleet: [Plane], kind: Kind) -> Int {
  fleet.count(plane => is_parked(plane, kind))
}

// How many planes of this kind are undelivered, or are spare and have no flight left at `time`.
pub spec fn tradable(fleet: [Plane], allowance: Int, kind: Kind, time: Int) -> Int {
  to_come(fleet, allowance, kind) + fleet.count(plane => {
    is_unassigned(plane, kind) and every flight in plane.flights { flight.arrives <= time }
  })
}

// There's a spare plane of this kind, or else two commuters to trade for a jet, or a jet for two
// commuters.
pub spec fn can_add(fleet: [Plane], allowance: Int, kind: Kind, time: Int) -> Bool {
  spare(fleet, allowance, kind) > 0 or match kind {
    :jet => tradable(fleet, allowance, :commuter, time) >= 2
    :commuter => tradable(fleet, allowance, :jet, time) >= 1
  }
}

// One spare plane of this kind has been used. If there was none, a trade came first.
pub spec fn has_spent(before: [Plane], after: [Plane], allowance: Int, kind: Kind) -> Bool {
  (jets, commuters) = (spare(before, allowance, :jet), spare(before, allowance, :commuter))
  (spare(after, allowance, :jet), spare(after, allowance, :commuter)) == match kind {
    :jet => if jets > 0 { (jets - 1, commuters) } else { (0, commuters - 2) }
    :commuter => if commuters > 0 { (jets, commuters - 1) } else { (jets - 1, 1) }
  }
}

// The fleet has lost only parked planes of this kind.
pub spec fn is_traded_from(before: [Plane], after: [Plane], kind: Kind) -> Bool {
  gone = before.size - after.size
  has_lost_idle_planes(before, after)
    and (every plane in before { after.has(plane) or is_parked(plane, kind) })
    and have_same_swaps(before, after)
    and halves(after) == halves(before) - (if kind == :jet { 2 * gone } else { gone })
    and unassigned(after, kind) == unassigned(before, kind) - gone
    and unassigned(after, kind.other()) == unassigned(before, kind.other())
}

// Any plane that has gone had no route and no flight. The rest are untouched, and in their order.
pub spec fn has_lost_idle_planes(before: [Plane], after: [Plane]) -> Bool {
  (every plane in after { before.has(plane) })
    and (every plane in before {
      after.has(plane) or plane.route is none and plane.flights.size == 0
    })
    and (not are_in_order_of_id(before) or are_in_order_of_id(after))
    and every route: Route {
      after.filter(plane => plane.route == route) == before.filter(plane => plane.route == route)
    }
}
