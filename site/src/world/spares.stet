// The planes that an airline has to spare, and what it can trade them for. Its `allowance` is in
// jets. Whatever its fleet doesn't take up of that is yet to be delivered.
import ../rules/basics { Minute, Route }
import ../rules/continuity { are_in_order_of_id }
import ../rules/kinds { Kind, Mix }
import ../rules/plane { Plane }
import ./swaps { have_same_swaps }

// Two commuters are only traded for when one is needed at once, so at most one is left over.
pub fn undelivered(fleet: [Plane], allowance: Int) -> Mix {
  claim if fits(fleet, allowance) {
    result.jets >= 0
      and 0 <= result.commuters <= 1
      and halves(fleet) + 2 * result.jets + result.commuters == 2 * allowance
  }

  left = 2 * allowance - fleet.sum(plane => plane.kind.halves)
  Mix { jets: left / 2, commuters: left % 2 }
}

// These are the planes that have no route and aren't swapped, even if they have flights to finish.
pub fn of(fleet: [Plane], allowance: Int) -> Mix {
  claim every kind: Kind { result.count(kind) == spare(fleet, allowance, kind) }

  waiting = undelivered(fleet, allowance)
  Mix {
    jets: waiting.jets + fleet.count(plane => is_spare(plane, :jet)),
    commuters: waiting.commuters + fleet.count(plane => is_spare(plane, :commuter)),
  }
}

// Whether a plane of this kind could be added at `time`, from the planes that are spare now.
pub fn suffice(fleet: [Plane], allowance: Int, kind: Kind, time: Minute) -> Bool {
  claim result == can_add(fleet, allowance, kind, time)

  other = kind.other()
  landed = fleet.count(plane => is_spare(plane, other) and is_done_by(plane, time))
  of(fleet, allowance).count(kind) > 0
    or undelivered(fleet, allowance).count(other) + landed >= price(kind)
}

// The first minute at which they do. It's later than `now` if a trade has to wait for them to land,
// and none if there aren't enough.
pub fn ready_from(fleet: [Plane], allowance: Int, kind: Kind, now: Minute) -> Minute? {
  claim match result {
    some(time) => now <= time
      and can_add(fleet, allowance, kind, time)
      and every earlier in now..time { not can_add(fleet, allowance, kind, earlier) }
    none => every time: Int { not can_add(fleet, allowance, kind, time) }
  }

  planes = of(fleet, allowance)
  if planes.count(kind) <= 0 and planes.count(kind.other()) < price(kind) { return none }

  var time = now
  while not suffice(fleet, allowance, kind, time) { time += 1 }

  time
}

// Gives up the price of a plane of this kind. Parked planes go first, since one that's undelivered
// can start anywhere at once.
pub fn trade_for(edit fleet: List<Plane>, kind: Kind) {
  claim is_traded_from(old fleet, fleet, kind.other())
  claim fleet.size == old fleet.size - min(parked(old fleet, kind.other()), price(kind))

  drop_parked(edit fleet, kind.other())
  if price(kind) == 2 { drop_parked(edit fleet, kind.other()) }
}

// How many planes of the other kind it takes to get one of these.
fn price(kind: Kind) -> Int { kind.other().per_trade() }

// Takes a parked plane of this kind out of the fleet, if there is one.
fn drop_parked(edit fleet: List<Plane>, kind: Kind) {
  claim is_traded_from(old fleet, fleet, kind)
  claim fleet.size == old fleet.size - min(parked(old fleet, kind), 1)
  claim parked(fleet, kind) == max(parked(old fleet, kind) - 1, 0)

  place = fleet.find_where(plane => is_spare(plane, kind) and plane.flights.is_empty()) else return
  _ = fleet.remove(place)
}

fn is_spare(plane: Plane, kind: Kind) -> Bool { plane.is_spare() and plane.kind == kind }

fn is_done_by(plane: Plane, time: Minute) -> Bool {
  plane.flights.all(flight => flight.arrives <= time)
}

// ## The rules of a trade, which the dispatcher and the airways are proved against

// What the fleet takes up of the allowance, where a jet is two halves and a commuter is one.
pub spec fn halves(fleet: [Plane]) -> Int {
  fleet.sum(plane => if plane.kind == :jet { 2 } else { 1 })
}

pub spec fn fits(fleet: [Plane], allowance: Int) -> Bool { halves(fleet) <= 2 * allowance }

pub spec fn to_come(fleet: [Plane], allowance: Int, kind: Kind) -> Int {
  left = 2 * allowance - halves(fleet)
  if kind == :jet { left / 2 } else { left % 2 }
}

pub spec fn is_unassigned(plane: Plane, kind: Kind) -> Bool {
  plane.route is none and plane.swapped_from is none and plane.kind == kind
}

pub spec fn unassigned(fleet: [Plane], kind: Kind) -> Int {
  fleet.count(plane => is_unassigned(plane, kind))
}

pub spec fn spare(fleet: [Plane], allowance: Int, kind: Kind) -> Int {
  to_come(fleet, allowance, kind) + unassigned(fleet, kind)
}

pub spec fn is_parked(plane: Plane, kind: Kind) -> Bool {
  is_unassigned(plane, kind) and plane.flights.size == 0
}

pub spec fn parked(fleet: [Plane], kind: Kind) -> Int {
  fleet.count(plane => is_parked(plane, kind))
}

// How many planes of this kind are undelivered, or are spare and have no flight left at `time`.
pub spec fn tradable(fleet: [Plane], allowance: Int, kind: Kind, time: Int) -> Int {
  to_come(fleet, allowance, kind) + fleet.count(plane => {
    is_unassigned(plane, kind) and every flight in plane.flights { flight.arrives <= time }
  })
}

// There's a spare plane of this kind, or else two commuters to trade for a jet, or a jet for two
// commuters.
pub spec fn can_add(fleet: [Plane], allowance: Int, kind: Kind, time: Int) -> Bool {
  spare(fleet, allowance, kind) > 0 or match kind {
    :jet => tradable(fleet, allowance, :commuter, time) >= 2
    :commuter => tradable(fleet, allowance, :jet, time) >= 1
  }
}

// One spare plane of this kind has been used. If there was none, a trade came first.
pub spec fn has_spent(before: [Plane], after: [Plane], allowance: Int, kind: Kind) -> Bool {
  (jets, commuters) = (spare(before, allowance, :jet), spare(before, allowance, :commuter))
  (spare(after, allowance, :jet), spare(after, allowance, :commuter)) == match kind {
    :jet => if jets > 0 { (jets - 1, commuters) } else { (0, commuters - 2) }
    :commuter => if commuters > 0 { (jets, commuters - 1) } else { (jets - 1, 1) }
  }
}

// The fleet has lost only parked planes of this kind.
pub spec fn is_traded_from(before: [Plane], after: [Plane], kind: Kind) -> Bool {
  gone = before.size - after.size
  has_lost_idle_planes(before, after)
    and (every plane in before { after.has(plane) or is_parked(plane, kind) })
    and have_same_swaps(before, after)
    and halves(after) == halves(before) - (if kind == :jet { 2 * gone } else { gone })
    and unassigned(after, kind) == unassigned(before, kind) - gone
    and unassigned(after, kind.other()) == unassigned(before, kind.other())
}

// Any plane that has gone had no route and no flight. The rest are untouched, and in their order.
pub spec fn has_lost_idle_planes(before: [Plane], after: [Plane]) -> Bool {
  (every plane in after { before.has(plane) })
    and (every plane in before {
      after.has(plane) or plane.route is none and plane.flights.size == 0
    })
    and (not are_in_order_of_id(before) or are_in_order_of_id(after))
    and every route: Route {
      after.filter(plane => plane.route == route) == before.filter(plane => plane.route == route)
    }
}
