// The planes that an airline has to spare, and what it can trade them for. Its `allowance` is in
// jets. Whatever its fleet doesn't take up of that is yet to be delivered.
import ../rules/basics { Minute }
import ../rules/kinds { Kind, Mix }
import ../rules/plane { Plane }
import ./specs/trading { can_add, fits, halves, is_traded_from, parked, spare }

// Two commuters are only traded for when one is needed at once, so at most one is left over.
pub fn undelivered(fleet: [Plane], allowance: Int) -> Mix {
  claim if fits(fleet, allowance) {
    result.jets >= 0
      and 0 <= result.commuters <= 1
      and halves(fleet) + 2 * result.jets + result.commuters == 2 * allowance
  }

  left = 2 * allowance - fleet.sum(plane => plane.kind.halves)
  Mix { jets: left / 2, commuters: left % 2 }
}

// These are the planes that have no route and aren't swapped, even if they have flights to finish.
pub fn of(fleet: [Plane], allowance: Int) -> Mix {
  claim every kind: Kind { result.count(kind) == spare(fleet, allowance, kind) }

  waiting = undelivered(fleet, allowance)
  Mix {
    jets: waiting.jets + fleet.count(plane => is_spare(plane, :jet)),
    commuters: waiting.commuters + fleet.count(plane => is_spare(plane, :commuter)),
  }
}

// Whether a plane of this kind could be added at `time`, from the planes that are spare now.
pub fn suffice(fleet: [Plane], allowance: Int, kind: Kind, time: Minute) -> Bool {
  claim result == can_add(fleet, allowance, kind, time)

  other = kind.other()
  landed = fleet.count(plane => is_spare(plane, other) and is_done_by(plane, time))
  of(fleet, allowance).count(kind) > 0
    or undelivered(fleet, allowance).count(other) + landed >= price(kind)
}

// The first minute at which they do. It's later than `now` if a trade has to wait for them to land,
// and none if there aren't enough.
pub fn ready_from(fleet: [Plane], allowance: Int, kind: Kind, now: Minute) -> Minute? {
  claim match result {
    some(time) => now <= time
      and can_add(fleet, allowance, kind, time)
      and every earlier in now..time { not can_add(fleet, allowance, kind, earlier) }
    none => every time: Int { not can_add(fleet, allowance, kind, time) }
  }

  planes = of(fleet, allowance)
  if planes.count(kind) <= 0 and planes.count(kind.other()) < price(kind) { return none }

  var time = now
  while not suffice(fleet, allowance, kind, time) { time += 1 }

  time
}

// Gives up the price of a plane of this kind. Parked planes go first, since one that's undelivered
// can start anywhere at once.
pub fn trade_for(edit fleet: List<Plane>, kind: Kind) {
  claim is_traded_from(old fleet, fleet, kind.other())
  claim fleet.size == old fleet.size - min(parked(old fleet, kind.other()), price(kind))

  for _ in 0..price(kind) { drop_parked(edit fleet, kind.other()) }
}

// How many planes of the other kind it takes to get one of these.
fn price(kind: Kind) -> Int { kind.other().per_trade() }

// Takes a parked plane of this kind out of the fleet, if there is one.
fn drop_parked(edit fleet: List<Plane>, kind: Kind) {
  claim is_traded_from(old fleet, fleet, kind)
  claim fleet.size == old fleet.size - min(parked(old fleet, kind), 1)
  claim parked(fleet, kind) == max(parked(old fleet, kind) - 1, 0)

  place = fleet.find_where(plane => is_spare(plane, kind) and plane.flights.is_empty()) else return
  _ = fleet.remove(place)
}

fn is_spare(plane: Plane, kind: Kind) -> Bool { plane.is_spare() and plane.kind == kind }

fn is_done_by(plane: Plane, time: Minute) -> Bool {
  plane.flights.all(flight => flight.arrives <= time)
}
