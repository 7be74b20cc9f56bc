// The planes that an airline has to spare, and what it can trade them for. Its `allowance` is in
// jets. Whatever its fleet doesn't take up of that is yet to be delivered.
import ../rules/basics { Minute }
import ../rules/kinds { Kind, Mix }
import ../rules/plane { Plane }

// Two commuters are only traded for when one is needed at once, so at most one is left over.
pub fn undelivered(fleet: [Plane], allowance: Int) -> Mix {
  halves = 2 * allowance - fleet.sum(plane => plane.kind.halves)
  Mix { jets: halves / 2, commuters: halves % 2 }
}

// These are the planes that have no route, even if they have flights to finish.
pub fn of(fleet: [Plane], allowance: Int) -> Mix {
  waiting = undelivered(fleet, allowance)
  Mix {
    jets: waiting.jets + fleet.count(plane => is_spare(plane, :jet)),
    commuters: waiting.commuters + fleet.count(plane => is_spare(plane, :commuter)),
  }
}

// The first minute at which today's spare planes let one of this kind be added. It's later than
// `now` if a trade has to wait for them to land, and none if there aren't enough.
pub fn ready_from(fleet: [Plane], allowance: Int, kind: Kind, now: Minute) -> Minute? {
  if of(fleet, allowance).count(kind) > 0 { return now }

  times = [now] + fleet.map(plane => done_at(plane, now))
  times.filter(time => tradable(fleet, allowance, kind.other(), time, now) >= price(kind)).min()
}

// Gives up the price of a plane of this kind. Parked planes go first, since one that's undelivered
// can start anywhere at once.
pub fn trade_for(edit fleet: List<Plane>, kind: Kind) {
  give_up(edit fleet, kind.other())
  if price(kind) == 2 { give_up(edit fleet, kind.other()) }
}

// How many planes of the other kind it takes to get one of these.
pub fn price(kind: Kind) -> Int {
  if kind == :jet { 2 } else { 1 }
}

fn give_up(edit fleet: List<Plane>, kind: Kind) {
  place = fleet.find_where(plane => is_spare(plane, kind) and plane.flights.is_empty()) else return
  _ = fleet.remove(place)
}

// How many planes of this kind could be traded at `time`.
fn tradable(fleet: [Plane], allowance: Int, kind: Kind, time: Minute, now: Minute) -> Int {
  undelivered(fleet, allowance).count(kind)
    + fleet.count(plane => is_spare(plane, kind) and done_at(plane, now) <= time)
}

pub fn is_spare(plane: Plane, kind: Kind) -> Bool { plane.route is none and plane.kind == kind }

// When the plane will have no flight left to finish.
fn done_at(plane: Plane, now: Minute) -> Minute { plane.flights.last()?.arrives else now }
