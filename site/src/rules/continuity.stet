// What may become of a plane from one moment to the next. `Plane` keeps one timetable in order, and
// these definitions keep it from being swapped for another. The dispatcher and the airways are
// proved against them.
//
// To be replanned or rearranged takes no time, and to continue takes up to a minute. There's a
// definition of continuing for each level:
// - `plane_continues` is about one plane.
// - `continue_in_place` is about a fleet that trades no plane, so each keeps its place in the list.
// - `fleet_continues` is about a fleet that may trade planes.
// - `airways_continue`, in airways.stet, is about both fleets, the clock and the journal.
import ./basics { CityId, Minute }
import ./plane { Flight, Plane }

// There's no taking back a flight that has left, or one on which someone holds a seat.
pub spec fn is_promised(flight: Flight, now: Minute) -> Bool {
  flight.sold > 0 or flight.departs <= now
}

// Only the plane's future has changed. It last came down where it did, each promised flight is just
// as it was, and each new one is empty and doesn't leave in the past.
pub spec fn is_replanned(before: Plane, after: Plane, now: Minute) -> Bool {
  is_same_plane(before, after)
    and (after.city, after.landed) == (before.city, before.landed)
    and (every k, flight in before.flights {
      if is_promised(flight, now) { has(after, k, flight) }
    })
    and every k, flight in after.flights { has(before, k, flight) or is_new(flight, now) }
}

// Where there's no trade, no plane has left the fleet or changed its place in it. Any that has
// joined starts on the ground.
pub spec fn are_replanned(before: [Plane], after: [Plane], now: Minute) -> Bool {
  before.size <= after.size and every k, plane in after {
    if k < before.size { is_replanned(before[k], plane, now) } else { is_delivered(plane, now) }
  }
}

pub spec fn is_delivered(plane: Plane, now: Minute) -> Bool {
  plane.landed <= now and every flight in plane.flights { is_new(flight, now) }
}

// Nothing has changed, except that seats may have been sold.
pub spec fn is_booked_up(before: Plane, after: Plane) -> Bool {
  is_same_plane(before, after)
    and (after.city, after.landed, after.route) == (before.city, before.landed, before.route)
    and after.swapped_from == before.swapped_from
    and after.flights.size == before.flights.size
    and every k, flight in before.flights { is_same_flight(flight, after.flights[k]) }
}

pub spec fn are_booked_up(before: [Plane], after: [Plane]) -> Bool {
  after.size == before.size and every k, plane in before { is_booked_up(plane, after[k]) }
}

// All that may happen to a plane as the clock goes from `then` to `now`. It lands if its flight is
// over, and is otherwise where it was. It keeps each promised flight, and no other is backdated.
pub spec fn plane_continues(before: Plane, after: Plane, then: Minute, now: Minute) -> Bool {
  flown = landings(before, now)
  is_same_plane(before, after)
    and (after.city, after.landed)
      == (if flown == 0 {
        (before.city, before.landed)
      } else {
        (before.flights[0].to, before.flights[0].arrives)
      })
    and (every k, flight in before.flights {
      if k >= flown and is_promised(flight, then) { has_same(after, k - flown, flight) }
    })
    and every k, flight in after.flights {
      flight.departs >= then
        or k + flown < before.flights.size and is_same_flight(before.flights[k + flown], flight)
    }
}

// Where there's no trade, no plane leaves a fleet. One that joins it hasn't flown before.
pub spec fn continue_in_place(before: [Plane], after: [Plane], then: Minute, now: Minute) -> Bool {
  before.size <= after.size and every k, plane in after {
    if k < before.size {
      plane_continues(before[k], plane, then, now)
    } else {
      is_delivered(plane, now)
    }
  }
}

// ## Fleets that may trade planes

// So no two planes have the same id.
pub spec fn are_in_order_of_id(fleet: [Plane]) -> Bool {
  every later in 0..fleet.size {
    every earlier in 0..later { fleet[earlier].id < fleet[later].id }
  }
}

pub spec fn have_ids_below(fleet: [Plane], next_id: Int) -> Bool {
  are_in_order_of_id(fleet) and every plane in fleet { plane.id < next_id }
}

// The plane isn't in the sky at `now`, and nobody who held a seat on it at `then` has yet to land.
spec fn is_free_to_go(plane: Plane, then: Minute, now: Minute) -> Bool {
  every flight in plane.flights { flight.arrives <= now or not is_promised(flight, then) }
}

// Each plane has only been replanned, or was free to go. Any other is new, and has an id that no
// plane has had before, so one that has gone never comes back.
pub spec fn are_rearranged(before: [Plane], after: [Plane], next_id: Int, now: Minute) -> Bool {
  (every was in before {
    is_free_to_go(was, now, now) or any plane in after { is_replanned(was, plane, now) }
  })
    and every plane in after {
      plane.id >= next_id and is_delivered(plane, now)
        or any was in before { is_replanned(was, plane, now) }
    }
}

// The same, as the clock goes from `then` to `now`.
pub spec fn fleet_continues(
  before: [Plane],
  after: [Plane],
  next_id: Int,
  then: Minute,
  now: Minute,
) -> Bool {
  (every was in before {
    is_free_to_go(was, then, now) or any plane in after { plane_continues(was, plane, then, now) }
  })
    and every plane in after {
      plane.id >= next_id and is_delivered(plane, now)
        or any was in before { plane_continues(was, plane, then, now) }
    }
}

// Replanning a fleet without a trade is one way to rearrange it.
pub proof fn replan_in_place(before: [Plane], after: [Plane], next_id: Int, now: Minute) {
  require are_replanned(before, after, now)
  require every k in before.size..after.size { after[k].id >= next_id }
  claim are_rearranged(before, after, next_id, now)
}

// A change of plans is one way for a fleet to continue, in no time at all.
pub proof fn rearranging_continues(before: [Plane], after: [Plane], next_id: Int, now: Minute) {
  require are_rearranged(before, after, next_id, now)
  require every plane in before { is_up_to_date(plane, now) }
  claim fleet_continues(before, after, next_id, now, now)
}

pub proof fn rearrange_twice(
  before: [Plane],
  between: [Plane],
  after: [Plane],
  next_id: Int,
  later_id: Int,
  now: Minute,
) {
  require are_rearranged(before, between, next_id, now) and next_id <= later_id
  require are_rearranged(between, after, later_id, now)
  claim are_rearranged(before, after, next_id, now)
}

pub proof fn continue_and_rearrange(
  before: [Plane],
  between: [Plane],
  after: [Plane],
  next_id: Int,
  later_id: Int,
  then: Minute,
  now: Minute,
) {
  require fleet_continues(before, between, next_id, then, now)
    and next_id <= later_id
    and then <= now
  require are_rearranged(between, after, later_id, now)
  claim fleet_continues(before, after, next_id, then, now)
}

// ## Definitions that those share

// It's 1 if the plane's first flight is over by `now`.
pub spec fn landings(plane: Plane, now: Minute) -> Int {
  if plane.flights.size > 0 and plane.flights[0].arrives <= now { 1 } else { 0 }
}

// The plane has finished just those flights that are over by `now`.
pub spec fn is_up_to_date(plane: Plane, now: Minute) -> Bool {
  plane.landed <= now and every flight in plane.flights { flight.arrives > now }
}

pub spec fn has_same(plane: Plane, k: Int, flight: Flight) -> Bool {
  0 <= k < plane.flights.size and is_same_flight(flight, plane.flights[k])
}

spec fn is_same_plane(before: Plane, after: Plane) -> Bool {
  (after.id, after.kind) == (before.id, before.kind)
}

// It may have sold more seats.
spec fn is_same_flight(was: Flight, now: Flight) -> Bool {
  (now.from, now.to, now.departs, now.arrives, now.seats)
      == (was.from, was.to, was.departs, was.arrives, was.seats)
    and now.sold >= was.sold
}

spec fn is_new(flight: Flight, now: Minute) -> Bool { flight.sold == 0 and flight.departs >= now }

spec fn has(plane: Plane, k: Int, flight: Flight) -> Bool {
  0 <= k < plane.flights.size and plane.flights[k] == flight
}

// ## What someone who is watching sees

type Whereabouts =
  | parked(CityId)
  | flying(from: CityId, to: CityId, departs: Minute, arrives: Minute)

spec fn whereabouts(plane: Plane, now: Minute) -> Whereabouts {
  match plane.flights.first_where(flight => flight.departs <= now < flight.arrives) {
    some(flight) => :flying(flight.from, flight.to, flight.departs, flight.arrives)
    none => :parked(plane.city)
  }
}

// From one minute to the next, a plane stays put, takes off from where it was, flies on, or lands
// where it was bound. That's so whether or not anyone is aboard.
pub proof fn never_jumps(before: Plane, after: Plane, then: Minute, now: Minute) {
  require then <= now <= then + 1 and plane_continues(before, after, then, now)
  require is_up_to_date(before, then) and is_up_to_date(after, now)
  claim match (whereabouts(before, then), whereabouts(after, now)) {
    (:parked(city), :parked(later)) => later == city
    (:parked(city), :flying(from, _, departs, _)) => from == city and departs >= then
    (:flying(_, to, _, arrives), :parked(city)) => city == to and arrives == now
    (was, is_now) => is_now == was
  }
}
