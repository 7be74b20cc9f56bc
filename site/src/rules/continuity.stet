// What may become of a plane from one moment to the next. `Plane` keeps one timetable in order, and
// these definitions keep it from being swapped for another. The dispatcher is proved against them.
import ./basics { Minute }
import ./plane { Flight, Plane }

// There's no taking back a flight that has left, or one on which someone holds a seat.
pub spec fn is_promised(flight: Flight, now: Minute) -> Bool {
  flight.sold > 0 or flight.departs <= now
}

// Only the plane's future has changed. It last came down where it did, each promised flight is just
// as it was, and each new one is empty and doesn't leave in the past.
pub spec fn is_replanned(before: Plane, after: Plane, now: Minute) -> Bool {
  (after.city, after.landed) == (before.city, before.landed)
    and (every k, flight in before.flights {
      if is_promised(flight, now) { has(after, k, flight) }
    })
    and every k, flight in after.flights { has(before, k, flight) or is_new(flight, now) }
}

// No plane has left the fleet or changed its place in it. Any that has joined starts on the ground.
pub spec fn are_replanned(before: [Plane], after: [Plane], now: Minute) -> Bool {
  before.size <= after.size and every k, plane in after {
    if k < before.size { is_replanned(before[k], plane, now) } else { is_delivered(plane, now) }
  }
}

pub spec fn is_delivered(plane: Plane, now: Minute) -> Bool {
  plane.landed <= now and every flight in plane.flights { is_new(flight, now) }
}

spec fn is_new(flight: Flight, now: Minute) -> Bool { flight.sold == 0 and flight.departs >= now }

spec fn has(plane: Plane, k: Int, flight: Flight) -> Bool {
  0 <= k < plane.flights.size and plane.flights[k] == flight
}
