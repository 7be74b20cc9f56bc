// Finds the quickest trip that has room. Each round lets the traveler take one more flight, and
// keeps the best way to every city.
import ./basics { Minute, city_count }
import ./plane { Flight, Plane }
import ./trips {
  Leg, Trip, Wish, arrival, can_follow, city_after, connection, flight_of, is_offered, max_legs,
  ready_after,
}

// How the traveler can get to a city, and when they could then board a flight there.
data Way { legs: List<Leg>, ready: Minute }

pub fn quickest(planes: [Plane], wish: Wish) -> Trip? {
  claim if result is some(trip) {
    is_offered(planes, wish, trip.legs) and trip.arrives == arrival(planes, trip.legs)
  }

  claim every legs: [Leg] {
    if is_offered(planes, wish, legs) {
      result is some(trip) and trip.arrives <= arrival(planes, legs)
    }
  }

  // Of trips that arrive together, it's one with the fewest changes.
  claim every legs: [Leg] {
    if is_offered(planes, wish, legs) and result?.arrives == arrival(planes, legs) {
      result is some(trip) and trip.legs.size <= legs.size
    }
  }

  // This settles most searches, and much more quickly.
  if not has_flight(planes, wish, flight => flight.to == wish.to) { return none }
  if not has_flight(planes, wish, flight => flight.from == wish.from) { return none }

  var ways: List<Way?> = List.filled(city_count, none)
  ways[wish.from] = Way { legs: [], ready: wish.ready }
  for flown in 0..max_legs {
    // Each way can really be flown, and no other of that many legs is better.
    invariant are_real(planes, wish, ways, flown) and are_best(planes, wish, ways, flown)

    further = fly_once_more(planes, wish, ways, flown)
    prove every legs: [Leg] {
      if legs.size <= flown + 1 { is_no_better(planes, wish, legs, further) }
    } by {
      stays_best(planes, wish, ways, further, flown, legs)
    }

    ways = further
  }

  way = try ways[wish.to]
  Trip { legs: way.legs, arrives: way.ready - connection }
}

// Whether there's such a flight with room, in the time that the traveler has.
fn has_flight(planes: [Plane], wish: Wish, is_wanted: fn(Flight) -> Bool) -> Bool {
  planes.any(plane => plane.flights.any(flight => {
    is_wanted(flight)
      and flight.has_room()
      and wish.ready <= flight.departs
      and flight.arrives <= wish.deadline
  }))
}

// Tries every flight as the next leg of the ways that are known.
fn fly_once_more(planes: [Plane], wish: Wish, known: [Way?], flown: Int) -> List<Way?> {
  proved require flown >= 0 and are_real(planes, wish, known, flown)
  claim are_real(planes, wish, result, flown + 1)
  claim keeps(known, result) and only_improves(known, result)
  claim every plane in planes { has_tried(known, result, wish, plane.flights) }

  var ways: List<Way?> = known
  for p, plane in planes {
    // No flight of the planes so far could improve on any way.
    invariant every done in planes[..p] { has_tried(known, ways, wish, done.flights) }

    for f, flight in plane.flights {
      // On a tie, a way from an earlier round stays, and it has fewer legs.
      invariant only_improves(known, ways)

      // Its later flights land later still.
      if flight.arrives > wish.deadline { break }

      way = known[flight.from] else continue
      if not can_take(way, flight) { continue }
      ready = flight.arrives + connection
      if ways[flight.to] is some(other) and other.ready <= ready { continue }
      proof leads_on(planes, wish, way.legs, Leg { plane: p, flight: f })
      ways[flight.to] = Way { legs: way.legs + [Leg { plane: p, flight: f }], ready }
    }
  }

  ways
}

fn can_take(way: Way, flight: Flight) -> Bool { way.ready <= flight.departs and flight.has_room() }

// ## Why it's right

spec fn leads_to(planes: [Plane], wish: Wish, legs: [Leg], city: Int) -> Bool {
  can_follow(planes, wish, legs)
    and city_after(planes, wish, legs, legs.size) == city
    and (legs.size == 0 or arrival(planes, legs) <= wish.deadline)
}

spec fn is_ready_by(ways: [Way?], city: Int, time: Int) -> Bool {
  0 <= city < ways.size and ways[city] is some(way) and way.ready <= time
}

// Each city's way does lead there, in no more than `flown` legs.
spec fn are_real(planes: [Plane], wish: Wish, ways: [Way?], flown: Int) -> Bool {
  ways.size == city_count and every city in 0..city_count {
    if ways[city] is some(way) {
      way.legs.size <= flown
        and leads_to(planes, wish, way.legs, city)
        and way.ready == ready_after(planes, wish, way.legs, way.legs.size)
    }
  }
}

// No other `flown` legs, or fewer, lead to a city any sooner.
spec fn are_best(planes: [Plane], wish: Wish, ways: [Way?], flown: Int) -> Bool {
  every legs: [Leg] {
    if legs.size <= flown { is_no_better(planes, wish, legs, ways) }
  }
}

spec fn is_no_better(planes: [Plane], wish: Wish, legs: [Leg], ways: [Way?]) -> Bool {
  if not can_follow(planes, wish, legs) { return true }
  city = city_after(planes, wish, legs, legs.size)
  not leads_to(planes, wish, legs, city)
    or is_ready_by(ways, city, ready_after(planes, wish, legs, legs.size))
}

// A way gives place only to one that's sooner.
spec fn only_improves(known: [Way?], ways: [Way?]) -> Bool {
  ways.size == known.size and every city in 0..known.size {
    if known[city] is some(way) { ways[city] == way or is_ready_by(ways, city, way.ready - 1) }
  }
}

// No city is reached any later than it was.
spec fn keeps(known: [Way?], ways: [Way?]) -> Bool {
  every city in 0..known.size {
    if known[city] is some(way) { is_ready_by(ways, city, way.ready) }
  }
}

// None of these flights would improve on `ways`, as the next leg of a way that's known.
spec fn has_tried(known: [Way?], ways: [Way?], wish: Wish, flights: [Flight]) -> Bool {
  every flight in flights {
    if is_ready_by(known, flight.from, flight.departs)
        and flight.has_room()
        and flight.arrives <= wish.deadline {
      is_ready_by(ways, flight.to, flight.arrives + connection)
    }
  }
}

proof fn leads_on(planes: [Plane], wish: Wish, legs: [Leg], next: Leg) {
  require trips.has_room(planes, next)
    and leads_to(planes, wish, legs, flight_of(planes, next).from)
  require ready_after(planes, wish, legs, legs.size) <= flight_of(planes, next).departs
  require flight_of(planes, next).arrives <= wish.deadline
  claim leads_to(planes, wish, legs + [next], flight_of(planes, next).to)
}

// The known ways are as good as all but the last of these legs, and that one has been tried.
proof fn stays_best(
  planes: [Plane],
  wish: Wish,
  known: [Way?],
  ways: [Way?],
  flown: Int,
  legs: [Leg],
) {
  require are_best(planes, wish, known, flown) and keeps(known, ways) and flown >= 0
  require every plane in planes { has_tried(known, ways, wish, plane.flights) }
  claim if legs.size <= flown + 1 { is_no_better(planes, wish, legs, ways) }

  if legs.size == flown + 1 and can_follow(planes, wish, legs) {
    // The traveler can be at the last leg's gate in time by a way that's known.
    prove is_no_better(planes, wish, legs[..flown], known)
  }
}
