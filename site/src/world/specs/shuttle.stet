// What it is for a fleet to shuttle along its routes, evenly spaced. The timetable, the dispatcher
// and the airways are proved against these definitions.
import ../../rules/basics { CityId, Minute, Route, hour }
import ../../rules/continuity { are_booked_up, continue_in_place, has_same, is_promised, landings }
import ../../rules/plane { Flight, Plane }
import ../../rules/turns { are_even, turn_of }
import ../atlas { Atlas, longest_flight }

// A round trip is two flights, and two stays of 30 minutes.
pub spec fn cycle_of(atlas: Atlas, route: Route) -> Int {
  claim result >= 100

  2 * atlas.flight_minutes(route.low, route.high) + 2 * 30
}

// Where the plane is, and when it's ready to leave, after this many of its flights.
pub spec fn city_after(plane: Plane, flown: Int) -> CityId {
  if flown == 0 { plane.city } else { plane.flights[flown - 1].to }
}

pub spec fn ready_after(plane: Plane, flown: Int) -> Int {
  30 + if flown == 0 { plane.landed } else { plane.flights[flown - 1].arrives }
}

// Where and when the plane's timetable ends, for now.
pub spec fn last_city(plane: Plane) -> CityId { city_after(plane, plane.flights.size) }
pub spec fn last_minute(plane: Plane) -> Int { ready_after(plane, plane.flights.size) }

// How many of its flights the plane has to finish, which is as far as its last promised one.
pub spec fn owed(plane: Plane, now: Minute) -> Int {
  (plane.flights.find_last_where(flight => is_promised(flight, now)) else -1) + 1
}

// When the plane could leave again, if it flew only those.
pub spec fn free_at(plane: Plane, now: Minute) -> Int {
  max(ready_after(plane, owed(plane, now)), now)
}

// When it could leave `city`, which it may have to fly to first.
pub spec fn ready_at(plane: Plane, atlas: Atlas, city: CityId, now: Minute) -> Int {
  from = city_after(plane, owed(plane, now))
  free_at(plane, now) + if from == city { 0 } else { atlas.flight_minutes(from, city) + 30 }
}

// The turn that the plane will keep, by shuttling on from there.
pub spec fn turn(plane: Plane, atlas: Atlas, route: Route) -> Int {
  turn_of(route, cycle_of(atlas, route), last_city(plane), last_minute(plane))
}

pub spec fn turns_on(fleet: [Plane], atlas: Atlas, route: Route) -> [Int] {
  fleet.filter(plane => plane.route == route).map(plane => turn(plane, atlas, route))
}

pub spec fn is_evenly_spaced(fleet: [Plane], atlas: Atlas, route: Route) -> Bool {
  are_even(cycle_of(atlas, route), turns_on(fleet, atlas, route))
}

// If the plane has a route, its timetable ends there, and no sooner than `time`.
pub spec fn is_on_sale_until(plane: Plane, time: Int) -> Bool {
  if plane.route is some(route) {
    route.touches(last_city(plane)) and last_minute(plane) >= time
  }
}

// The plane keeps its turn, and so does each of its flights from the one in place `first` on. They
// have every seat for sale, and it stays just 30 minutes before each.
pub spec fn shuttles_from(plane: Plane, first: Int, atlas: Atlas, route: Route) -> Bool {
  every k, flight in plane.flights {
    if k >= first {
      is_along(flight, plane, atlas, route)
        and flight.departs == ready_after(plane, k)
        and is_in_turn(flight, plane, atlas, route)
    }
  }
}

// After `kept` flights the plane may fly to the route, empty. It takes its turn before `limit`,
// with every seat for sale, and shuttles on from there.
pub spec fn joins(plane: Plane, kept: Int, limit: Int, atlas: Atlas, route: Route) -> Bool {
  first = if plane.flights.get(kept)?.seats == 0 { kept + 1 } else { kept }
  flight = plane.flights.get(first) else return false
  is_along(flight, plane, atlas, route)
    and flight.departs < limit
    and is_in_turn(flight, plane, atlas, route)
    and shuttles_from(plane, first + 1, atlas, route)
}

// The plane finishes the flights that it owes, and drops the rest. It then joins the route, less
// than a round trip after it could first have left either end.
pub spec fn rejoins(before: Plane, after: Plane, atlas: Atlas, route: Route, now: Minute) -> Bool {
  kept = owed(before, now)
  ready = min(ready_at(before, atlas, route.low, now), ready_at(before, atlas, route.high, now))
  joins(after, kept, ready + cycle_of(atlas, route), atlas, route)
    and after.flights[..kept] == before.flights[..kept]
}

// So does each plane that the route now has. A new one is ready at once.
pub spec fn rejoin(
  before: [Plane],
  after: [Plane],
  atlas: Atlas,
  route: Route,
  now: Minute,
) -> Bool {
  every k, plane in after {
    if plane.route == route {
      if k < before.size {
        rejoins(before[k], plane, atlas, route, now)
      } else {
        joins(plane, 0, now + cycle_of(atlas, route), atlas, route)
      }
    }
  }
}

spec fn is_in_turn(flight: Flight, plane: Plane, atlas: Atlas, route: Route) -> Bool {
  turn_of(route, cycle_of(atlas, route), flight.from, flight.departs) == turn(plane, atlas, route)
}

spec fn is_along(flight: Flight, plane: Plane, atlas: Atlas, route: Route) -> Bool {
  ((flight.from, flight.to) == (route.low, route.high)
      or (flight.from, flight.to) == (route.high, route.low))
    and flight.arrives == flight.departs + atlas.flight_minutes(route.low, route.high)
    and flight.seats == plane.kind.seats
}

// Each of the plane's flights, even an empty one, goes to another city and takes as long as the map
// says.
pub spec fn keeps_to_the_map(plane: Plane, atlas: Atlas) -> Bool {
  every flight in plane.flights {
    flight.from != flight.to
      and flight.arrives == flight.departs + atlas.flight_minutes(flight.from, flight.to)
  }
}

pub spec fn keep_to_the_map(fleet: [Plane], atlas: Atlas) -> Bool {
  every plane in fleet { keeps_to_the_map(plane, atlas) }
}

// The plane's timetable ends within 36 hours, so any flight after that is yet to be added, in its
// turn. That's because no flight is long, and nobody has the patience to book one that's far off.
pub spec fn settles_in_time(plane: Plane, now: Minute) -> Bool {
  plane.landed <= now and last_minute(plane) <= now + 36 * hour and every flight in plane.flights {
    flight.arrives <= flight.departs + longest_flight
      and (flight.sold == 0 or flight.arrives <= now + 12 * hour)
  }
}

pub spec fn settle_in_time(fleet: [Plane], now: Minute) -> Bool {
  every plane in fleet { settles_in_time(plane, now) }
}

// Every route's turns are evenly spaced, and its planes are on sale for ten hours ahead.
pub spec fn is_running_evenly(fleet: [Plane], atlas: Atlas, now: Minute) -> Bool {
  (every route: Route { is_evenly_spaced(fleet, atlas, route) })
    and every plane in fleet { is_on_sale_until(plane, now + 10 * hour) }
}

// The route's planes have evenly spaced turns, and are on sale for ten hours ahead.
spec fn is_spaced_out(fleet: [Plane], atlas: Atlas, route: Route, now: Minute) -> Bool {
  is_evenly_spaced(fleet, atlas, route) and every plane in fleet {
    if plane.route == route { is_on_sale_until(plane, now + 10 * hour) }
  }
}

// What every change to a route has to leave true. The route has been spaced out, and the fleet
// keeps each of the airways' rules for timetables that it kept before.
pub spec fn stays_sound(
  before: [Plane],
  after: [Plane],
  atlas: Atlas,
  route: Route,
  now: Minute,
) -> Bool {
  is_spaced_out(after, atlas, route, now)
    and (not settle_in_time(before, now) or settle_in_time(after, now))
    and (not keep_to_the_map(before, atlas) or keep_to_the_map(after, atlas))
    and (not is_running_evenly(before, atlas, now) or is_running_evenly(after, atlas, now))
}

// A plane with no route is as it was. Any other has all its flights and its turn, and shuttles on
// from them.
pub spec fn is_extended(before: Plane, after: Plane, atlas: Atlas) -> Bool {
  route = before.route else return after == before
  after.route == route
    and after.flights.size >= before.flights.size
    and after.flights[..before.flights.size] == before.flights
    and turn(after, atlas, route) == turn(before, atlas, route)
    and shuttles_from(after, before.flights.size, atlas, route)
}

// The plane has every flight that isn't over by `now`, sold or not. If it has a route it shuttles
// on from them, in the same turn, and if not it has no others.
pub spec fn keeps_its_times(before: Plane, after: Plane, atlas: Atlas, now: Minute) -> Bool {
  flown = landings(before, now)
  left = before.flights.size - flown
  (after.route, after.swapped_from) == (before.route, before.swapped_from)
    and (every k, flight in before.flights {
      if k >= flown { has_same(after, k - flown, flight) }
    })
    and match before.route {
      some(route) => turn(after, atlas, route) == turn(before, atlas, route)
        and shuttles_from(after, left, atlas, route)
      none => after.flights.size == left
    }
}

pub spec fn keep_their_times(before: [Plane], after: [Plane], atlas: Atlas, now: Minute) -> Bool {
  after.size == before.size
    and every k, plane in before { keeps_its_times(plane, after[k], atlas, now) }
}

// Selling seats at the start of a minute makes no difference to how the planes fly in it.
pub proof fn book_and_fly(
  before: [Plane],
  booked: [Plane],
  after: [Plane],
  atlas: Atlas,
  now: Minute,
) {
  require now > 0 and are_booked_up(before, booked) and keep_their_times(booked, after, atlas, now)
  require continue_in_place(booked, after, now - 1, now)
  claim keep_their_times(before, after, atlas, now)
    and continue_in_place(before, after, now - 1, now)

  prove every k, plane in before { landings(plane, now) == landings(booked[k], now) }
}

// Apart from one that's `changed`, routes that keep their planes and those planes' turns stay even.
pub proof fn other_routes_stay_even(
  before: [Plane],
  after: [Plane],
  atlas: Atlas,
  changed: Route?,
) {
  require every route: Route {
    route == changed or has_same_turns(before, after, atlas, route)
  }

  claim every route: Route {
    if route != changed and is_evenly_spaced(before, atlas, route) {
      is_evenly_spaced(after, atlas, route)
    }
  } by {
    same_turns(before, after, atlas, route)
  }
}

spec fn has_same_turns(before: [Plane], after: [Plane], atlas: Atlas, route: Route) -> Bool {
  before.size <= after.size and every k, plane in after {
    if k < before.size and before[k].route == route {
      plane.route == route and turn(plane, atlas, route) == turn(before[k], atlas, route)
    } else {
      plane.route != route
    }
  }
}

proof fn same_turns(before: [Plane], after: [Plane], atlas: Atlas, route: Route) {
  require has_same_turns(before, after, atlas, route)
  decreases after.size
  claim turns_on(after, atlas, route) == turns_on(before, atlas, route)

  if after.size > 0 {
    same_turns(before[..min(before.size, after.size - 1)], after[..after.size - 1], atlas, route)
  }
}
