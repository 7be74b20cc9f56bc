// Turns an airline's routes into flights. A plane shuttles between the ends of its route, in the
// turn that the rota gives it, and its flights go on sale some hours ahead.
import ../rules/basics { CityId, Minute, Route, hour }
import ../rules/continuity { are_replanned, is_replanned }
import ../rules/kinds { Kind }
import ../rules/plane { Plane, turnaround }
import ../rules/turns { turn_of }
import ./atlas { Atlas }
import ./rota { Readiness, Start }
import ./specs/assigning { planes_on }
import ./specs/shuttle {
  city_after, cycle_of, free_at, is_extended, is_on_sale_until, keeps_to_the_map, last_city,
  last_minute, other_routes_stay_even, owed, ready_at, rejoin, rejoins, settles_in_time,
  stays_sound, turn, turns_on,
}
import ./specs/swapping { finished, have_same_swaps }
import ./specs/trading { halves, unassigned }

part proofs/timetable

const sales_window = 10 * hour

// How long a plane takes to fly there and back, and be ready to go again.
pub fn round_trip(atlas: Atlas, route: Route) -> Int {
  claim result == cycle_of(atlas, route)

  2 * (atlas.flight_minutes(route.low, route.high) + turnaround)
}

// Keeps the plane's flights on sale as far ahead as they should be.
pub fn publish(edit plane: Plane, atlas: Atlas, now: Minute) {
  claim is_replanned(old plane, plane, now)
  claim if settles_in_time(old plane, now) { settles_in_time(plane, now) }
  claim if keeps_to_the_map(old plane, atlas) and is_on_sale_until(old plane, now) {
    keeps_to_the_map(plane, atlas)
  }

  claim if is_on_sale_until(old plane, now) {
    is_on_sale_until(plane, now + 10 * hour) and is_extended(old plane, plane, atlas)
  }

  route = copy plane.route else return
  while plane.next_free().1 < now + sales_window {
    invariant if is_on_sale_until(old plane, now) {
      is_on_sale_until(plane, now) and is_extended(old plane, plane, atlas)
    }

    proof keeps_its_turn(atlas, route, last_city(plane), last_minute(plane))
    to = route.other_end(plane.next_free().0)
    plane.schedule(to, now, atlas.flight_minutes(route.low, route.high), true)
  }
}

// Gives every plane on the route a new turn, so that they're evenly spaced.
pub fn space_out(edit fleet: List<Plane>, atlas: Atlas, route: Route, now: Minute) {
  claim fleet.size == old fleet.size
  claim halves(fleet) == halves(old fleet)
  claim every kind: Kind { unassigned(fleet, kind) == unassigned(old fleet, kind) }
  claim every k, plane in old fleet {
    if plane.route == route { fleet[k].route == route } else { fleet[k] == plane }
  }

  claim have_same_swaps(old fleet, fleet) and every other: Route {
    every kind: Kind {
      planes_on(fleet, other, kind) == planes_on(old fleet, other, kind)
        and finished(fleet, other, kind) == finished(old fleet, other, kind)
    }
  }

  claim are_replanned(old fleet, fleet, now) and rejoin(old fleet, fleet, atlas, route, now)
  claim stays_sound(old fleet, fleet, atlas, route, now)

  places = places_of(fleet, route)
  ready = places.map(place => readiness(fleet[place], atlas, route, now))
  starts = rota.starts(route, round_trip(atlas, route), ready)
  for k, start in starts {
    // The planes so far have taken their turns, and the rest are as they were.
    invariant fleet.size == old fleet.size
      and every p, plane in old fleet { places[..k].has(p) or fleet[p] == plane }
    invariant every i in 0..k {
      has_started((old fleet)[places[i]], fleet[places[i]], atlas, route, starts[i], now)
    }

    take_turn(edit fleet[places[k]], atlas, route, start, now)
  }

  proof turns_by_place(fleet, atlas, route, places)
  prove turns_on(fleet, atlas, route) == rota.turns_of(route, cycle_of(atlas, route), starts)
  proof other_routes_stay_even(old fleet, fleet, atlas, route)
}

// A new plane could start from either end, so it goes to the one where its turn comes first.
pub fn delivery_city(fleet: [Plane], atlas: Atlas, route: Route, now: Minute) -> CityId {
  others = places_of(fleet, route).map(k => readiness(fleet[k], atlas, route, now))
  starts =
    rota.starts(route, round_trip(atlas, route), others + [Readiness { low: now, high: now }])
  starts[others.size].city
}

// Where and when the plane would be free, if it dropped the flights that nobody needs.
pub fn release(take plane: Plane, now: Minute) -> (CityId, Minute) {
  claim result.0 == city_after(old plane, owed(old plane, now))
    and result.1 == free_at(old plane, now)

  plane.stand_down(now)
  (city, free) = plane.next_free()
  (city, max(free, now))
}

// When it could then be ready at each end of the route.
pub fn readiness(plane: Plane, atlas: Atlas, route: Route, now: Minute) -> Readiness {
  claim result.low == ready_at(plane, atlas, route.low, now)
  claim result.high == ready_at(plane, atlas, route.high, now)

  (city, free) = release(plane, now)
  times = [route.low, route.high].map(end => {
    free + if end == city { 0 } else { atlas.flight_minutes(city, end) + turnaround }
  })

  Readiness { low: times[0], high: times[1] }
}

// The plane flies the seats that it has sold, and then waits for its turn. If it's elsewhere, it
// has to fly to the route, empty.
fn take_turn(edit plane: Plane, atlas: Atlas, route: Route, start: Start, now: Minute) {
  proved require plane.route == route
  proved require route.touches(start.city)
    and ready_at(plane, atlas, start.city, now) <= start.departs
  proved require start.departs < ready_at(plane, atlas, route.low, now) + cycle_of(atlas, route)
  proved require start.departs < ready_at(plane, atlas, route.high, now) + cycle_of(atlas, route)
  claim has_started(old plane, plane, atlas, route, start, now)

  plane.stand_down(now)
  (city, _) = plane.next_free()
  if city != start.city {
    plane.schedule(start.city, now, atlas.flight_minutes(city, start.city), false)
  }

  to = route.other_end(start.city)
  plane.schedule(to, start.departs, atlas.flight_minutes(route.low, route.high), true)
  proof keeps_its_turn(atlas, route, start.city, start.departs)
  plane.put_on(route)
  publish(edit plane, atlas, now)
}

// The places in the fleet of the planes that fly the route.
fn places_of(fleet: [Plane], route: Route) -> List<Int> {
  claim are_places_of(fleet, route, result)

  List.filled_by(fleet.size, k => k).filter(k => fleet[k].route == route)
}
