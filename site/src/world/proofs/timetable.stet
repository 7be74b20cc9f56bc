// Why a route's planes keep the turns that the rota gives them.
part of timetable

// Half a cycle after it leaves one end in its turn, a plane is due to leave the other.
proof fn keeps_its_turn(atlas: Atlas, route: Route, from: CityId, departs: Int) {
  spec cycle = cycle_of(atlas, route)
  claim if route.touches(from) {
    turn_of(route, cycle, route.other_end(from), departs + cycle / 2)
      == turn_of(route, cycle, from, departs)
  }
}

spec fn are_places_of(fleet: [Plane], route: Route, places: [Int]) -> Bool {
  (every k in places { 0 <= k < fleet.size and fleet[k].route == route })
    and (every k, plane in fleet {
      if plane.route == route { places.has(k) }
    })
    and every j in 0..places.size {
      every i in 0..j { places[i] < places[j] }
    }
}

proof fn turns_by_place(fleet: [Plane], atlas: Atlas, route: Route, places: [Int]) {
  require are_places_of(fleet, route, places)
  decreases fleet.size

  spec turns = turns_on(fleet, atlas, route)
  claim turns.size == places.size
    and every i, k in places { turns[i] == turn(fleet[k], atlas, route) }

  if fleet.last() is some(last) {
    rest = fleet[..fleet.size - 1]
    if last.route == route {
      turns_by_place(rest, atlas, route, places[..places.size - 1])
    } else {
      turns_by_place(rest, atlas, route, places)
    }
  }
}

spec fn has_started(
  before: Plane,
  after: Plane,
  atlas: Atlas,
  route: Route,
  start: Start,
  now: Minute,
) -> Bool {
  is_replanned(before, after, now)
    and after.route == route
    and rejoins(before, after, atlas, route, now)
    and (not settles_in_time(before, now) or settles_in_time(after, now))
    and (not keeps_to_the_map(before, atlas) or keeps_to_the_map(after, atlas))
    and is_on_sale_until(after, now + 10 * hour)
    and turn(after, atlas, route) == start.turn(route, cycle_of(atlas, route))
}
