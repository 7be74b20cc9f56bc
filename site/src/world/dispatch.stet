// Turns an airline's routes into flights. A plane shuttles between the ends of its route, and its
// flights go on sale some hours ahead.
import ../rules/basics { CityId, Minute, Route, hour }
import ../rules/plane { Plane, turnaround }
import ./atlas { Atlas }

const sales_window = 10 * hour

// How many planes fly each of the airline's routes.
pub fn routes(fleet: [Plane]) -> Map<Route, Int> {
  var found = Map<Route, Int>()
  for plane in fleet {
    if plane.route is some(route) { found.get_or_insert(route, 0) += 1 }
  }

  found
}

// `allowance` is how many planes the airline may have. Those that it hasn't used yet aren't in its
// fleet, and are delivered to wherever they're first needed.
pub fn spare_planes(fleet: [Plane], allowance: Int) -> Int {
  allowance - fleet.count(plane => plane.route is not none)
}

// Puts a spare plane on the route, or returns false if there isn't one.
pub fn assign(
  edit fleet: List<Plane>,
  atlas: Atlas,
  route: Route,
  allowance: Int,
  now: Minute,
) -> Bool {
  claim fleet.size <= max(old fleet.size, allowance)
  claim if not result { fleet == old fleet }
  claim keeps_sold_flights(old fleet, fleet)

  slot = widest_gap(fleet, atlas, route)
  if fleet.size < allowance {
    start = [route.low, route.high].min_by(end => slot.next_from(end, now)) else route.low
    var delivered = Plane.new(start, now)
    join(edit delivered, atlas, slot, now)
    fleet.push(delivered)
    return true
  }

  chosen = soonest(fleet, none, plane => first_flight(plane, atlas, slot, now).1) else return false
  join(edit fleet[chosen], atlas, slot, now)
  true
}

// Takes a plane off the route, or returns false if none flies it.
pub fn withdraw(edit fleet: List<Plane>, route: Route, now: Minute) -> Bool {
  claim fleet.size == old fleet.size
  claim keeps_sold_flights(old fleet, fleet)

  chosen = soonest(fleet, route, plane => plane.next_free().1) else return false
  fleet[chosen].stand_down(now)
  true
}

// Keeps the plane's flights on sale as far ahead as they should be.
pub fn publish(edit plane: Plane, atlas: Atlas, now: Minute) {
  claim keeps_sold(old plane, plane)

  route = copy plane.route else return
  while plane.next_free().1 < now + sales_window {
    invariant keeps_sold(old plane, plane)

    to = route.other_end(plane.next_free().0)
    plane.schedule(to, now, atlas.flight_minutes(route.low, route.high), true)
  }
}

// How long a plane takes to fly there and back, and be ready to go again.
pub fn round_trip(atlas: Atlas, route: Route) -> Int {
  2 * (atlas.flight_minutes(route.low, route.high) + turnaround)
}

// Of the planes that fly `route`, or that are spare if it's none, the one with the earliest time.
fn soonest(fleet: [Plane], route: Route?, time: fn(Plane) -> Minute) -> Int? {
  places = List.filled_by(fleet.size, k => k).filter(k => fleet[k].route == route)
  places.min_by(k => time(fleet[k]))
}

// A plane's turn in a route's cycle. `phase` is a minute of the cycle at which to leave its low
// end, and is none if the route is new, when any time will do.
data Slot { route: Route, cycle: Int, phase: Int? }

// Planes that flew nose to tail would save nobody any waiting, so a newcomer flies midway between
// the two that are farthest apart.
fn widest_gap(fleet: [Plane], atlas: Atlas, route: Route) -> Slot {
  cycle = round_trip(atlas, route)
  var phases = fleet.filter(plane => plane.route == route).map(plane => {
    (city, free) = plane.next_free()
    (free + if city == route.low { 0 } else { cycle / 2 }).floor_mod(cycle)
  })

  phases.sort()
  first = copy phases.first() else return Slot { route, cycle, phase: none }
  phases.push(first + cycle)
  gaps = List.filled_by(phases.size - 1, k => (phases[k], phases[k + 1]))
  Slot { route, cycle, phase: gaps.max_by(gap => gap.1 - gap.0).map(gap => (gap.0 + gap.1) / 2) }
}

fn Slot.next_from(self, end: CityId, ready: Minute) -> Minute {
  phase = @phase else return ready
  lag = if end == @route.low { 0 } else { @cycle / 2 }
  ready + (phase + lag - ready).floor_mod(@cycle)
}

// The end of the route at which the plane can first take its turn, and when.
fn first_flight(plane: Plane, atlas: Atlas, slot: Slot, now: Minute) -> (CityId, Minute) {
  (city, free) = plane.next_free()
  starts = [slot.route.low, slot.route.high].map(end => {
    ferrying = if end == city { 0 } else { atlas.flight_minutes(city, end) + turnaround }
    (end, slot.next_from(end, max(free, now) + ferrying))
  })

  if starts[0].1 <= starts[1].1 { starts[0] } else { starts[1] }
}

// A plane that's elsewhere has to fly to its new route, empty.
fn join(edit plane: Plane, atlas: Atlas, slot: Slot, now: Minute) {
  (start, departs) = first_flight(plane, atlas, slot, now)
  (city, _) = plane.next_free()
  if city != start {
    plane.schedule(start, now, atlas.flight_minutes(city, start), false)
  }

  to = slot.route.other_end(start)
  plane.schedule(to, departs, atlas.flight_minutes(start, to), true)
  plane.route = slot.route
  publish(edit plane, atlas, now)
}

// Each flight on which someone holds a seat is still the same plane's, and is just as it was.
spec fn keeps_sold_flights(before: [Plane], after: [Plane]) -> Bool {
  before.size <= after.size and every k, plane in before { keeps_sold(plane, after[k]) }
}

spec fn keeps_sold(before: Plane, after: Plane) -> Bool {
  every k, flight in before.flights {
    if flight.sold > 0 { k < after.flights.size and after.flights[k] == flight }
  }
}
