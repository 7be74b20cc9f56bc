// Planes that flew nose to tail would save nobody any waiting, so they take turns. A turn is a
// minute at which to leave a route's low end, and comes again with each round trip, or `cycle`.
import ../rules/basics { CityId, Minute, Route }
import ../rules/turns { are_apart, are_even, come_often, turn_of, wait }

part proofs/rota

// The soonest that a plane could leave each end of the route.
pub data Readiness { low: Minute, high: Minute }

pub fn Readiness.soonest(self) -> Minute { min(@low, @high) }

// Where and when a plane first takes its turn. It keeps that turn just by shuttling from then on.
pub data Start { city: CityId, departs: Minute }

// Gives each plane one of a set of evenly spaced turns, timed to keep the planes waiting least.
pub fn starts(route: Route, cycle: Int, planes: [Readiness]) -> List<Start> {
  require cycle > 0

  // No plane starts before it's ready, or waits as long as a round trip.
  claim are_timely(route, cycle, planes, result)

  // Each has a turn of its own, and the gaps between turns differ by a minute at most.
  claim are_even(cycle, turns_of(route, cycle, result))

  first = planes.first() else return []

  // Shifting the turns by more than a gap would only bring the same ones around again.
  choices = List.filled_by(
    cycle.ceil_div(planes.size),
    shift => share_out(route, cycle, planes, even_turns(cycle, planes.size, first.low + shift)),
  )

  choices.min_by(choice => choice.sum(start => start.departs)) else panic("a cycle takes time")
}

fn even_turns(cycle: Int, planes: Int, first: Minute) -> List<Minute> {
  proved require cycle > 0 and planes > 0
  claim result.size == planes and every turn in result { 0 <= turn < cycle }
  claim are_even(cycle, result)

  turns = List.filled_by(planes, k => (first + k * cycle / planes).floor_mod(cycle))
  proof steps_are_even(cycle, first, turns)
  turns
}

// The route isn't settled until its last plane has started, so the last to be ready chooses first.
fn share_out(
  route: Route,
  cycle: Int,
  planes: [Readiness],
  take turns: List<Minute>,
) -> List<Start> {
  proved require cycle > 0 and turns.size == planes.size and are_even(cycle, turns)
  proved require every turn in turns { 0 <= turn < cycle }
  claim are_timely(route, cycle, planes, result)
  claim are_even(cycle, turns_of(route, cycle, result))

  var chosen = List.filled(planes.size, Start { city: route.low, departs: 0 })
  order = List.filled_by(planes.size, k => k).sorted_by(k => -planes[k].soonest())
  spec var taken = List<Minute>()
  for at, k in order {
    // Each turn has gone to one of the planes so far, or is still to be had.
    invariant is_permutation(taken + turns, old turns)
    invariant chosen.size == planes.size and taken.size == at and every i in 0..at {
      chosen[order[i]].turn(route, cycle) == taken[i]
        and is_timely(route, cycle, planes[order[i]], chosen[order[i]])
    }

    turns.sort_by(turn => -start_of(route, cycle, planes[k], turn).departs)
    turn = turns.pop() else panic("there's a turn for each plane")
    chosen[k] = start_of(route, cycle, planes[k], turn)
    spec taken = taken + [turn]
  }

  proof reordered_turns(route, cycle, chosen, order, taken)
  proof even_in_any_order(cycle, old turns, turns_of(route, cycle, chosen))
  chosen
}

// A turn comes to the high end half a cycle after the low one.
fn start_of(route: Route, cycle: Int, ready: Readiness, turn: Minute) -> Start {
  proved require 0 <= turn < cycle
  claim is_timely(route, cycle, ready, result) and result.turn(route, cycle) == turn

  proof comes_around(cycle, ready.low, turn)
  proof comes_around(cycle, ready.high - cycle / 2, turn)
  from_low = ready.low + (turn - ready.low).floor_mod(cycle)
  from_high = ready.high + (turn + cycle / 2 - ready.high).floor_mod(cycle)
  Start {
    city: if from_low <= from_high { route.low } else { route.high },
    departs: min(from_low, from_high),
  }
}

pub spec fn Start.turn(self, route: Route, cycle: Int) -> Int {
  require cycle > 0

  turn_of(route, cycle, @city, @departs)
}

pub spec fn turns_of(route: Route, cycle: Int, starts: [Start]) -> [Int] {
  require cycle > 0

  starts.map(start => start.turn(route, cycle))
}

// The plane starts from an end of the route, once it's ready there. It has waited for less than a
// round trip.
pub spec fn is_timely(route: Route, cycle: Int, ready: Readiness, start: Start) -> Bool {
  (start.city == route.low and ready.low <= start.departs
      or start.city == route.high and ready.high <= start.departs)
    and start.departs < min(ready.low, ready.high) + cycle
}

pub spec fn are_timely(route: Route, cycle: Int, planes: [Readiness], starts: [Start]) -> Bool {
  starts.size == planes.size
    and every k, start in starts { is_timely(route, cycle, planes[k], start) }
}
