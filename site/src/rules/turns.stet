// What it is for a route's planes to be evenly spaced. A plane is back where it began after each
// round trip, or `cycle`, so it always leaves the low end at the same minute of the cycle. That's
// its turn. The rota and the dispatcher are proved against these definitions.
import ./basics { CityId, Route }

// The turn of a plane that leaves `city` at this time. It leaves the high end half a cycle after
// the low one.
pub spec fn turn_of(route: Route, cycle: Int, city: CityId, departs: Int) -> Int {
  require cycle > 0

  (departs - if city == route.low { 0 } else { cycle / 2 }).floor_mod(cycle)
}

// Each gap between one turn and the next is the cycle divided by their number, rounded down or up.
pub spec fn are_even(cycle: Int, turns: [Int]) -> Bool {
  turns.size == 0
    or are_apart(cycle, turns, cycle / turns.size)
      and come_often(cycle, turns, cycle.ceil_div(turns.size))
}

// No plane leaves less than `gap` minutes after another.
pub spec fn are_apart(cycle: Int, turns: [Int], gap: Int) -> Bool {
  every i, one in turns {
    every j, other in turns { i == j or wait(cycle, one, other) >= gap }
  }
}

// Whenever someone comes to the gate, a plane leaves in less than `gap` minutes.
pub spec fn come_often(cycle: Int, turns: [Int], gap: Int) -> Bool {
  every minute in 0..cycle {
    any turn in turns { wait(cycle, minute, turn) < gap }
  }
}

// How long it is from one minute of the cycle to another.
pub spec fn wait(cycle: Int, from: Int, to: Int) -> Int {
  if from <= to { to - from } else { to + cycle - from }
}

// The definition accepts the spacing that README.md describes, and refuses a minute's slip.
pub proof fn examples_of_spacing() {
  claim are_even(10, [0, 3, 6]) and are_even(10, [9, 2, 6]) and are_even(10, [7])
  claim not are_even(10, [0, 2, 6]) and not are_even(14, [0, 3, 6, 9]) and not are_even(10, [4, 4])
}
