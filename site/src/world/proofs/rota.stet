// Why the rota's turns are evenly spaced, whichever plane gets which.
part of rota

// Waiting for a turn to come around does end at that turn.
proof fn comes_around(cycle: Int, ready: Int, turn: Int) {
  require 0 <= turn < cycle
  claim (ready + (turn - ready).floor_mod(cycle)).floor_mod(cycle) == turn
}

// How long after the first turn the one in place `k` comes.
spec fn offset(cycle: Int, planes: Int, k: Int) -> Int {
  opaque

  require planes > 0

  k * cycle / planes
}

proof fn offsets_grow(cycle: Int, planes: Int, i: Int, j: Int) {
  require cycle > 0 and 0 <= i < j <= planes
  claim 0 <= offset(cycle, planes, i) and offset(cycle, planes, j) <= cycle
  claim offset(cycle, planes, j) - offset(cycle, planes, i) >= cycle / planes
  claim offset(cycle, planes, i) < cycle
}

// The place of the first turn that comes `minute` minutes into the cycle or later, counting on from
// place `k`. The place after the last is the first turn's, a cycle later.
spec fn next_place(cycle: Int, planes: Int, minute: Int, k: Int) -> Int {
  require planes > 0
  decreases planes - k

  if k >= planes or offset(cycle, planes, k) >= minute { return k }
  next_place(cycle, planes, minute, k + 1)
}

proof fn next_place_is_close(cycle: Int, planes: Int, minute: Int, k: Int) {
  require 0 <= minute < cycle and planes > 0 and 0 <= k <= planes
  require offset(cycle, planes, k) - minute < cycle.ceil_div(planes)
  decreases planes - k

  spec next = next_place(cycle, planes, minute, k)
  claim 0 <= next <= planes and 0 <= offset(cycle, planes, next) - minute < cycle.ceil_div(planes)

  if k < planes and offset(cycle, planes, k) < minute {
    next_place_is_close(cycle, planes, minute, k + 1)
  }
}

proof fn steps_are_even(cycle: Int, first: Int, turns: [Int]) {
  require cycle > 0 and turns.size > 0
  require every k, turn in turns { turn == (first + k * cycle / turns.size).floor_mod(cycle) }
  claim are_even(cycle, turns)

  // Counted from the first turn, none of them wraps around the cycle.
  start = first.floor_mod(cycle)
  prove are_offset_from(cycle, start, turns)

  offsets_are_apart(cycle, start, turns)
  offsets_come_often(cycle, start, turns)
}

spec fn are_offset_from(cycle: Int, start: Int, turns: [Int]) -> Bool {
  0 <= start < cycle and turns.size > 0 and every k, turn in turns {
    0 <= turn < cycle and wait(cycle, start, turn) == offset(cycle, turns.size, k)
  }
}

proof fn offsets_are_apart(cycle: Int, start: Int, turns: [Int]) {
  require are_offset_from(cycle, start, turns)
  claim are_apart(cycle, turns, cycle / turns.size)

  prove every i, one in turns {
    every j, other in turns {
      if i != j { wait(cycle, one, other) >= cycle / turns.size }
    }
  } by {
    offsets_grow(cycle, turns.size, min(i, j), max(i, j))
    offsets_grow(cycle, turns.size, max(i, j), turns.size)
  }
}

proof fn offsets_come_often(cycle: Int, start: Int, turns: [Int]) {
  require are_offset_from(cycle, start, turns)
  claim come_often(cycle, turns, cycle.ceil_div(turns.size))

  planes = turns.size
  prove every minute in 0..cycle {
    any turn in turns { wait(cycle, minute, turn) < cycle.ceil_div(planes) }
  } by {
    next_place_is_close(cycle, planes, wait(cycle, start, minute), 0)
  }
}

// The planes choose in `order`, and `taken` has their turns in that order.
proof fn reordered_turns(route: Route, cycle: Int, chosen: [Start], order: [Int], taken: [Int]) {
  require cycle > 0 and is_permutation(order, range_list(0, chosen.size))
  require taken.size == order.size and every i, k in order {
    0 <= k < chosen.size and chosen[k].turn(route, cycle) == taken[i]
  }

  claim is_permutation(turns_of(route, cycle, chosen), taken)

  all = turns_of(route, cycle, chosen)
  permutation_map(order, range_list(0, chosen.size), k => all.get(k) else 0)
  prove order.map(k => all.get(k) else 0) == taken
}

// Even turns are even whichever plane has which.
proof fn even_in_any_order(cycle: Int, turns: [Int], reordered: [Int]) {
  require are_even(cycle, turns) and is_permutation(reordered, turns)
  claim are_even(cycle, reordered)
}
