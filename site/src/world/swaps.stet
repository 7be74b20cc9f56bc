// A swap trades a route's own planes for the other kind. They first finish their flights, and count
// against the allowance until then, so the new planes have to wait for them.
import ../rules/basics { Minute, Route }
import ../rules/continuity {
  are_rearranged, are_replanned, have_ids_below, is_up_to_date, rearrange_twice, replan_in_place,
}
import ../rules/kinds { Kind, Mix }
import ../rules/plane { Plane }
import ./atlas { Atlas }
import ./dispatch { trade_harms_nothing }
import ./specs/assigning { planes_on }
import ./specs/shuttle { other_routes_stay_even, rejoin, stays_sound }
import ./specs/swapping {
  are_in_pairs, finished, frees_at_most, going, has_ended, has_retired, has_sent_off, have_paid_out,
  is_even_trade, is_exchanged, is_swapped, none_is_due, planes_in_a_swap, touches_only,
}
import ./timetable

part proofs/swaps

// `kind` is that of the planes that go.
pub data Swap { route: Route, kind: Kind }

// The new planes that a route is waiting for, and the minute by which they'll all have come.
pub data Awaited { planes: Mix, until: Minute }

// It's none if the route has no swap under way.
pub fn awaited(fleet: [Plane], route: Route) -> Awaited? {
  going = fleet.filter(plane => plane.swapped_from == route)
  until = try going.flat_map(plane => plane.flights).map(flight => flight.arrives).max()
  jets = going.count(plane => plane.kind == :jet)
  Awaited { planes: Mix { jets: (going.size - jets) / 2, commuters: 2 * jets }, until }
}

// The same, for each route that has one.
pub fn under_way(fleet: [Plane]) -> Map<Route, Awaited> {
  var found = Map<Route, Awaited>()
  for route in Set.of(fleet.filter_map(plane => plane.swapped_from)) {
    if awaited(fleet, route) is some(planes) { found[route] = planes }
  }

  found
}

// Whether the swap's planes have all finished their flights.
pub fn Swap.is_due(self, fleet: [Plane]) -> Bool {
  claim result == (finished(fleet, @route, @kind) >= planes_in_a_swap(@kind))

  fleet.count(plane => has_finished(plane, self)) >= @kind.per_trade()
}

pub fn next_due(fleet: [Plane]) -> Swap? {
  claim match result {
    some(swap) => finished(fleet, swap.route, swap.kind) >= planes_in_a_swap(swap.kind)
    none => none_is_due(fleet)
  }

  for plane in fleet {
    swap = Swap { route: plane.swapped_from else continue, kind: plane.kind }
    if swap.is_due(fleet) { return swap }
  }

  none
}

// Takes the planes that are free soonest off the route for a swap, or returns false if it hasn't
// enough of them.
pub fn begin(edit fleet: List<Plane>, atlas: Atlas, swap: Swap, now: Minute) -> Bool {
  claim result == (planes_on(old fleet, swap.route, swap.kind) >= planes_in_a_swap(swap.kind))
  claim if result {
    is_swapped(old fleet, fleet, swap)
      and has_sent_off(old fleet, fleet, swap, now)
      and rejoin(old fleet, fleet, atlas, swap.route, now)
      and stays_sound(old fleet, fleet, atlas, swap.route, now)
  } else {
    fleet == old fleet
  }

  claim fleet.size == old fleet.size and are_replanned(old fleet, fleet, now)
  claim if are_in_pairs(old fleet) { are_in_pairs(fleet) }
  claim frees_at_most(old fleet, fleet, swap, planes_in_a_swap(swap.kind))

  flying = fleet.count(plane => plane.route == swap.route and plane.kind == swap.kind)
  if flying < swap.kind.per_trade() { return false }

  // Both commuters go before the rest get new turns, or the second might be sent off this minute.
  for _ in 0..swap.kind.per_trade() { send_off(edit fleet, swap, now) }
  timetable.space_out(edit fleet, atlas, swap.route, now)
  proof other_routes_stay_even(old fleet, fleet, atlas, swap.route)
  true
}

fn send_off(edit fleet: List<Plane>, swap: Swap, now: Minute) {
  proved require planes_on(fleet, swap.route, swap.kind) >= 1
  claim has_sent_off(old fleet, fleet, swap, now) and is_even_trade(old fleet, fleet)
  claim every k, plane in fleet { plane == (old fleet)[k] or plane.route is none }
  claim are_replanned(old fleet, fleet, now) and frees_at_most(old fleet, fleet, swap, 1)
  claim every route: Route {
    every kind: Kind {
      sent = if (route, kind) == (swap.route, swap.kind) { 1 } else { 0 }
      planes_on(fleet, route, kind) == planes_on(old fleet, route, kind) - sent
        and going(fleet, route, kind) == going(old fleet, route, kind) + sent
    }
  }

  chosen =
    dispatch.first_free(fleet, swap.route, swap.kind, now) else panic("the route has such a plane")
  fleet[chosen].swap_out(now)
}

// Trades the planes of a swap that's due for new ones on its route, whose ids are `id` and the
// next.
pub fn finish(edit fleet: List<Plane>, atlas: Atlas, swap: Swap, id: Int, now: Minute) {
  proved require finished(fleet, swap.route, swap.kind) >= planes_in_a_swap(swap.kind)
  proved require every plane in fleet { is_up_to_date(plane, now) }
  claim have_paid_out(old fleet, fleet) and touches_only(old fleet, fleet, swap.route)
  claim has_ended(old fleet, fleet, swap, planes_in_a_swap(swap.kind))
  claim is_exchanged(old fleet, fleet, atlas, swap, now)
  claim stays_sound(old fleet, fleet, atlas, swap.route, now)
    and are_rearranged(old fleet, fleet, id, now)
  claim if have_ids_below(old fleet, id) { have_ids_below(fleet, id + 2) }
  claim every plane in fleet { is_up_to_date(plane, now) }

  retire(edit fleet, swap)
  spec kept = fleet
  proof trade_harms_nothing(old fleet, kept, atlas, id, now)

  // One jet comes, or two commuters. This isn't a loop, since `is_exchanged` speaks of the fleet
  // between the two, which the proof has to name.
  kind = swap.kind.other()
  dispatch.deliver(edit fleet, atlas, swap.route, kind, id, now)
  spec first = fleet
  proof touch_twice(old fleet, kept, first, swap.route)
  if kind.per_trade() == 2 {
    dispatch.deliver(edit fleet, atlas, swap.route, kind, id + 1, now)
    proof touch_twice(old fleet, first, fleet, swap.route)
  }

  proof replan_in_place(kept, fleet, id, now)
  proof rearrange_twice(old fleet, kept, fleet, id, id, now)
}

// Takes the planes of a swap that's due out of the fleet.
fn retire(edit fleet: List<Plane>, swap: Swap) {
  proved require finished(fleet, swap.route, swap.kind) >= planes_in_a_swap(swap.kind)
  claim has_retired(old fleet, fleet, swap, planes_in_a_swap(swap.kind))

  for _ in 0..swap.kind.per_trade() { retire_one(edit fleet, swap) }
}

fn retire_one(edit fleet: List<Plane>, swap: Swap) {
  proved require finished(fleet, swap.route, swap.kind) >= 1
  claim has_retired(old fleet, fleet, swap, 1)

  place = fleet.find_where(plane => has_finished(plane, swap)) else panic("the swap is due")
  _ = fleet.remove(place)
}

fn has_finished(plane: Plane, swap: Swap) -> Bool {
  plane.swapped_from == swap.route and plane.kind == swap.kind and plane.flights.is_empty()
}
