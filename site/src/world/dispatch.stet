// Turns an airline's routes into flights. A plane shuttles between the ends of its route, and its
// flights go on sale some hours ahead.
import ../rules/basics { CityId, Minute, Route, hour }
import ../rules/continuity {
  are_rearranged, are_replanned, have_ids_below, is_promised, is_replanned, is_up_to_date,
  rearrange_twice, replan_in_place,
}
import ../rules/kinds { Kind, Mix }
import ../rules/plane { Plane, turnaround }
import ../rules/turns { turn_of }
import ./atlas { Atlas }
import ./rota { Readiness, Start }
import ./shuttle {
  city_after, cycle_of, free_at, is_evenly_spaced, is_on_sale_until, is_running_evenly,
  keep_to_the_map, keeps_to_the_map, last_city, last_minute, other_routes_stay_even, owed,
  ready_after, ready_at, rejoin, rejoins, settle_in_time, settles_in_time, shuttles_from, turn,
  turns_on,
}
import ./spares {
  can_add, fits, halves, has_lost_idle_planes, has_spent, is_traded_from, parked, spare, to_come,
  tradable, unassigned,
}
import ./swaps {
  Swap, are_in_pairs, finished, frees_at_most, going, has_ended, has_retired, have_paid_out,
  have_same_swaps, is_even_trade, is_swapped, planes_in_a_swap, staying, touches_only,
}

part proofs/dispatch

const sales_window = 10 * hour

// The planes that fly each of the airline's routes.
pub fn routes(fleet: [Plane]) -> Map<Route, Mix> {
  claim every route: Route {
    result.get(route) == if planes_on(fleet, route) > 0 { some(mix_on(fleet, route)) } else { none }
  }

  var found = Map<Route, Mix>()
  for plane in fleet {
    if plane.route is some(route) { found.get_or_insert(route, Mix {}).add(plane.kind, 1) }
  }

  found
}

// Puts a spare plane on the route, trading for one if it has to. Returns false if it can't. A new
// plane gets the `id`.
pub fn assign(
  edit fleet: List<Plane>,
  atlas: Atlas,
  route: Route,
  kind: Kind,
  allowance: Int,
  id: Int,
  now: Minute,
) -> Bool {
  proved require fits(fleet, allowance) and every plane in fleet { is_up_to_date(plane, now) }
  claim result == can_add(old fleet, allowance, kind, now) and fits(fleet, allowance)
  claim if result {
    is_assigned(old fleet, fleet, atlas, route, kind, allowance, now)
      and is_spaced_out(fleet, atlas, route, now)
  } else {
    fleet == old fleet
  }

  claim are_rearranged(old fleet, fleet, id, now) and have_same_swaps(old fleet, fleet)
  claim if have_ids_below(old fleet, id) { have_ids_below(fleet, id + 1) }
  claim every plane in fleet { is_up_to_date(plane, now) }
  claim if is_running_evenly(old fleet, atlas, now) { is_running_evenly(fleet, atlas, now) }
  claim if settle_in_time(old fleet, now) { settle_in_time(fleet, now) }
  claim if keep_to_the_map(old fleet, atlas) { keep_to_the_map(fleet, atlas) }

  if not spares.suffice(fleet, allowance, kind, now) { return false }
  if spares.of(fleet, allowance).count(kind) == 0 {
    trade_and_deliver(edit fleet, atlas, route, kind, allowance, id, now)
    return true
  }

  if spares.undelivered(fleet, allowance).count(kind) > 0 {
    deliver(edit fleet, atlas, route, kind, id, now)
  } else {
    recall(edit fleet, atlas, route, kind, now)
  }

  proof replan_in_place(old fleet, fleet, id, now)
  true
}

// What a trade brings is new, so it goes straight to the route.
fn trade_and_deliver(
  edit fleet: List<Plane>,
  atlas: Atlas,
  route: Route,
  kind: Kind,
  allowance: Int,
  id: Int,
  now: Minute,
) {
  proved require fits(fleet, allowance) and every plane in fleet { is_up_to_date(plane, now) }
  proved require spare(fleet, allowance, kind) == 0 and can_add(fleet, allowance, kind, now)
  claim is_assigned(old fleet, fleet, atlas, route, kind, allowance, now) and fits(fleet, allowance)
  claim stays_sound(old fleet, fleet, atlas, route, now)
    and are_rearranged(old fleet, fleet, id, now)
  claim if have_ids_below(old fleet, id) { have_ids_below(fleet, id + 1) }
  claim every plane in fleet { is_up_to_date(plane, now) }
  claim have_same_swaps(old fleet, fleet)

  prove tradable(fleet, allowance, kind.other(), now)
    == to_come(fleet, allowance, kind.other()) + parked(fleet, kind.other())
  spares.trade_for(edit fleet, kind)
  spec kept = fleet
  proof trade_harms_nothing(old fleet, kept, atlas, id, now)

  deliver(edit fleet, atlas, route, kind, id, now)
  proof replan_in_place(kept, fleet, id, now)
  proof rearrange_twice(old fleet, kept, fleet, id, id, now)
}

// Brings a new plane to the route.
fn deliver(edit fleet: List<Plane>, atlas: Atlas, route: Route, kind: Kind, id: Int, now: Minute) {
  claim is_put_to_work(old fleet, fleet, atlas, route, kind, now)
    and stays_sound(old fleet, fleet, atlas, route, now)
  claim fleet.size == old fleet.size + 1 and fleet[fleet.size - 1].id == id
  claim halves(fleet) == halves(old fleet) + kind.halves
  claim every each: Kind { unassigned(fleet, each) == unassigned(old fleet, each) }
  claim have_same_swaps(old fleet, fleet) and touches_only(old fleet, fleet, route)
  claim every other: Route {
    every each: Kind {
      added = if (other, each) == (route, kind) { 1 } else { 0 }
      staying(fleet, other, each) == staying(old fleet, other, each) + added
        and finished(fleet, other, each) == finished(old fleet, other, each)
    }
  }

  var delivered = Plane.new(id, kind, delivery_city(fleet, atlas, route, now), now)
  delivered.put_on(route)
  fleet.push(delivered)
  space_out(edit fleet, atlas, route, now)
  proof other_routes_stay_even(old fleet, fleet, atlas, route)
}

// Of the spare planes that have flown before, sends the one that can start soonest.
fn recall(edit fleet: List<Plane>, atlas: Atlas, route: Route, kind: Kind, now: Minute) {
  claim is_put_to_work(old fleet, fleet, atlas, route, kind, now)
    and stays_sound(old fleet, fleet, atlas, route, now)
  claim fleet.size == old fleet.size and halves(fleet) == halves(old fleet)
  claim unassigned(fleet, kind) == unassigned(old fleet, kind) - 1
  claim unassigned(fleet, kind.other()) == unassigned(old fleet, kind.other())
  claim have_same_swaps(old fleet, fleet)

  chosen = soonest(fleet, none, kind, plane => readiness(plane, atlas, route, now).soonest())
    else panic("there's a spare plane")
  fleet[chosen].put_on(route)
  space_out(edit fleet, atlas, route, now)
  proof other_routes_stay_even(old fleet, fleet, atlas, route)
}

// Takes off the route the plane of that kind that's free soonest, or returns false if it has none.
pub fn withdraw(
  edit fleet: List<Plane>,
  atlas: Atlas,
  route: Route,
  kind: Kind,
  now: Minute,
) -> Bool {
  claim fleet.size == old fleet.size and halves(fleet) == halves(old fleet)
  claim result == (mix_on(old fleet, route).count(kind) > 0)
  claim if result { has_lost(old fleet, fleet, route, kind, now) } else { fleet == old fleet }
  claim if result {
    is_spaced_out(fleet, atlas, route, now) and rejoin(old fleet, fleet, atlas, route, now)
  }

  claim are_replanned(old fleet, fleet, now) and have_same_swaps(old fleet, fleet)
  claim if settle_in_time(old fleet, now) { settle_in_time(fleet, now) }
  claim if keep_to_the_map(old fleet, atlas) { keep_to_the_map(fleet, atlas) }

  chosen = soonest(fleet, route, kind, plane => release(plane, now).1) else return false
  fleet[chosen].stand_down(now)
  space_out(edit fleet, atlas, route, now)
  true
}

// Takes the planes that are free soonest off the route for a swap, or returns false if it hasn't
// enough of them.
pub fn begin_swap(edit fleet: List<Plane>, atlas: Atlas, swap: Swap, now: Minute) -> Bool {
  claim result == (staying(old fleet, swap.route, swap.kind) >= planes_in_a_swap(swap.kind))
  claim if result {
    is_swapped(old fleet, fleet, swap)
      and has_sent_off(old fleet, fleet, swap, now)
      and rejoin(old fleet, fleet, atlas, swap.route, now)
      and stays_sound(old fleet, fleet, atlas, swap.route, now)
  } else {
    fleet == old fleet
  }

  claim fleet.size == old fleet.size and are_replanned(old fleet, fleet, now)
  claim if are_in_pairs(old fleet) { are_in_pairs(fleet) }
  claim frees_at_most(old fleet, fleet, swap, planes_in_a_swap(swap.kind))

  flying = fleet.count(plane => plane.route == swap.route and plane.kind == swap.kind)
  if flying < swap.kind.per_trade() { return false }

  // Both commuters go before the rest get new turns, or the second might be sent off this minute.
  send_off(edit fleet, swap, now)
  if swap.kind.per_trade() == 2 { send_off(edit fleet, swap, now) }
  space_out(edit fleet, atlas, swap.route, now)
  proof other_routes_stay_even(old fleet, fleet, atlas, swap.route)
  true
}

fn send_off(edit fleet: List<Plane>, swap: Swap, now: Minute) {
  proved require staying(fleet, swap.route, swap.kind) >= 1
  claim has_sent_off(old fleet, fleet, swap, now) and is_even_trade(old fleet, fleet)
  claim every k, plane in fleet { plane == (old fleet)[k] or plane.route is none }
  claim are_replanned(old fleet, fleet, now) and frees_at_most(old fleet, fleet, swap, 1)
  claim every route: Route {
    every kind: Kind {
      sent = if (route, kind) == (swap.route, swap.kind) { 1 } else { 0 }
      staying(fleet, route, kind) == staying(old fleet, route, kind) - sent
        and going(fleet, route, kind) == going(old fleet, route, kind) + sent
    }
  }

  chosen = soonest(fleet, swap.route, swap.kind, plane => release(plane, now).1)
    else panic("the route has such a plane")
  fleet[chosen].swap_out(now)
}

// Trades the planes of a swap that's due for new ones on its route, whose ids are `id` and the
// next.
pub fn finish_swap(edit fleet: List<Plane>, atlas: Atlas, swap: Swap, id: Int, now: Minute) {
  proved require finished(fleet, swap.route, swap.kind) >= planes_in_a_swap(swap.kind)
  proved require every plane in fleet { is_up_to_date(plane, now) }
  claim have_paid_out(old fleet, fleet) and touches_only(old fleet, fleet, swap.route)
  claim has_ended(old fleet, fleet, swap, planes_in_a_swap(swap.kind))
  claim is_exchanged(old fleet, fleet, atlas, swap, now)
  claim stays_sound(old fleet, fleet, atlas, swap.route, now)
    and are_rearranged(old fleet, fleet, id, now)
  claim if have_ids_below(old fleet, id) { have_ids_below(fleet, id + 2) }
  claim every plane in fleet { is_up_to_date(plane, now) }

  swaps.retire(edit fleet, swap)
  spec kept = fleet
  proof trade_harms_nothing(old fleet, kept, atlas, id, now)

  kind = swap.kind.other()
  deliver(edit fleet, atlas, swap.route, kind, id, now)
  spec first = fleet
  proof touch_twice(old fleet, kept, first, swap.route)
  if kind.per_trade() == 2 {
    deliver(edit fleet, atlas, swap.route, kind, id + 1, now)
    proof touch_twice(old fleet, first, fleet, swap.route)
  }

  proof replan_in_place(kept, fleet, id, now)
  proof rearrange_twice(old fleet, kept, fleet, id, id, now)
}

// Keeps the plane's flights on sale as far ahead as they should be.
pub fn publish(edit plane: Plane, atlas: Atlas, now: Minute) {
  claim is_replanned(old plane, plane, now)
  claim if settles_in_time(old plane, now) { settles_in_time(plane, now) }
  claim if keeps_to_the_map(old plane, atlas) and is_on_sale_until(old plane, now) {
    keeps_to_the_map(plane, atlas)
  }

  claim if is_on_sale_until(old plane, now) {
    is_on_sale_until(plane, now + 10 * hour) and is_extended(old plane, plane, atlas)
  }

  route = copy plane.route else return
  while plane.next_free().1 < now + sales_window {
    invariant if is_on_sale_until(old plane, now) {
      is_on_sale_until(plane, now) and is_extended(old plane, plane, atlas)
    }

    proof keeps_its_turn(atlas, route, last_city(plane), last_minute(plane))
    to = route.other_end(plane.next_free().0)
    plane.schedule(to, now, atlas.flight_minutes(route.low, route.high), true)
  }
}

// How long a plane takes to fly there and back, and be ready to go again.
pub fn round_trip(atlas: Atlas, route: Route) -> Int {
  claim result == cycle_of(atlas, route)

  2 * (atlas.flight_minutes(route.low, route.high) + turnaround)
}

// The places in the fleet of the planes that fly `route`, or that have no route if it's none.
fn places_of(fleet: [Plane], route: Route?) -> List<Int> {
  claim are_places_of(fleet, route, result)

  List.filled_by(fleet.size, k => k).filter(k => fleet[k].route == route)
}

// Of those planes, the one of this kind that has the earliest time. A swapped one isn't to be had.
fn soonest(fleet: [Plane], route: Route?, kind: Kind, time: fn(Plane) -> Minute) -> Int? {
  all = List.filled_by(fleet.size, k => k)
  all
    .filter(
      k => fleet[k].route == route and fleet[k].swapped_from is none and fleet[k].kind == kind
    )
    .min_by(k => time(fleet[k]))
}

// Gives every plane on the route a new turn, so that they're evenly spaced.
fn space_out(edit fleet: List<Plane>, atlas: Atlas, route: Route, now: Minute) {
  claim fleet.size == old fleet.size and planes_on(fleet, route) == planes_on(old fleet, route)
  claim halves(fleet) == halves(old fleet)
  claim every kind: Kind { unassigned(fleet, kind) == unassigned(old fleet, kind) }
  claim every k, plane in old fleet {
    if plane.route == route { fleet[k].route == route } else { fleet[k] == plane }
  }

  claim have_same_swaps(old fleet, fleet) and every other: Route {
    every kind: Kind {
      staying(fleet, other, kind) == staying(old fleet, other, kind)
        and finished(fleet, other, kind) == finished(old fleet, other, kind)
    }
  }

  claim are_replanned(old fleet, fleet, now) and is_spaced_out(fleet, atlas, route, now)
  claim rejoin(old fleet, fleet, atlas, route, now)
  claim if settle_in_time(old fleet, now) { settle_in_time(fleet, now) }
  claim if keep_to_the_map(old fleet, atlas) { keep_to_the_map(fleet, atlas) }

  places = places_of(fleet, route)
  ready = places.map(place => readiness(fleet[place], atlas, route, now))
  starts = rota.starts(route, round_trip(atlas, route), ready)
  for k, start in starts {
    // The planes so far have taken their turns, and the rest are as they were.
    invariant fleet.size == old fleet.size
      and every p, plane in old fleet { places[..k].has(p) or fleet[p] == plane }
    invariant every i in 0..k {
      has_started((old fleet)[places[i]], fleet[places[i]], atlas, route, starts[i], now)
    }

    take_turn(edit fleet[places[k]], atlas, route, start, now)
  }

  proof turns_by_place(fleet, atlas, route, places)
  prove turns_on(fleet, atlas, route) == rota.turns_of(route, cycle_of(atlas, route), starts)
}

// A new plane could start from either end, so it goes to the one where its turn comes first.
fn delivery_city(fleet: [Plane], atlas: Atlas, route: Route, now: Minute) -> CityId {
  others = places_of(fleet, route).map(k => readiness(fleet[k], atlas, route, now))
  starts =
    rota.starts(route, round_trip(atlas, route), others + [Readiness { low: now, high: now }])
  starts[others.size].city
}

// Where and when the plane would be free, if it dropped the flights that nobody needs.
fn release(take plane: Plane, now: Minute) -> (CityId, Minute) {
  claim result.0 == city_after(old plane, owed(old plane, now))
    and result.1 == free_at(old plane, now)

  plane.stand_down(now)
  (city, free) = plane.next_free()
  (city, max(free, now))
}

// When it could then be ready at each end of the route.
fn readiness(plane: Plane, atlas: Atlas, route: Route, now: Minute) -> Readiness {
  claim result.low == ready_at(plane, atlas, route.low, now)
  claim result.high == ready_at(plane, atlas, route.high, now)

  (city, free) = release(plane, now)
  times = [route.low, route.high].map(end => {
    free + if end == city { 0 } else { atlas.flight_minutes(city, end) + turnaround }
  })

  Readiness { low: times[0], high: times[1] }
}

// The plane flies the seats that it has sold, and then waits for its turn. If it's elsewhere, it
// has to fly to the route, empty.
fn take_turn(edit plane: Plane, atlas: Atlas, route: Route, start: Start, now: Minute) {
  proved require plane.route == route
  proved require route.touches(start.city)
    and ready_at(plane, atlas, start.city, now) <= start.departs
  proved require start.departs < ready_at(plane, atlas, route.low, now) + cycle_of(atlas, route)
  proved require start.departs < ready_at(plane, atlas, route.high, now) + cycle_of(atlas, route)
  claim has_started(old plane, plane, atlas, route, start, now)

  plane.stand_down(now)
  (city, _) = plane.next_free()
  if city != start.city {
    plane.schedule(start.city, now, atlas.flight_minutes(city, start.city), false)
  }

  to = route.other_end(start.city)
  plane.schedule(to, start.departs, atlas.flight_minutes(route.low, route.high), true)
  proof keeps_its_turn(atlas, route, start.city, start.departs)
  plane.put_on(route)
  publish(edit plane, atlas, now)
}

// How many planes fly the route, or have no route if it's none.
pub spec fn planes_on(fleet: [Plane], route: Route?) -> Int {
  fleet.count(plane => plane.route == route)
}

// The same, by kind.
pub spec fn mix_on(fleet: [Plane], route: Route?) -> Mix {
  Mix {
    jets: fleet.count(plane => plane.route == route and plane.kind == :jet),
    commuters: fleet.count(plane => plane.route == route and plane.kind == :commuter),
  }
}

// The plane came from the spares. Only if there was none of its kind did any plane leave the fleet,
// and `kept` has those that stayed.
pub spec fn is_assigned(
  before: [Plane],
  after: [Plane],
  atlas: Atlas,
  route: Route,
  kind: Kind,
  allowance: Int,
  now: Minute,
) -> Bool {
  has_spent(before, after, allowance, kind)
    and if spare(before, allowance, kind) > 0 {
      is_put_to_work(before, after, atlas, route, kind, now)
    } else {
      any kept: [Plane] {
        is_traded_from(before, kept, kind.other())
          and is_put_to_work(kept, after, atlas, route, kind, now)
      }
    }
}

pub spec fn is_put_to_work(
  before: [Plane],
  after: [Plane],
  atlas: Atlas,
  route: Route,
  kind: Kind,
  now: Minute,
) -> Bool {
  has_gained(before, after, route, kind)
    and are_replanned(before, after, now)
    and rejoin(before, after, atlas, route, now)
}

// The route has one more plane, which is of this kind, and was spare or is delivered to one of its
// ends. No plane that's elsewhere has changed in any way.
spec fn has_gained(before: [Plane], after: [Plane], route: Route, kind: Kind) -> Bool {
  planes_on(after, route) == planes_on(before, route) + 1
    and before.size <= after.size
    and every k, plane in after {
      if plane.route == route {
        if k < before.size {
          before[k].route == route or before[k].route is none and plane.kind == kind
        } else {
          route.touches(plane.city) and plane.kind == kind
        }
      } else {
        k < before.size and plane == before[k]
      }
    }
}

// The route has one plane fewer, which is of this kind and is now spare. No plane that was
// elsewhere has changed in any way.
pub spec fn has_lost(
  before: [Plane],
  after: [Plane],
  route: Route,
  kind: Kind,
  now: Minute,
) -> Bool {
  planes_on(after, route) == planes_on(before, route) - 1
    and after.size == before.size
    and every k, plane in before {
      if plane.route == route {
        after[k].route == route or plane.kind == kind and is_let_go(plane, after[k], before, now)
      } else {
        after[k] == plane
      }
    }
}

// The plane is spare, and has only the flights that it must finish. No other plane of its kind on
// its route would have been free any sooner.
spec fn is_let_go(before: Plane, after: Plane, fleet: [Plane], now: Minute) -> Bool {
  after.is_spare()
    and after.flights == before.flights[..owed(before, now)]
    and every other in fleet {
      if other.route == before.route and other.kind == before.kind {
        free_at(before, now) <= free_at(other, now)
      }
    }
}

// Each plane that has left the route is of the swap's kind, and has only the flights that it must
// finish. None of that kind that stays would have been free any sooner.
spec fn has_sent_off(before: [Plane], after: [Plane], swap: Swap, now: Minute) -> Bool {
  after.size == before.size and every k, plane in before {
    if plane.route != swap.route {
      after[k] == plane
    } else if after[k].route != swap.route {
      (after[k].swapped_from, plane.kind) == (some(swap.route), swap.kind)
        and after[k].flights == plane.flights[..owed(plane, now)]
        and every j, other in before {
          if after[j].route == swap.route and other.kind == swap.kind {
            free_at(plane, now) <= free_at(other, now)
          }
        }
    }
  }
}

// The swap's planes have left the fleet, and `kept` has the rest. Its route has then gained a jet,
// or one commuter and a second, just as if they had been added.
spec fn is_exchanged(
  before: [Plane],
  after: [Plane],
  atlas: Atlas,
  swap: Swap,
  now: Minute,
) -> Bool {
  any kept: [Plane] {
    has_retired(before, kept, swap, planes_in_a_swap(swap.kind)) and match swap.kind {
      :commuter => is_put_to_work(kept, after, atlas, swap.route, :jet, now)
      :jet => any first: [Plane] {
        is_put_to_work(kept, first, atlas, swap.route, :commuter, now)
          and is_put_to_work(first, after, atlas, swap.route, :commuter, now)
      }
    }
  }
}

// The route's planes have evenly spaced turns, and are on sale for ten hours ahead.
pub spec fn is_spaced_out(fleet: [Plane], atlas: Atlas, route: Route, now: Minute) -> Bool {
  is_evenly_spaced(fleet, atlas, route) and every plane in fleet {
    if plane.route == route { is_on_sale_until(plane, now + 10 * hour) }
  }
}

// A plane with no route is as it was. Any other has all its flights and its turn, and shuttles on
// from them.
pub spec fn is_extended(before: Plane, after: Plane, atlas: Atlas) -> Bool {
  route = before.route else return after == before
  after.route == route
    and after.flights.size >= before.flights.size
    and after.flights[..before.flights.size] == before.flights
    and turn(after, atlas, route) == turn(before, atlas, route)
    and shuttles_from(after, before.flights.size, atlas, route)
}
