// Puts planes on routes, and takes them off. swaps.stet has the third kind of order, and
// timetable.stet gives the planes their flights.
import ../rules/basics { Minute, Route }
import ../rules/continuity {
  are_rearranged, are_replanned, have_ids_below, is_up_to_date, rearrange_twice, replan_in_place,
}
import ../rules/kinds { Kind, Mix }
import ../rules/plane { Plane }
import ./atlas { Atlas }
import ./spares
import ./specs/assigning { has_lost, is_assigned, is_put_to_work, planes_on }
import ./specs/shuttle {
  is_running_evenly, keep_to_the_map, other_routes_stay_even, rejoin, settle_in_time, stays_sound,
}
import ./specs/swapping { finished, have_same_swaps, touches_only }
import ./specs/trading {
  can_add, fits, halves, has_lost_idle_planes, parked, spare, to_come, tradable, unassigned,
}
import ./timetable

part proofs/dispatch

// The planes that fly each of the airline's routes.
pub fn routes(fleet: [Plane]) -> Map<Route, Mix> {
  claim every route: Route {
    (jets, commuters) = (planes_on(fleet, route, :jet), planes_on(fleet, route, :commuter))
    result.get(route) == if jets + commuters > 0 { some(Mix { jets, commuters }) } else { none }
  }

  var found = Map<Route, Mix>()
  for plane in fleet {
    if plane.route is some(route) { found.get_or_insert(route, Mix {}).add(plane.kind, 1) }
  }

  found
}

// Puts a spare plane on the route, trading for one if it has to. Returns false if it can't. A new
// plane gets the `id`.
pub fn assign(
  edit fleet: List<Plane>,
  atlas: Atlas,
  route: Route,
  kind: Kind,
  allowance: Int,
  id: Int,
  now: Minute,
) -> Bool {
  proved require fits(fleet, allowance) and every plane in fleet { is_up_to_date(plane, now) }
  claim result == can_add(old fleet, allowance, kind, now) and fits(fleet, allowance)
  claim if result {
    is_assigned(old fleet, fleet, atlas, route, kind, allowance, now)
      and stays_sound(old fleet, fleet, atlas, route, now)
  } else {
    fleet == old fleet
  }

  claim are_rearranged(old fleet, fleet, id, now) and have_same_swaps(old fleet, fleet)
  claim if have_ids_below(old fleet, id) { have_ids_below(fleet, id + 1) }
  claim every plane in fleet { is_up_to_date(plane, now) }

  if not spares.suffice(fleet, allowance, kind, now) { return false }
  if spares.of(fleet, allowance).count(kind) == 0 {
    trade_and_deliver(edit fleet, atlas, route, kind, allowance, id, now)
    return true
  }

  if spares.undelivered(fleet, allowance).count(kind) > 0 {
    deliver(edit fleet, atlas, route, kind, id, now)
  } else {
    recall(edit fleet, atlas, route, kind, now)
  }

  proof replan_in_place(old fleet, fleet, id, now)
  true
}

// What a trade brings is new, so it goes straight to the route.
fn trade_and_deliver(
  edit fleet: List<Plane>,
  atlas: Atlas,
  route: Route,
  kind: Kind,
  allowance: Int,
  id: Int,
  now: Minute,
) {
  proved require fits(fleet, allowance) and every plane in fleet { is_up_to_date(plane, now) }
  proved require spare(fleet, allowance, kind) == 0 and can_add(fleet, allowance, kind, now)
  claim is_assigned(old fleet, fleet, atlas, route, kind, allowance, now) and fits(fleet, allowance)
  claim stays_sound(old fleet, fleet, atlas, route, now)
    and are_rearranged(old fleet, fleet, id, now)
  claim if have_ids_below(old fleet, id) { have_ids_below(fleet, id + 1) }
  claim every plane in fleet { is_up_to_date(plane, now) }
  claim have_same_swaps(old fleet, fleet)

  prove tradable(fleet, allowance, kind.other(), now)
    == to_come(fleet, allowance, kind.other()) + parked(fleet, kind.other())
  spares.trade_for(edit fleet, kind)
  spec kept = fleet
  proof trade_harms_nothing(old fleet, kept, atlas, id, now)

  deliver(edit fleet, atlas, route, kind, id, now)
  proof replan_in_place(kept, fleet, id, now)
  proof rearrange_twice(old fleet, kept, fleet, id, id, now)
}

// Brings a new plane to the route.
pub fn deliver(
  edit fleet: List<Plane>,
  atlas: Atlas,
  route: Route,
  kind: Kind,
  id: Int,
  now: Minute,
) {
  claim is_put_to_work(old fleet, fleet, atlas, route, kind, now)
    and stays_sound(old fleet, fleet, atlas, route, now)
  claim fleet.size == old fleet.size + 1 and fleet[fleet.size - 1].id == id
  claim halves(fleet) == halves(old fleet) + kind.halves
  claim every each: Kind { unassigned(fleet, each) == unassigned(old fleet, each) }
  claim have_same_swaps(old fleet, fleet) and touches_only(old fleet, fleet, route)
  claim every other: Route {
    every each: Kind {
      added = if (other, each) == (route, kind) { 1 } else { 0 }
      planes_on(fleet, other, each) == planes_on(old fleet, other, each) + added
        and finished(fleet, other, each) == finished(old fleet, other, each)
    }
  }

  var delivered = Plane.new(id, kind, timetable.delivery_city(fleet, atlas, route, now), now)
  delivered.put_on(route)
  fleet.push(delivered)
  timetable.space_out(edit fleet, atlas, route, now)
  proof other_routes_stay_even(old fleet, fleet, atlas, route)
}

// Of the spare planes that have flown before, sends the one that can start soonest.
fn recall(edit fleet: List<Plane>, atlas: Atlas, route: Route, kind: Kind, now: Minute) {
  claim is_put_to_work(old fleet, fleet, atlas, route, kind, now)
    and stays_sound(old fleet, fleet, atlas, route, now)
  claim fleet.size == old fleet.size and halves(fleet) == halves(old fleet)
  claim unassigned(fleet, kind) == unassigned(old fleet, kind) - 1
  claim unassigned(fleet, kind.other()) == unassigned(old fleet, kind.other())
  claim have_same_swaps(old fleet, fleet)

  places = places_where(fleet, plane => plane.is_spare() and plane.kind == kind)
  chosen = places.min_by(k => timetable.readiness(fleet[k], atlas, route, now).soonest())
    else panic("there's a spare plane")
  fleet[chosen].put_on(route)
  timetable.space_out(edit fleet, atlas, route, now)
  proof other_routes_stay_even(old fleet, fleet, atlas, route)
}

// Takes off the route the plane of that kind that's free soonest, or returns false if it has none.
pub fn withdraw(
  edit fleet: List<Plane>,
  atlas: Atlas,
  route: Route,
  kind: Kind,
  now: Minute,
) -> Bool {
  claim fleet.size == old fleet.size and halves(fleet) == halves(old fleet)
  claim result == (planes_on(old fleet, route, kind) > 0)
  claim if result {
    has_lost(old fleet, fleet, route, kind, now)
      and rejoin(old fleet, fleet, atlas, route, now)
      and stays_sound(old fleet, fleet, atlas, route, now)
  } else {
    fleet == old fleet
  }

  claim are_replanned(old fleet, fleet, now) and have_same_swaps(old fleet, fleet)

  chosen = first_free(fleet, route, kind, now) else return false
  fleet[chosen].stand_down(now)
  prove has_lost(old fleet, fleet, route, kind, now)
  timetable.space_out(edit fleet, atlas, route, now)
  proof other_routes_stay_even(old fleet, fleet, atlas, route)
  true
}

// The place in the fleet of the route's plane of this kind that could leave it soonest.
pub fn first_free(fleet: [Plane], route: Route, kind: Kind, now: Minute) -> Int? {
  places_where(fleet, plane => plane.route == route and plane.kind == kind)
    .min_by(k => timetable.release(fleet[k], now).1)
}

fn places_where(fleet: [Plane], is_wanted: fn(Plane) -> Bool) -> List<Int> {
  List.filled_by(fleet.size, k => k).filter(k => is_wanted(fleet[k]))
}
