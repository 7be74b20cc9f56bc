// The whole of the air traffic, a minute at a time: planes land, flights go on sale, and travelers
// turn up and book them.
import random { Rng }
import ../rules/basics { Airline, CityId, Minute, Route, day }
import ../rules/continuity {
  are_rearranged, are_replanned, continue_and_rearrange, fleet_continues, have_ids_below,
  is_up_to_date, plane_continues, rearrange_twice, rearranging_continues, replan_in_place,
}
import ../rules/kinds { Kind, Mix }
import ../rules/market { Market }
import ../rules/plane { Plane }
import ./atlas { Atlas }
import ./demand { Demand }
import ./dispatch
import ./journal { Journal, Landing, are_numbered, is_tally_of }
import ./spares
import ./specs/assigning { has_lost, is_assigned, planes_on }
import ./specs/shuttle {
  book_and_fly, is_running_evenly, keep_their_times, keep_to_the_map, other_routes_stay_even,
  rejoin, settle_in_time,
}
import ./specs/swapping {
  are_in_pairs, finished, flies_without_orders, frees_at_most, has_ended, have_paid_out,
  have_same_swaps, is_due_on, is_swapped, none_is_due, planes_in_a_swap, touches_only,
}
import ./specs/trading { can_add, fits, halves, spare }
import ./swaps { Swap }
import ./timetable
import ./travelers

part proofs/airways

// `allowance` is how many jets each airline may have. No plane has yet had `next_id`, or any id
// after it.
pub type Airways {
  pub readonly atlas: Atlas,
  pub readonly demand: Demand,
  pub readonly market: Market = Market(),
  pub readonly journal: Journal = Journal(),
  pub readonly allowance: Int,
  pub readonly now: Minute = 0,
  next_id: Int = 0,
  rng: Rng,
}
  claim every airline: Airline { is_in_order(@market.fleet(airline), @allowance, @now) }
  claim every airline: Airline { have_ids_below(@market.fleet(airline), @next_id) }
  // Each flight goes to another city, and takes as long as the map says.
  claim every airline: Airline { keep_to_the_map(@market.fleet(airline), @atlas) }
  // Each route's planes have evenly spaced turns, which they're all flying within 36 hours.
  claim every airline: Airline { is_running_evenly(@market.fleet(airline), @atlas, @now) }
  claim every airline: Airline { settle_in_time(@market.fleet(airline), @now) }
  // Commuters are only ever swapped two at a time.
  claim every airline: Airline { are_in_pairs(@market.fleet(airline)) }
  // Nine travelers turn up each minute, and each is counted once. The journal has the last day's.
  claim @journal.history.size == 9 * @now and are_numbered(@journal.history)
  claim is_tally_of(@market.tally, @journal.history)
  claim @journal.journeys.size == 9 * min(@now, day)
  // No method, even one that's added later, makes a plane jump or breaks a promised flight.
  claim every method { airways_continue(old self, self) }

pub fn Airways.new(seed: Int, allowance: Int) -> Airways {
  require allowance >= 0

  map = Atlas.new(seed)
  Airways { demand: Demand.new(map), atlas: map, allowance, rng: random.stream(seed, 1) }
}

pub fn Airways.routes(self, airline: Airline) -> Map<Route, Mix> {
  claim every route: Route {
    every kind: Kind {
      (result.get(route) else Mix {}).count(kind) == planes_on(@market.fleet(airline), route, kind)
    }
  }

  dispatch.routes(@market.fleet(airline))
}

// The planes that have a route, or are finishing their flights before a swap.
pub fn Airways.planes_at_work(self, airline: Airline) -> Mix {
  fleet = @market.fleet(airline)
  Mix {
    jets: fleet.count(plane => not plane.is_spare() and plane.kind == :jet),
    commuters: fleet.count(plane => not plane.is_spare() and plane.kind == :commuter),
  }
}

pub fn Airways.spare_planes(self, airline: Airline) -> Mix {
  claim every kind: Kind {
    0 <= result.count(kind) == spare(@market.fleet(airline), @allowance, kind)
  }

  // With those at work, the jets and half the commuters come to the allowance.
  spec at_work = @planes_at_work(airline)
  claim 2 * (at_work.jets + result.jets) + at_work.commuters + result.commuters == 2 * @allowance

  spares.of(@market.fleet(airline), @allowance)
}

// When a plane of this kind could be added. It's none if the airline hasn't enough to spare.
pub fn Airways.can_add_from(self, airline: Airline, kind: Kind) -> Minute? {
  spec fleet = @market.fleet(airline)
  claim match result {
    some(time) => @now <= time
      and can_add(fleet, @allowance, kind, time)
      and every earlier in @now..time { not can_add(fleet, @allowance, kind, earlier) }
    none => every time: Int { not can_add(fleet, @allowance, kind, time) }
  }

  spares.ready_from(@market.fleet(airline), @allowance, kind, @now)
}

// Returns false if the airline has no spare plane of that kind, and can't trade for one.
pub fn Airways.add_plane(edit self, airline: Airline, route: Route, kind: Kind) -> ignorable Bool {
  claim has_added(old self, self, airline, route, kind, result)
  claim result or identical(self, old self)

  edit fleet = @market.fleet_to_change(airline)
  is_added = dispatch.assign(edit fleet, @atlas, route, kind, @allowance, @next_id, @now)
  if is_added { @next_id += 1 }
  proof replanning_continues(old self, self, airline)
  is_added
}

// Returns false if the airline has no plane of that kind on the route.
pub fn Airways.remove_plane(
  edit self,
  airline: Airline,
  route: Route,
  kind: Kind,
) -> ignorable Bool {
  claim has_removed(old self, self, airline, route, kind, result)
  claim result or identical(self, old self)

  is_removed = dispatch.withdraw(edit @market.fleet_to_change(airline), @atlas, route, kind, @now)
  proof replan_in_place((old self).market.fleet(airline), @market.fleet(airline), @next_id, @now)
  proof replanning_continues(old self, self, airline)
  is_removed
}

// Swaps a jet on the route for two commuters, or two commuters for a jet. `kind` is what goes.
// Returns false if the airline hasn't those planes there.
pub fn Airways.swap_planes(
  edit self,
  airline: Airline,
  route: Route,
  kind: Kind,
) -> ignorable Bool {
  claim has_swapped(old self, self, airline, route, kind, result)
  claim result or identical(self, old self)

  // If the planes have no flight to finish, the new ones come at once.
  claim if none_is_due((old self).market.fleet(airline)) { none_is_due(@market.fleet(airline)) }

  swap = Swap { route, kind }
  is_begun = @begin_swap(airline, swap)
  spec between = self
  if is_begun and swap.is_due(@market.fleet(airline)) { @finish_swap(airline, swap) }
  proof replan_twice(old self, between, self, airline)
  proof replanning_continues(old self, self, airline)
  is_begun
}

fn Airways.begin_swap(edit self, airline: Airline, swap: Swap) -> Bool {
  claim has_swapped(old self, self, airline, swap.route, swap.kind, result)
  claim result or identical(self, old self)
  claim frees_at_most(
    (old self).market.fleet(airline),
    @market.fleet(airline),
    swap,
    planes_in_a_swap(swap.kind),
  )

  is_begun = swaps.begin(edit @market.fleet_to_change(airline), @atlas, swap, @now)
  proof replan_in_place((old self).market.fleet(airline), @market.fleet(airline), @next_id, @now)
  proof replanning_continues(old self, self, airline)
  is_begun
}

fn Airways.finish_swap(edit self, airline: Airline, swap: Swap) {
  proved require finished(@market.fleet(airline), swap.route, swap.kind)
    >= planes_in_a_swap(swap.kind)
  spec was = (old self).market.fleet(airline)
  claim is_replanned_by(old self, self, airline)
  claim have_paid_out(was, @market.fleet(airline))
  claim touches_only(was, @market.fleet(airline), swap.route)
  claim has_ended(was, @market.fleet(airline), swap, planes_in_a_swap(swap.kind))

  swaps.finish(edit @market.fleet_to_change(airline), @atlas, swap, @next_id, @now)
  @next_id += 2
  proof replanning_continues(old self, self, airline)
}

fn Airways.finish_swaps(edit self, airline: Airline) {
  claim is_replanned_by(old self, self, airline) and none_is_due(@market.fleet(airline))
  claim have_paid_out((old self).market.fleet(airline), @market.fleet(airline))

  while swaps.next_due(@market.fleet(airline)) is some(swap) {
    invariant have_paid_out((old self).market.fleet(airline), @market.fleet(airline))
    invariant every route: Route {
      is_due_on((old self).market.fleet(airline), route)
        or not is_due_on(@market.fleet(airline), route)
    }

    spec between = self
    @finish_swap(airline, swap)
    proof replan_twice(old self, between, self, airline)
  }

  proof replanning_continues(old self, self, airline)
}

pub fn Airways.allow_another_plane(edit self) { @allowance += 1 }

pub fn Airways.festival(self) -> CityId? { @demand.festival }

pub fn Airways.hold_festival(edit self, city: CityId?) { @demand = Demand.new(@atlas, city) }

pub fn Airways.step(edit self) {
  claim @now == old @now + 1 and @allowance == old @allowance
  claim every airline: Airline {
    flies_without_orders((old self).market.fleet(airline), @market.fleet(airline), @atlas, @now)
  }

  @pass_a_minute()
  spec flown = self
  @finish_swaps(:player)
  proof continue_and_replan(old self, flown, self, :player)
  spec between = self
  @finish_swaps(:rival)
  proof continue_and_replan(old self, between, self, :rival)
}

fn Airways.pass_a_minute(edit self) {
  claim @now == old @now + 1 and @allowance == old @allowance

  // Time alone changes no plane's route, turn or flights. It only adds more, in the same turn.
  claim every airline: Airline {
    keep_their_times((old self).market.fleet(airline), @market.fleet(airline), @atlas, @now)
  }

  travelers.turn_up(edit @market, edit @journal, @demand, @atlas, @now, edit @rng)
  spec (before, booked) = (old @market, @market)
  proof other_routes_stay_even(before.player_fleet, booked.player_fleet, @atlas, none)
  proof other_routes_stay_even(before.rival_fleet, booked.rival_fleet, @atlas, none)
  prove have_same_swaps(before.player_fleet, booked.player_fleet)
  prove have_same_swaps(before.rival_fleet, booked.rival_fleet)

  @now += 1
  fly(edit @market.fleet_to_change(:player), :player, @atlas, @now, edit @journal)
  fly(edit @market.fleet_to_change(:rival), :rival, @atlas, @now, edit @journal)
  @journal.forget_yesterday(@now)
  proof book_and_fly(before.player_fleet, booked.player_fleet, @market.player_fleet, @atlas, @now)
  proof book_and_fly(before.rival_fleet, booked.rival_fleet, @market.rival_fleet, @atlas, @now)
}

// Brings one airline's planes up to a new minute.
fn fly(
  edit fleet: List<Plane>,
  airline: Airline,
  atlas: Atlas,
  now: Minute,
  edit journal: Journal,
) {
  proved require every plane in fleet { is_up_to_date(plane, now - 1) }
  proved require is_running_evenly(fleet, atlas, now - 1) and settle_in_time(fleet, now - 1)
  proved require keep_to_the_map(fleet, atlas)
  claim settle_in_time(fleet, now) and keep_to_the_map(fleet, atlas)
  claim halves(fleet) == halves(old fleet) and have_same_swaps(old fleet, fleet)
  claim journal.history == old journal.history
    and journal.journeys.size == old journal.journeys.size
  claim is_running_evenly(fleet, atlas, now) and keep_their_times(old fleet, fleet, atlas, now)
  claim fleet.size == old fleet.size and every k, plane in fleet {
    plane_continues((old fleet)[k], plane, now - 1, now) and is_up_to_date(plane, now)
  }

  for edit plane in fleet {
    if plane.land(now) is some(flight) { journal.add_landing(Landing { airline, flight }) }
    timetable.publish(edit plane, atlas, now)
  }

  proof other_routes_stay_even(old fleet, fleet, atlas, none)
}

// The fleet is within its allowance, and each of its planes has landed when it was due to.
spec fn is_in_order(fleet: [Plane], allowance: Int, now: Minute) -> Bool {
  fits(fleet, allowance) and every plane in fleet { is_up_to_date(plane, now) }
}

// A minute has passed at most, no journey has been rewritten, and each plane of either airline has
// continued from where it was, unless it was free to be traded.
pub spec fn airways_continue(before: Airways, after: Airways) -> Bool {
  identical(after.atlas, before.atlas)
    and before.next_id <= after.next_id
    and before.now <= after.now <= before.now + 1
    and after.journal.history[..before.journal.history.size] == before.journal.history
    and every airline: Airline {
      fleet_continues(
        before.market.fleet(airline),
        after.market.fleet(airline),
        before.next_id,
        before.now,
        after.now,
      )
    }
}

// These three say when an order is obeyed, and what it then does. That a refused one changes
// nothing is each order's own claim, `result or identical(self, old self)`.

// The order is obeyed just if the airline has a spare plane of that kind, or can trade for one.
pub spec fn has_added(
  before: Airways,
  after: Airways,
  airline: Airline,
  route: Route,
  kind: Kind,
  is_obeyed: Bool,
) -> Bool {
  (was, now) = (before.market.fleet(airline), after.market.fleet(airline))
  is_obeyed == can_add(was, before.allowance, kind, before.now)
    and (if is_obeyed {
      is_assigned(was, now, before.atlas, route, kind, before.allowance, before.now)
        and have_same_swaps(was, now)
    })
    and is_replanned_by(before, after, airline)
}

// The order is obeyed just if the airline has a plane of that kind on the route.
pub spec fn has_removed(
  before: Airways,
  after: Airways,
  airline: Airline,
  route: Route,
  kind: Kind,
  is_obeyed: Bool,
) -> Bool {
  (was, now) = (before.market.fleet(airline), after.market.fleet(airline))
  is_obeyed == (planes_on(was, route, kind) > 0)
    and (if is_obeyed {
      has_lost(was, now, route, kind, before.now)
        and are_replanned(was, now, before.now)
        and rejoin(was, now, before.atlas, route, before.now)
    })
    and is_replanned_by(before, after, airline)
}

// The order is obeyed just if the airline has a jet on the route to swap, or two commuters.
pub spec fn has_swapped(
  before: Airways,
  after: Airways,
  airline: Airline,
  route: Route,
  kind: Kind,
  is_obeyed: Bool,
) -> Bool {
  (was, now) = (before.market.fleet(airline), after.market.fleet(airline))
  is_obeyed == (planes_on(was, route, kind) >= planes_in_a_swap(kind))
    and (if is_obeyed { is_swapped(was, now, Swap { route, kind }) })
    and is_replanned_by(before, after, airline)
}

// Nothing has changed but the future of this airline's planes, and any that it has traded.
pub spec fn is_replanned_by(before: Airways, after: Airways, airline: Airline) -> Bool {
  are_rearranged(
    before.market.fleet(airline),
    after.market.fleet(airline),
    before.next_id,
    before.now,
  )
    and before.next_id <= after.next_id
    and (every other: Airline {
      other == airline or after.market.fleet(other) == before.market.fleet(other)
    })
    and identical(after.atlas, before.atlas)
    and (after.market.tally, after.journal) == (before.market.tally, before.journal)
    and (after.now, after.allowance) == (before.now, before.allowance)
}
