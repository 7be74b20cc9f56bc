// Serves the travelers who turn up, and writes down what each of them did.
import random { Rng }
import ../rules/basics { Airline, Minute, hour }
import ../rules/continuity { are_booked_up }
import ../rules/market { Booking, Market, has_sold }
import ../rules/plane { Plane }
import ../rules/trips { Leg, Wish, arrival, flight_of, is_offered }
import ./atlas { Atlas }
import ./demand { Demand, travelers_a_minute }
import ./journal { Hop, Journal, Journey, are_numbered, is_tally_of }
import ./specs/shuttle { settle_in_time }

// One minute's travelers.
pub fn turn_up(
  edit market: Market,
  edit journal: Journal,
  demand: Demand,
  atlas: Atlas,
  now: Minute,
  edit rng: Rng,
) {
  proved require is_tally_of(market.tally, journal.history)
  proved require journal.history.size == 9 * now and are_numbered(journal.history)

  // Nine are served, and those are the only ones that the journal and the tally gain.
  claim serve.calls.size == 9
  claim journal.history.size == 9 * (now + 1) and journal.history[..9 * now] == old journal.history
  claim journal.journeys.size == old journal.journeys.size + 9
  claim is_tally_of(market.tally, journal.history) and are_numbered(journal.history)
  claim is_only_booked(old market, market, now)

  for served in 0..travelers_a_minute {
    invariant is_only_booked(old market, market, now)
    invariant journal.history.size == 9 * now + served
      and journal.history[..9 * now] == old journal.history

    serve(edit market, edit journal, demand.next_wish(atlas, now, edit rng))
  }
}

fn serve(edit market: Market, edit journal: Journal, wish: Wish) {
  proved require is_tally_of(market.tally, journal.history)

  // The journal gains one journey, which is theirs, and the tally still agrees with it.
  claim journal.history.size == old journal.history.size + 1
  claim journal.history == old journal.history + [journal.latest()]
  claim journal.journeys.size == old journal.journeys.size + 1
  claim (journal.latest().id, journal.latest().wish) == (old journal.history.size, wish)
  claim is_tally_of(market.tally, journal.history)

  // What it says is what they booked, and they couldn't have done better.
  claim every airline: Airline {
    is_booked_on((old market).fleet(airline), market.fleet(airline), airline, journal.latest())
      and is_no_worse_than((old market).fleet(airline), airline, journal.latest())
  }

  claim if wish.deadline <= wish.ready + 12 * hour {
    is_only_booked(old market, market, wish.ready)
  }

  id = market.tally.travelers
  booking = market.serve(wish, if id % 2 == 0 { :player } else { :rival })
  hops = if booking is some(made) { hops_of(market, made) } else { [] }
  journal.add_journey(Journey { id, wish, airline: booking?.airline, hops })
}

fn hops_of(market: Market, booking: Booking) -> List<Hop> {
  booking.trip.legs.map(leg => {
    plane = market.fleet(booking.airline)[leg.plane]
    flight = plane.flights[leg.flight]
    Hop {
      plane: plane.id,
      from: flight.from,
      to: flight.to,
      departs: flight.departs,
      arrives: flight.arrives,
      seat: flight.sold - 1,
    }
  })
}

// The fleets have only sold seats, and none so far ahead that it would keep a route from settling.
pub spec fn is_only_booked(before: Market, after: Market, now: Minute) -> Bool {
  every airline: Airline {
    are_booked_up(before.fleet(airline), after.fleet(airline))
      and (not settle_in_time(before.fleet(airline), now)
        or settle_in_time(after.fleet(airline), now))
  }
}

// If the journey is with this airline, it was on offer, and its seats are the only ones that were
// sold. If not, the airline sold none.
pub spec fn is_booked_on(
  before: [Plane],
  after: [Plane],
  airline: Airline,
  journey: Journey,
) -> Bool {
  if journey.airline != airline {
    return after == before and (journey.airline is not none or journey.hops.is_empty())
  }

  any legs: [Leg] {
    is_offered(before, journey.wish, legs)
      and has_sold(before, after, legs)
      and are_hops_of(before, legs, journey.hops)
  }
}

// Each hop is its leg's flight, in the first seat that was free.
spec fn are_hops_of(planes: [Plane], legs: [Leg], hops: [Hop]) -> Bool {
  hops.size == legs.size and every k, hop in hops {
    flight = flight_of(planes, legs[k])
    hop.plane == planes[legs[k].plane].id
      and (hop.from, hop.to, hop.departs, hop.arrives, hop.seat)
        == (flight.from, flight.to, flight.departs, flight.arrives, flight.sold)
  }
}

// No trip of this airline's arrives sooner. One that arrives as soon either isn't that airline's
// turn, which is the player's for an even number, or has no fewer changes.
pub spec fn is_no_worse_than(planes: [Plane], airline: Airline, journey: Journey) -> Bool {
  has_turn = (airline == :player) == (journey.id % 2 == 0)
  every legs: [Leg] {
    if is_offered(planes, journey.wish, legs) {
      journey.hops.last() is some(last)
        and (last.arrives < arrival(planes, legs)
          or last.arrives == arrival(planes, legs)
            and if journey.airline == airline {
              journey.hops.size <= legs.size
            } else {
              not has_turn
            })
    }
  }
}
