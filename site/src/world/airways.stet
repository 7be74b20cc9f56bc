// The whole of the air traffic, a minute at a time: planes land, flights go on sale, and travelers
// turn up and book them.
import random { Rng }
import ../rules/basics { Airline, CityId, Minute, Route }
import ../rules/market { Booking, Market }
import ./atlas { Atlas }
import ./demand { Demand, travelers_a_minute }
import ./dispatch
import ./journal { Hop, Journal, Journey, Landing }

// `allowance` is how many planes each airline may have.
pub type Airways {
  pub readonly atlas: Atlas,
  pub readonly demand: Demand,
  pub readonly market: Market = Market(),
  pub readonly journal: Journal = Journal(),
  pub readonly allowance: Int,
  pub readonly now: Minute,
  rng: Rng,
}

pub fn Airways.new(seed: Int, allowance: Int, now: Minute) -> Airways {
  map = Atlas.new(seed)
  Airways { demand: Demand.new(map), atlas: map, allowance, now, rng: random.stream(seed, 1) }
}

pub fn Airways.routes(self, airline: Airline) -> Map<Route, Int> {
  dispatch.routes(@market.fleet(airline))
}

pub fn Airways.spare_planes(self, airline: Airline) -> Int {
  dispatch.spare_planes(@market.fleet(airline), @allowance)
}

// Returns false if the airline has no spare plane.
pub fn Airways.add_plane(edit self, airline: Airline, route: Route) -> ignorable Bool {
  dispatch.assign(edit @market.fleet(airline), @atlas, route, @allowance, @now)
}

// Returns false if the airline doesn't fly the route.
pub fn Airways.remove_plane(edit self, airline: Airline, route: Route) -> ignorable Bool {
  dispatch.withdraw(edit @market.fleet(airline), @atlas, route, @now)
}

pub fn Airways.allow_another_plane(edit self) { @allowance += 1 }

pub fn Airways.hold_festival(edit self, city: CityId?) { @demand = Demand.new(@atlas, city) }

pub fn Airways.step(edit self) {
  for _ in 0..travelers_a_minute { @serve_traveler() }

  @now += 1
  for airline in Airline.all {
    for edit plane in @market.fleet(airline) {
      if plane.land(@now) is some(flight) { @journal.add_landing(Landing { airline, flight }) }
      dispatch.publish(edit plane, @atlas, @now)
    }
  }

  @journal.forget_yesterday(@now)
}

fn Airways.serve_traveler(edit self) {
  id = @market.tally.travelers
  wish = @demand.next_wish(@atlas, @now, edit @rng)
  booking = @market.serve(wish, if id % 2 == 0 { :player } else { :rival })
  hops = if booking is some(made) { hops_of(@market, made) } else { [] }
  @journal.add_journey(Journey { id, wish, airline: booking?.airline, hops })
}

fn hops_of(market: Market, booking: Booking) -> List<Hop> {
  booking.trip.legs.map(leg => {
    flight = market.fleet(booking.airline)[leg.plane].flights[leg.flight]
    Hop {
      from: flight.from,
      to: flight.to,
      departs: flight.departs,
      arrives: flight.arrives,
      seat: flight.sold - 1,
    }
  })
}
