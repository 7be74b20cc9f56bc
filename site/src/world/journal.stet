// What happened in the last twenty-four hours. The map and the figures are all drawn from this.
import ../rules/basics { Airline, CityId, Minute, Route, day }
import ../rules/market { Tally }
import ../rules/plane { Flight }
import ../rules/trips { Wish }

// One flight of a journey. It has its plane's id, since two planes may leave together.
// Seats are numbered from 0, in the order that they were sold.
pub data Hop { plane: Int, from: CityId, to: CityId, departs: Minute, arrives: Minute, seat: Int }

// Someone who stayed home has no airline and no hops. `id` counts the travelers before them.
pub data Journey { id: Int, wish: Wish, airline: Airline?, hops: List<Hop> }

pub data Landing { airline: Airline, flight: Flight }

// `history` has every journey that there has been. Only the proofs keep it.
pub type Journal {
  pub readonly journeys: Deque<Journey> = Deque(),
  pub readonly landings: Deque<Landing> = Deque(),
  pub readonly history: ProofOnly<List<Journey>> = proof_only([]),
}
  claim @journeys.size <= @history.size
    and @journeys.items() == @history[@history.size - @journeys.size..]

pub fn Journal.new() -> Journal { Journal {} }

pub fn Journal.add_journey(edit self, take journey: Journey) {
  @history = proof_only(@history + [journey])
  @journeys.push_back(journey)
}

pub fn Journal.add_landing(edit self, landing: Landing) { @landings.push_back(landing) }

pub fn Journal.forget_yesterday(edit self, now: Minute) {
  proved require @history.size == 9 * now and are_numbered(@history)
  proved require @journeys.size >= 9 * min(now, day)
  claim @history == old @history and @journeys.size == 9 * min(now, day)

  while @journeys.first() is some(oldest) and oldest.wish.ready < now - day {
    _ = @journeys.pop_front()
  }

  while @landings.first() is some(oldest) and oldest.flight.arrives < now - day {
    _ = @landings.pop_front()
  }
}

pub fn Hop.route(self) -> Route {
  Route.between(@from, @to) else panic("no plane flies from a city to itself")
}

pub fn Journey.flies(self, route: Route) -> Bool { @hops.any(hop => hop.route() == route) }

pub spec fn Journal.latest(self) -> Journey { @history[@history.size - 1] }

// Nine travelers have turned up in each minute, and are numbered in that order.
pub spec fn are_numbered(history: [Journey]) -> Bool {
  every k, journey in history { journey.id == k and journey.wish.ready == k / 9 }
}

// Each of these journeys is counted once, under what its traveler did.
pub spec fn is_tally_of(tally: Tally, journeys: [Journey]) -> Bool {
  tally.travelers == journeys.size
    and tally.with_player == journeys.count(journey => journey.airline == :player)
    and tally.with_rival == journeys.count(journey => journey.airline == :rival)
    and tally.stayed_home == journeys.count(journey => journey.airline is none)
}
