// What happened in the last twenty-four hours. The map and the figures are all drawn from this.
import ../rules/basics { Airline, CityId, Minute, Route, day }
import ../rules/plane { Flight }
import ../rules/trips { Wish }

// One flight of a journey. Seats are numbered from 0, in the order that they were sold.
pub data Hop { from: CityId, to: CityId, departs: Minute, arrives: Minute, seat: Int }

// Someone who stayed home has no airline and no hops. `id` counts the travelers before them.
pub data Journey { id: Int, wish: Wish, airline: Airline?, hops: List<Hop> }

pub data Landing { airline: Airline, flight: Flight }

pub type Journal {
  pub readonly journeys: Deque<Journey> = Deque(),
  pub readonly landings: Deque<Landing> = Deque(),
}

pub fn Journal.new() -> Journal { Journal {} }

pub fn Journal.add_journey(edit self, take journey: Journey) { @journeys.push_back(journey) }

pub fn Journal.add_landing(edit self, landing: Landing) { @landings.push_back(landing) }

pub fn Journal.forget_yesterday(edit self, now: Minute) {
  while @journeys.first() is some(oldest) and oldest.wish.ready < now - day {
    _ = @journeys.pop_front()
  }

  while @landings.first() is some(oldest) and oldest.flight.arrives < now - day {
    _ = @landings.pop_front()
  }
}

pub fn Hop.route(self) -> Route {
  Route.between(@from, @to) else panic("no plane flies from a city to itself")
}

pub fn Journey.flies(self, route: Route) -> Bool { @hops.any(hop => hop.route() == route) }
