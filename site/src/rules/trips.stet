// Which trips an airline offers a traveler. These definitions are what the search and the booking
// are proved against.
import ./basics { CityId, Minute }
import ./plane { Flight, Plane }

// A traveler changes planes twice at most, and needs this many minutes for each change.
pub const max_legs = 3
pub const connection = 20

// Someone who can leave at `ready`, and would rather stay home than arrive after `deadline`.
pub data Wish { from: CityId, to: CityId, ready: Minute, deadline: Minute } where from != to

// One flight of a trip, by its plane's place in the fleet and its own place in that plane's list.
pub data Leg { plane: Int, flight: Int }

pub data Trip { legs: List<Leg>, arrives: Minute }

pub spec fn flight_of(planes: [Plane], leg: Leg) -> Flight { planes[leg.plane].flights[leg.flight] }

pub spec fn has_room(planes: [Plane], leg: Leg) -> Bool {
  0 <= leg.plane < planes.size
    and 0 <= leg.flight < planes[leg.plane].flights.size
    and flight_of(planes, leg).sold < flight_of(planes, leg).seats
}

// Each leg has room, and leaves from where the traveler is, once they've had time to get to it.
pub spec fn can_follow(planes: [Plane], wish: Wish, legs: [Leg]) -> Bool {
  (every leg in legs { has_room(planes, leg) }) and every k in 0..legs.size {
    flight_of(planes, legs[k]).from == city_after(planes, wish, legs, k)
      and flight_of(planes, legs[k]).departs >= ready_after(planes, wish, legs, k)
  }
}

pub spec fn city_after(planes: [Plane], wish: Wish, legs: [Leg], flown: Int) -> CityId {
  if flown == 0 { wish.from } else { flight_of(planes, legs[flown - 1]).to }
}

pub spec fn ready_after(planes: [Plane], wish: Wish, legs: [Leg], flown: Int) -> Int {
  if flown == 0 { wish.ready } else { flight_of(planes, legs[flown - 1]).arrives + connection }
}

pub spec fn arrival(planes: [Plane], legs: [Leg]) -> Minute {
  flight_of(planes, legs[legs.size - 1]).arrives
}

pub spec fn is_offered(planes: [Plane], wish: Wish, legs: [Leg]) -> Bool {
  1 <= legs.size <= max_legs
    and can_follow(planes, wish, legs)
    and city_after(planes, wish, legs, legs.size) == wish.to
    and arrival(planes, legs) <= wish.deadline
}
