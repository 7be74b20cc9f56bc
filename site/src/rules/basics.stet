// The words that every other rule is written in.
import json { Json }

pub const city_count = 40
pub type CityId = Int where 0 <= it < city_count

// Times are counted in whole minutes from the first midnight.
pub type Minute = Int
pub const hour = 60
pub const day = 24 * hour

// A route is flown both ways, so its ends are kept in order and each pair of cities has just one.
pub data Route { low: CityId, high: CityId } where low < high
Route is Json

pub fn Route.between(a: CityId, b: CityId) -> Route? {
  claim (result is none) == (a == b)
  claim if result is some(route) { route.touches(a) and route.touches(b) }

  if a == b { return none }
  Route { low: min(a, b), high: max(a, b) }
}

pub fn Route.touches(self, city: CityId) -> Bool {
  claim result == [@low, @high].has(city)

  city == @low or city == @high
}

pub fn Route.other_end(self, city: CityId) -> CityId {
  claim @touches(result) and result != city

  if city == @low { @high } else { @low }
}

pub type Airline = player | rival

pub fn Airline.other(self) -> Airline {
  if self == :player { :rival } else { :player }
}
