// Helpers for the tests that play a game, or run the airways, without the page.
import ../rules/basics { CityId, Minute, Route }
import ../rules/kinds { Kind }
import ../rules/plane { Plane }
import ../world/airways { Airways }
import ../world/atlas { Atlas }
import ../world/forecast { Forecast }
import ../world/game { Game }

pub fn route(a: CityId, b: CityId) -> Route { Route.between(a, b) else panic("they're one city") }

pub fn city_named(atlas: Atlas, name: Str) -> CityId {
  atlas.cities.find_where(city => city.name == name) else panic("there's no {name}")
}

// A plane with a single flight.
pub fn one_flight(
  from: CityId,
  to: CityId,
  departs: Minute,
  arrives: Minute,
  sold: Int = 0,
) -> Plane {
  var plane = Plane.new(0, :jet, from, departs)
  plane.schedule(to, departs, arrives - departs, true)
  for _ in 0..sold { plane.sell_seat(0) }
  plane
}

// ## Airways, which have no planner, deliveries or festivals of their own

// The player flies from city 0 to cities 1 to 5, and the rival from 1 to 2.
pub fn small_hub() -> Airways {
  var airways = Airways.new(1, 6)
  for spoke in 1..=5 { airways.add_plane(:player, route(0, spoke), :jet) }
  airways.add_plane(:rival, route(1, 2), :jet)
  airways
}

pub fn run_for(edit airways: Airways, minutes: Int) {
  for _ in 0..minutes { airways.step() }
}

pub fn run_until(edit airways: Airways, time: Minute) { run_for(edit airways, time - airways.now) }

// The player's forecast for more or fewer planes on a route.
pub fn forecast_for(airways: Airways, route: Route, kind: Kind, planes: Int = 1) -> Int {
  Forecast.new(airways, :player).gain(route, kind, planes: planes)
}

// ## Whole games

pub fn play_until(edit game: Game, time: Minute) {
  while game.airways.now < time { game.step() }
}

// The route from the player's home on the first map.
pub fn vesper_to(game: Game, name: Str) -> Route { route(0, city_named(game.airways.atlas, name)) }

// These two give orders for the route from there to a city, and expect them to be obeyed.
pub fn add(edit game: Game, name: Str, kind: Kind, planes: Int = 1) {
  for _ in 0..planes { expect game.give(:add_plane(vesper_to(game, name), kind)) }
}

pub fn take_off(edit game: Game, name: Str, kind: Kind) {
  expect game.give(:remove_plane(vesper_to(game, name), kind))
}

pub fn take_every_jet_off(edit game: Game) {
  for flown, planes in game.airways.routes(:player) {
    for _ in 0..planes.jets { expect game.give(:remove_plane(flown, :jet)) }
  }
}
