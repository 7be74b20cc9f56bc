// Decides where an airline's next plane should go. It runs the rival, and the player's autopilot.
// It takes whichever move the forecast likes best, be that a spoke or a direct flight.
import ../rules/basics { Airline, CityId, Route, city_count }
import ../rules/kinds { Mix }
import ./airways { Airways }
import ./forecast { Forecast, changed }

// Moving a plane wastes hours, so it has to promise this many more travelers a day.
const worth_moving = 70.0

// `from` is the route that gives up a plane, and is none if a spare one is used.
pub data Move { from: Route?, to: Route }

pub fn best_move(airways: Airways, airline: Airline) -> Move? {
  outlook = Forecast.new(airways, airline)
  routes = airways.routes(airline)
  if airways.spare_planes(airline).jets > 0 {
    return Move { from: none, to: try best_addition(airways, outlook, routes) }
  }

  weakest = try best_of(
    routes.keys(),
    route => outlook.travelers(airways, changed(routes, route, :jet, -1)),
  )
  without = changed(routes, weakest, :jet, -1)
  to = try best_addition(airways, outlook, without)
  promise =
    outlook.travelers(airways, changed(without, to, :jet, 1)) - outlook.travelers(airways, routes)
  if promise < worth_moving { return none }
  Move { from: weakest, to }
}

// The best place for a plane that has to fly from `hub`.
pub fn best_spoke(airways: Airways, airline: Airline, hub: CityId) -> Route? {
  outlook = Forecast.new(airways, airline)
  routes = airways.routes(airline)
  spokes = List.filled_by(city_count, city => Route.between(hub, city)).filter_map(spoke => spoke)
  best_of(spokes, route => outlook.travelers(airways, changed(routes, route, :jet, 1)))
}

fn best_addition(airways: Airways, outlook: Forecast, routes: Map<Route, Mix>) -> Route? {
  best_of(candidates(routes), route => outlook.travelers(airways, changed(routes, route, :jet, 1)))
}

fn best_of(routes: [Route], score: fn(Route) -> F64) -> Route? {
  routes
    .map(route => (route, score(route).to_int_clamped()))
    .max_by(each => each.1)
    .map(each => each.0)
}

// Trying all 780 pairs would stall the page. This keeps the routes that are flown already, any from
// the three busiest airports, and any between the eight largest cities.
fn candidates(routes: Map<Route, Mix>) -> List<Route> {
  var busiest: List<CityId> = List.filled_by(city_count, city => city)
  busiest.sort_by(city => -routes.count((route, _) => route.touches(city)))

  var found = List<Route>()
  for high in 0..city_count {
    for low in 0..high {
      route = Route { low, high }
      if high < 8 or routes.has(route) or busiest[..3].any(hub => route.touches(hub)) {
        found.push(route)
      }
    }
  }

  found
}
