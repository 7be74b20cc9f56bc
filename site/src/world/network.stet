// A network is an airline's routes, with the planes that fly each. The planners and the page ask
// what an order would bring by comparing the network that it makes with today's.
import ../rules/basics { Airline, Route }
import ../rules/kinds { Kind, Mix }
import ./airways { Airways }
import ./swaps

// The planes that each route will have once the swaps that are under way are over.
pub fn after_swaps(airways: Airways, airline: Airline) -> Map<Route, Mix> {
  var routes = airways.routes(airline)
  for route, awaited in swaps.under_way(airways.market.fleet(airline)) {
    for kind in Kind.all {
      routes.get_or_insert(route, Mix {}).add(kind, awaited.planes.count(kind))
    }
  }

  routes
}

// The same routes, with more or fewer planes on one of them.
pub fn changed(
  take routes: Map<Route, Mix>,
  route: Route,
  kind: Kind,
  planes: Int,
) -> Map<Route, Mix> {
  routes.get_or_insert(route, Mix {}).add(kind, planes)
  routes.retain((_, mix) => mix.total() > 0)
  routes
}

// The same routes, with planes of this kind on one of them swapped for the other kind.
pub fn swapped(take routes: Map<Route, Mix>, route: Route, kind: Kind) -> Map<Route, Mix> {
  with_both = changed(routes, route, kind.other(), kind.other().per_trade())
  changed(with_both, route, kind, -kind.per_trade())
}
