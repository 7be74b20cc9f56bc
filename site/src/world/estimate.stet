// The planners' estimate of how many travelers a day a network would carry. It's rough, but quick
// enough to try hundreds of networks in a turn. The page shows forecast.stet's closer figures.
import ../rules/basics { Airline, Route, city_count }
import ../rules/kinds { Kind, Mix }
import ./airways { Airways }
import ./atlas { Atlas }
import ./flows { Flow, room_on_fullest_leg, room_on_links, rooms_for, wanted_on_links }
import ./market_view { MarketView }
import ./network { changed }
import ./paths { Link, links_of }

// The networks that are tried are much like today's, so most of their trips take just as long.
// `known` is a cache of what the market says of each pair's trip today, and changes no answer.
pub type Estimator { atlas: read Atlas, market: MarketView, known: List<Takers?> }

data Takers { minutes: F64, travelers: F64 }

// This takes today's demand to last, even if there's a festival.
pub fn Estimator.new(airways: Airways, airline: Airline, rivalry: F64 = 0.0) -> Estimator {
  market = MarketView.new(airways.demand, airways, airline, rivalry: rivalry)
  today = links_of(airways.atlas, network.after_swaps(airways, airline))
  var known: List<Takers?> = List.filled(city_count * city_count, none)
  for flow in flows.across(today, (pair, minutes) => market.takers(pair, minutes)) {
    known[flow.pair] = Takers { minutes: flow.path.minutes, travelers: flow.travelers }
  }

  Estimator { atlas: airways.atlas, market, known }
}

pub fn Estimator.travelers(self, routes: Map<Route, Mix>) -> F64 {
  links = links_of(@atlas, routes)
  trips = @flows_across(links)
  carried(trips, room_on_links(links, trips))
}

// The same with one more plane on the route, for each kind in turn. They'd keep the same timetable,
// so the trips are only worked out once.
pub fn Estimator.with_each_kind(self, routes: Map<Route, Mix>, route: Route) -> List<F64> {
  networks = Kind.all.map(kind => links_of(@atlas, changed(copy routes, route, kind, 1)))
  trips = @flows_across(networks[0])
  wanted = wanted_on_links(networks[0], trips)
  networks.map(links => carried(trips, rooms_for(links, wanted)))
}

fn Estimator.flows_across(self, links: [Link]) -> List<Flow> {
  flows.across(links, (pair, minutes) => {
    if @known[pair] is some(today) and today.minutes == minutes { return today.travelers }
    @market.takers(pair, minutes)
  })
}

// A trip carries as many as its fullest leg has room for, and the rest are lost.
fn carried(trips: [Flow], rooms: [F64]) -> F64 {
  var total = 0.0
  for flow in trips {
    total += flow.travelers * room_on_fullest_leg(flow.path, rooms)
  }

  total
}
