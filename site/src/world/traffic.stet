// The last day's journeys, added up by route and by city.
import ../rules/basics { Airline, CityId, Route, city_count }
import ../rules/market { Tally }
import ./airways { Airways }
import ./journal { Journey }

// One airline's flying between two cities.
pub data Service { airline: Airline, route: Route }

// `connecting` counts the travelers for whom the route is only part of the way. `sold` and `seats`
// are those of the flights that have landed.
pub data Usage {
  planes: Int = 0,
  travelers: Int = 0,
  connecting: Int = 0,
  sold: Int = 0,
  seats: Int = 0,
}

// `services` has those that are open, and those that still have sold flights to finish. `origins`
// says what each city's own people did, and `handshakes` how many others changed planes there.
pub data Traffic {
  services: Map<Service, Usage>,
  origins: List<Tally>,
  handshakes: List<Int>,
  everyone: Tally,
}

pub fn Traffic.of(airways: Airways) -> Traffic {
  var traffic = Traffic {
    services: services_of(airways),
    origins: List.filled(city_count, Tally()),
    handshakes: List.filled(city_count, 0),
    everyone: Tally(),
  }

  for journey in airways.journal.journeys { traffic.count(journey) }
  for landing in airways.journal.landings {
    route = Route.between(landing.flight.from, landing.flight.to) else continue
    if edit traffic.services.get(Service { airline: landing.airline, route }) is some(usage) {
      usage.sold += landing.flight.sold
      usage.seats += landing.flight.seats
    }
  }

  traffic
}

fn services_of(airways: Airways) -> Map<Service, Usage> {
  var services = Map<Service, Usage>()
  for airline in Airline.all {
    for route, planes in airways.routes(airline) {
      services[Service { airline, route }] = Usage { planes }
    }

    for plane in airways.market.fleet(airline) {
      for flight in plane.flights {
        route = Route.between(flight.from, flight.to) else continue
        if flight.sold > 0 {
          _ = services.get_or_insert(Service { airline, route }, Usage {})
        }
      }
    }
  }

  services
}

fn Traffic.count(edit self, journey: Journey) {
  @everyone.count(journey.airline)
  @origins[journey.wish.from].count(journey.airline)
  airline = journey.airline else return
  for k, hop in journey.hops {
    if k > 0 { @handshakes[hop.from] += 1 }
    if edit @services.get(Service { airline, route: hop.route() }) is some(usage) {
      usage.travelers += 1
      if journey.hops.size > 1 { usage.connecting += 1 }
    }
  }
}

// It's none until a flight has landed.
pub fn Usage.percent_full(self) -> Int? {
  if @seats == 0 { none } else { 100 * @sold / @seats }
}
