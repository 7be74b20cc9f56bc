// The last day's journeys, added up by route and by city.
import ../rules/basics { Airline, Route, city_count }
import ../rules/kinds { Kind, Mix }
import ../rules/market { Tally }
import ./airways { Airways }
import ./journal { Journey, is_tally_of }
import ./specs/assigning { planes_on }
import ./swaps { Awaited }

// One airline's flying between two cities.
pub data Service { airline: Airline, route: Route }

// `connecting` counts the travelers for whom the route is only part of the way. `sold` and `seats`
// are those of the flights that have landed. `awaited` is none unless a swap is under way.
pub data Usage {
  planes: Mix = Mix {},
  awaited: Awaited? = none,
  travelers: Int = 0,
  connecting: Int = 0,
  sold: Int = 0,
  seats: Int = 0,
}

// `services` has those that are open, or have sold flights or a swap to finish. `origins` says what
// each city's own people did, and `handshakes` how many others changed planes there.
pub data Traffic {
  services: Map<Service, Usage>,
  origins: List<Tally>,
  handshakes: List<Int>,
  everyone: Tally,
}

pub fn Traffic.of(airways: Airways) -> Traffic {
  claim counts(result, airways.journal.journeys.items())

  // Each route that's flown is listed, and any that's listed has the planes that it says.
  claim has_the_planes(result.services, airways)

  var traffic = Traffic {
    services: services_of(airways),
    origins: List.filled(city_count, Tally()),
    handshakes: List.filled(city_count, 0),
    everyone: Tally(),
  }

  for at, journey in airways.journal.journeys {
    invariant counts(traffic, airways.journal.journeys.items()[..at])

    traffic.count(journey)
  }

  for landing in airways.journal.landings {
    invariant has_the_planes(traffic.services, airways)

    route = Route.between(landing.flight.from, landing.flight.to) else continue
    if edit traffic.services.get(Service { airline: landing.airline, route }) is some(usage) {
      usage.sold += landing.flight.sold
      usage.seats += landing.flight.seats
    }
  }

  traffic
}

fn services_of(airways: Airways) -> Map<Service, Usage> {
  claim has_the_planes(result, airways)

  var services = Map<Service, Usage>()
  list_services(edit services, airways, :player)
  list_services(edit services, airways, :rival)
  services
}

fn list_services(edit services: Map<Service, Usage>, airways: Airways, airline: Airline) {
  proved require every service, _ in services { service.airline != airline }
  claim has_listed(old services, services, airways, airline)

  flown = airways.routes(airline)
  for route, planes in flown {
    invariant every service: Service {
      is_done =
        service.airline == airline and flown.has(service.route) and not _rest.has(service.route)
      if is_done {
        has_planes(services, airways, service)
      } else {
        services.get(service) == (old services).get(service)
      }
    }

    services[Service { airline, route }] = Usage { planes }
  }

  for plane in airways.market.fleet(airline) {
    invariant has_listed(old services, services, airways, airline)

    for flight in plane.flights {
      route = Route.between(flight.from, flight.to) else continue
      if flight.sold > 0 {
        _ = services.get_or_insert(Service { airline, route }, Usage {})
      }
    }
  }

  for route, awaited in swaps.under_way(airways.market.fleet(airline)) {
    invariant has_listed(old services, services, airways, airline)

    services.get_or_insert(Service { airline, route }, Usage {}).awaited = awaited
  }
}

fn Traffic.count(edit self, journey: Journey) {
  claim every earlier: [Journey] {
    if counts(old self, earlier) { counts(self, earlier + [journey]) }
  }

  claim every service: Service {
    @services.get(service)?.planes == (old @services).get(service)?.planes
  }

  @everyone.count(journey.airline)
  @origins[journey.wish.from].count(journey.airline)
  airline = journey.airline else return
  for k, hop in journey.hops {
    if k > 0 { @handshakes[hop.from] += 1 }
    if edit @services.get(Service { airline, route: hop.route() }) is some(usage) {
      usage.travelers += 1
      if journey.hops.size > 1 { usage.connecting += 1 }
    }
  }
}

pub fn Usage.is_closing(self) -> Bool { @planes.total() == 0 and @awaited is none }

// It's none until a flight has landed.
pub fn Usage.percent_full(self) -> Int? {
  if @seats == 0 { none } else { 100 * @sold / @seats }
}

// Each of these journeys is counted once among everyone, and once for the city where it starts.
spec fn counts(traffic: Traffic, journeys: [Journey]) -> Bool {
  is_tally_of(traffic.everyone, journeys)
    and traffic.origins.size == city_count
    and every city, tally in traffic.origins {
      is_tally_of(tally, journeys.filter(journey => journey.wish.from == city))
    }
}

spec fn has_the_planes(services: Map<Service, Usage>, airways: Airways) -> Bool {
  every service: Service { has_planes(services, airways, service) }
}

spec fn has_planes(services: Map<Service, Usage>, airways: Airways, service: Service) -> Bool {
  every kind: Kind {
    (services.get(service)?.planes else Mix {}).count(kind)
      == planes_on(airways.market.fleet(service.airline), service.route, kind)
  }
}

spec fn has_listed(
  before: Map<Service, Usage>,
  after: Map<Service, Usage>,
  airways: Airways,
  airline: Airline,
) -> Bool {
  every service: Service {
    if service.airline == airline {
      has_planes(after, airways, service)
    } else {
      after.get(service) == before.get(service)
    }
  }
}
