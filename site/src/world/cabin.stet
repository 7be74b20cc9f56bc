// Who is sitting in one of a route's planes.
import ../rules/basics { CityId, Route }
import ../rules/plane { Flight }
import ./airways { Airways }
import ./traffic { Service }

// `seats` has the destination of whoever is in each, or none if it's empty.
pub data Cabin { flight: Flight, seats: List<CityId?> }

// The service's earliest flight that hasn't landed, if it has one.
pub fn Cabin.of(airways: Airways, service: Service) -> Cabin? {
  flights = airways.market.fleet(service.airline).flat_map(plane => plane.flights)
  on_route =
    flights.filter(each => each.seats > 0 and Route.between(each.from, each.to) == service.route)
  flight = try on_route.min_by(each => each.departs)

  var seats: List<CityId?> = List.filled(flight.seats, none)
  for journey in airways.journal.journeys {
    if journey.airline != service.airline { continue }
    for hop in journey.hops {
      is_aboard = hop.from == flight.from and hop.to == flight.to and hop.departs == flight.departs
      if is_aboard and hop.seat < flight.sold { seats[hop.seat] = journey.wish.to }
    }
  }

  Cabin { flight, seats }
}

pub fn Cabin.destinations(self) -> Int { Set.of(@seats.filter_map(seat => seat)).size }
