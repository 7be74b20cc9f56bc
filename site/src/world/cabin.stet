// Who is sitting in one of a route's planes.
import ../rules/basics { CityId, Route }
import ../rules/plane { Flight }
import ./airways { Airways }
import ./traffic { Service }

// `seats` has the destination of whoever is in each, or none if it's empty.
pub data Cabin { flight: Flight, seats: List<CityId?> }

// The service's earliest flight that hasn't landed, if it has one.
pub fn Cabin.of(airways: Airways, service: Service) -> Cabin? {
  var on_route = List<(Int, Flight)>()
  for plane in airways.market.fleet(service.airline) {
    for each in plane.flights {
      if each.seats > 0 and Route.between(each.from, each.to) == service.route {
        on_route.push((plane.id, each))
      }
    }
  }

  (plane, flight) = try on_route.min_by(each => each.1.departs)

  var seats: List<CityId?> = List.filled(flight.seats, none)
  for journey in airways.journal.journeys {
    if journey.airline != service.airline { continue }
    for hop in journey.hops {
      if hop.plane == plane and hop.departs == flight.departs { seats[hop.seat] = journey.wish.to }
    }
  }

  Cabin { flight, seats }
}

pub fn Cabin.destinations(self) -> Int { Set.of(@seats.filter_map(seat => seat)).size }
