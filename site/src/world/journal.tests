// Checks the journal, and the figures that are drawn from it, against a record of what the planes
// did.
import random
import ../helpers/games { route }
import ../rules/basics { hour }
import ../rules/kinds { Kind, Mix }
import ./airways { Airways }
import ./traffic { Service, Traffic, Usage }

// A plane's flight, by its airline, its id and the minute that it leaves.
type Departure = (Airline, Int, Minute)

// `tickets` has the hops that have been booked and not yet flown. Nothing else is ever forgotten.
type Record {
  journeys: List<Journey> = [],
  tickets: Map<Departure, List<Hop>> = Map(),
  landings: List<Landing> = [],
}

fn Record.watch_a_minute(edit self, edit airways: Airways) {
  for airline in Airline.all {
    for plane in airways.market.fleet(airline) {
      flight = plane.flights.first() else continue
      if flight.arrives == airways.now + 1 { @land(airline, plane.id, flight) }
    }
  }

  airways.step()
  journeys = airways.journal.journeys
  for k in journeys.size - 9..journeys.size {
    @journeys.push(journeys[k])
    airline = journeys[k].airline else continue
    for hop in journeys[k].hops {
      @tickets.get_or_insert((airline, hop.plane, hop.departs), []).push(hop)
    }
  }
}

// Each seat that was sold has one traveler in it, whose ticket is for this very flight.
fn Record.land(edit self, airline: Airline, plane: Int, flight: Flight) {
  Flight { from, to, departs, arrives, sold, .. } = flight
  expect (@tickets.swap_remove((airline, plane, departs)) else [])
    == List.filled_by(sold, seat => Hop { plane, from, to, departs, arrives, seat })
  @landings.push(Landing { airline, flight })
}

fn Record.usage(self, service: Service, planes: Mix, since: Minute) -> Usage {
  booked = @journeys.filter(
    each => each.wish.ready >= since
      and each.airline == service.airline
      and each.flies(service.route)
  )
  landed = @landings.filter(each => {
    each.flight.arrives >= since
      and each.airline == service.airline
      and route(each.flight.from, each.flight.to) == service.route
  })

  Usage {
    planes,
    travelers: booked.size,
    connecting: booked.count(each => each.hops[0].to != each.wish.to),
    sold: landed.sum(each => each.flight.sold),
    seats: landed.sum(each => each.flight.seats),
  }
}

test "through three days of orders, each ticket is flown and the figures are the last day's" {
  set_time_limit(120s)
  seed = each(1, 2, 3)
  var airways = Airways.new(seed, 14), record = Record {}, rng = random.new(seed)
  while airways.now < 3 * day {
    for _ in 0..rng.below(hour) { record.watch_a_minute(edit airways) }
    chosen = Route.between(rng.below(7), rng.below(7)) else continue
    (airline, kind) = (Airline.all[rng.below(2)], Kind.all[rng.below(2)])
    if rng.below(3) == 0 or not airways.add_plane(airline, chosen, kind) {
      flown = airways.routes(airline).keys()
      if not flown.is_empty() {
        airways.remove_plane(airline, flown[rng.below(flown.size)], kind)
      }
    }
  }

  // Nobody has been left at a gate, and some have changed planes twice.
  expect record.tickets.all((_, hops) => hops[0].arrives > airways.now)
  expect record.journeys.any(each => each.hops.size == 3)

  // Both kinds have been filled, and no flight had any other number of seats.
  expect Set.of(record.landings.map(each => each.flight.seats)) == Set.of([0, 10, 24])
  expect [10, 24].all(seats => record.landings.any(each => each.flight.sold == seats))

  (traffic, since) = (Traffic.of(airways), airways.now - day)
  expect traffic.services.size > 10
  for service, usage in traffic.services {
    flying = airways.market.fleet(service.airline).filter(plane => plane.route == service.route)
    jets = flying.count(plane => plane.kind == :jet)
    planes = Mix { jets, commuters: flying.size - jets }
    expect usage == record.usage(service, planes, since)
  }

  for city, handshakes in traffic.handshakes {
    expect handshakes == record.journeys.count(each => {
      each.wish.ready >= since and each.wish.to != city and each.hops.any(hop => hop.to == city)
    })
  }
}
