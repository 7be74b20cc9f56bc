// A number that stands for a game as it is, to tell whether a replay has reached the same one.
import ../rules/basics { Airline }
import ../rules/plane { Flight, Plane }
import ./game { Game }
import ./journal { Journey }

type Hash { value: u32 = 0x811c_9dc5 }

pub fn of(game: Game) -> u32 {
  airways = game.airways
  tally = airways.market.tally
  var hash = Hash {}
  hash.add([airways.now, airways.allowance, airways.festival() else -1])
  hash.add([tally.with_player, tally.with_rival, if game.has_autopilot { 1 } else { 0 }])
  for score in game.midnights { hash.add([score.player, score.rival]) }
  for airline in Airline.all {
    hash.add([airways.market.fleet(airline).size])
    for plane in airways.market.fleet(airline) { hash.add_plane(plane) }
  }

  for journey in airways.journal.journeys { hash.add_journey(journey) }
  for landing in airways.journal.landings { hash.add_flight(landing.flight) }

  hash.value
}

// This is FNV-1a, a word at a time.
fn Hash.add(edit self, numbers: [Int]) {
  for number in numbers { @value = (@value ^ u32.wrap(number)) *% 0x0100_0193 }
}

fn Hash.add_plane(edit self, plane: Plane) {
  @add([plane.id, Int(plane.kind)])
  @add([plane.city, plane.landed, plane.route?.low else -1, plane.route?.high else -1])
  if plane.swapped_from is some(route) { @add([route.low, route.high]) }
  for flight in plane.flights { @add_flight(flight) }
}

fn Hash.add_flight(edit self, flight: Flight) {
  @add([flight.from, flight.to, flight.departs, flight.arrives, flight.seats, flight.sold])
}

fn Hash.add_journey(edit self, journey: Journey) {
  wish = journey.wish
  @add([wish.from, wish.to, wish.deadline, journey.airline.map(chosen => Int(chosen)) else -1])
  for hop in journey.hops { @add([hop.plane, hop.departs, hop.seat]) }
}
