import ../helpers/drawn { Step, obey }
import ../helpers/games { route, run_for, small_hub }
import ../rules/basics { day, hour }

test "with no planes, everyone stays home" {
  var airways = Airways.new(1, 6)
  run_for(edit airways, hour)
  expect airways.market.tally.stayed_home == 540 and airways.market.tally.travelers == 540
}

test "a hub's planes carry strangers who are bound for its other spokes" {
  var airways = small_hub()
  run_for(edit airways, 12 * hour)
  var destinations = Set<CityId>()
  for journey in airways.journal.journeys {
    if journey.airline == :player and journey.wish.from == 3 { destinations.add(journey.wish.to) }
  }

  // The hub is so far off the way from 3 to 4 that nobody has the patience for that trip.
  expect [0, 1, 2, 4, 5].filter(city => destinations.has(city)) == [0, 1, 2, 5]
}

test "airlines that fly the same timetable take turns, by the traveler's number" {
  var airways = Airways.new(1, 1)
  for airline in Airline.all { airways.add_plane(airline, route(0, 1), :jet) }
  run_for(edit airways, 6 * hour)
  flown = airways.journal.journeys.into_list().filter(journey => journey.airline is not none)

  // No flight fills, so each of these travelers had a tie.
  expect flown.size >= 10 and flown.all(journey => journey.hops[0].seat < 23)
  expect flown.all(journey => (journey.airline == :player) == (journey.id % 2 == 0))
}

test "the journal holds exactly one day of travelers" {
  var airways = small_hub()
  run_for(edit airways, day + 100)
  expect airways.journal.journeys.size == 9 * day
}

// There are few cities to choose from, so that routes overlap and connect.
type BigCity = Int where 0 <= it < 5
type Pause = Int where 0 <= it <= 90
type Drawn = Step<(Airline, BigCity, BigCity), Pause> where it is not :new_jet | :autopilot(_)

fn take_step(edit airways: Airways, step: Drawn) {
  match step {
    :add(place, _) | :take_off(place, _) | :swap(place, _) => {
      (airline, a, b) = place
      obey(edit airways, airline, Route.between(a, b) else return, step)
    }
    :wait(minutes) => run_for(edit airways, minutes)
    else => panic("it isn't drawn")
  }
}

// Planes that leave a city together for the same place are counted as one.
fn key(airline: Airline, from: CityId, to: CityId, departs: Minute) -> Text {
  "{airline.name} {from} {to} {departs}"
}

test "whatever the airlines do, each seat that's sold is flown, by the traveler who bought it" (
  steps: List<Drawn>,
) {
  set_time_limit(120s)
  var airways = small_hub()
  for step in steps[..min(steps.size, 12)] {
    take_step(edit airways, step)
    run_for(edit airways, 5)
    for airline in Airline.all {
      Mix { jets, commuters } = airways.spare_planes(airline)
      expect jets >= 0 and commuters >= 0 and 2 * jets + commuters <= 2 * 6
    }
  }

  var unclaimed = Map<Text, Int>()
  for Landing { airline, flight } in airways.journal.landings {
    unclaimed.get_or_insert(key(airline, flight.from, flight.to, flight.departs), 0) += flight.sold
  }

  for airline in Airline.all {
    for flight in airways.market.fleet(airline).flat_map(plane => plane.flights) {
      unclaimed.get_or_insert(
        key(airline, flight.from, flight.to, flight.departs),
        0,
      ) += flight.sold
    }
  }

  for journey in airways.journal.journeys {
    airline = journey.airline else continue
    for hop in journey.hops {
      unclaimed.get_or_insert(key(airline, hop.from, hop.to, hop.departs), 0) -= 1
    }
  }

  expect unclaimed.all((_, seats) => seats == 0)
}
