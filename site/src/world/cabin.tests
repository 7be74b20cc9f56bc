import ../rules/basics { hour }
import ./airways { route, run_for, small_hub }

test "a cabin has a traveler in each seat that was sold, and strangers only on the way to the hub" {
  var airways = small_hub()
  var most_destinations = 0
  for _ in 0..30 {
    run_for(edit airways, hour)
    cabin =
      Cabin.of(airways, Service { airline: :player, route: route(0, 2) }) else panic("no flight")
    expect cabin.seats.count(seat => seat is not none) == cabin.flight.sold
    if cabin.flight.to == 2 { expect cabin.seats.all(seat => seat is none or seat == 2) }
    most_destinations = max(most_destinations, cabin.destinations())
  }

  expect most_destinations >= 4
}

test "a route that isn't flown has no cabin" {
  expect Cabin.of(small_hub(), Service { airline: :rival, route: route(0, 2) }) is none
}
