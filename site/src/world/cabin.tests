import ../helpers/games { play_until, route, run_for, small_hub }
import ../rules/basics { hour }
import ./game { Game }

test "a cabin has a traveler in each seat that was sold, and strangers only on the way to the hub" {
  var airways = small_hub()
  var most_destinations = 0
  for _ in 0..30 {
    run_for(edit airways, hour)
    cabin =
      Cabin.of(airways, Service { airline: :player, route: route(0, 2) }) else panic("no flight")
    expect cabin.seats.count(seat => seat is not none) == cabin.flight.sold
    if cabin.flight.to == 2 { expect cabin.seats.all(seat => seat is none or seat == 2) }
    most_destinations = max(most_destinations, cabin.destinations())
  }

  expect most_destinations >= 4
}

test "a cabin keeps its own travelers when a second plane leaves with it" {
  // The plane that's taken off flies the seats that it has sold, and a new one gets the same turn.
  var game = Game.new(1)
  service = Service { airline: :player, route: route(0, 1) }
  play_until(edit game, 24 * hour)
  game.give(:remove_plane(service.route, :jet))
  game.give(:add_plane(service.route, :jet))

  var earlier = Cabin.of(game.airways, service) else panic("no flight"), was_doubled = false
  for _ in 0..6 * hour {
    game.step()
    cabin = Cabin.of(game.airways, service) else panic("no flight")
    (from, departs) = (cabin.flight.from, cabin.flight.departs)
    if (from, departs) == (earlier.flight.from, earlier.flight.departs) {
      expect cabin.seats[..earlier.flight.sold] == earlier.seats[..earlier.flight.sold]
    }

    flights = game.airways.market.player_fleet.flat_map(plane => plane.flights)
    alike = flights.count(
      each => (each.from, each.to, each.departs) == (from, cabin.flight.to, departs)
        and each.sold > 0
    )
    was_doubled = was_doubled or alike > 1
    earlier = cabin
  }

  expect was_doubled
}

test "a cabin keeps its own travelers when a plane before it in the fleet is traded away" {
  var game = Game.new(1)
  for _ in 0..2 { game.give(:remove_plane(route(0, 1), :jet)) }
  play_until(edit game, 30 * hour)
  expect game.airways.market.player_fleet[0].route is none

  service = Service { airline: :player, route: route(0, 9) }
  before = Cabin.of(game.airways, service) else panic("no flight")
  expect game.give(:add_plane(route(0, 20), :commuter))
    and game.airways.market.player_fleet.size == 9
  expect Cabin.of(game.airways, service) == before and before.destinations() > 0
}

test "a route that isn't flown has no cabin" {
  expect Cabin.of(small_hub(), Service { airline: :rival, route: route(0, 2) }) is none
}
