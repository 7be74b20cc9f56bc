import ../helpers/games { one_flight }
import ./basics { CityId }

fn wish(from: CityId, to: CityId) -> Wish { Wish { from, to, ready: 0, deadline: 600 } }

fn counts(market: Market) -> (Int, Int, Int) {
  (market.tally.with_player, market.tally.with_rival, market.tally.stayed_home)
}

test "travelers fill the quicker airline, then the slower, and then stay home" {
  var market = Market {
    player_fleet: [one_flight(0, 9, 0, 200)],
    rival_fleet: [one_flight(0, 9, 50, 199)],
  }

  for _ in 0..30 { _ = market.serve(wish(0, 9), :player) }
  expect counts(market) == (6, 24, 0)
  for _ in 0..30 { _ = market.serve(wish(0, 9), :player) }
  expect counts(market) == (24, 24, 12)
}

test "the favorite wins a tie" {
  var market = Market {
    player_fleet: [one_flight(0, 9, 0, 200)],
    rival_fleet: [one_flight(0, 9, 0, 200)],
  }

  expect market.serve(wish(0, 9), :player)?.airline == :player
  expect market.serve(wish(0, 9), :rival)?.airline == :rival
}

test "one flight is shared by every journey that needs it" {
  var market = Market {
    player_fleet: [one_flight(0, 5, 0, 60), one_flight(5, 8, 90, 150), one_flight(5, 9, 90, 150)],
  }

  for to in [5, 8, 9, 9] { _ = market.serve(wish(0, to), :player) }
  expect market.player_fleet.map(plane => plane.flights[0].sold) == [4, 1, 2]
}

test "nobody takes a first leg that would strand them" {
  var market = Market {
    player_fleet: [one_flight(0, 5, 0, 60), one_flight(5, 9, 90, 150, sold: 24)],
  }

  expect market.serve(wish(0, 9), :player) is none
  expect market.player_fleet[0].flights[0].sold == 0
}

test "nobody changes from one airline to the other" {
  var market = Market {
    player_fleet: [one_flight(0, 5, 0, 60)],
    rival_fleet: [one_flight(5, 9, 90, 150)],
  }

  expect market.serve(wish(0, 9), :player) is none
}
