import random
import ../helpers/games { play_until, route, run_for, small_hub }
import ../rules/basics { day, hour }
import ./game { Game, Score }
import ./maps

test "the planner takes a jet off a route that nobody wants" {
  var airways = small_hub()
  airways.add_plane(:player, route(38, 39), :jet)
  expect rearrange(airways, :player) is [:remove(:jet, from) | :transfer(:jet, from, _)]
    and from == route(38, 39)
}

test "the planner moves a commuter off a route that nobody wants" {
  var airways = small_hub()
  for spoke in [route(0, 6), route(38, 39)] { airways.add_plane(:player, spoke, :commuter) }
  expect rearrange(airways, :player) is [:transfer(:commuter, from, _)] and from == route(38, 39)
}

test "the planner uses a spare plane before it moves one" {
  expect use_spares(small_hub(), :rival).first() is some(:add(_, _))
}

test "the planners choose both kinds, make each move that they announce, and leave no plane idle" {
  set_time_limit(120s)
  var game = Game.new(each(1, 5)), idle_hours = 0, added = Set<(Airline, Kind)>()
  game.give(:autopilot(true))
  while not game.is_over() {
    var expected = Airline.all.map(airline => game.airways.routes(airline))
    game.step()
    for news in game.take_news() {
      :moved(airline, moves) = news else continue
      edit routes = expected[Int(airline)]
      for move in moves {
        if move is :add(kind, _) { added.add((airline, kind)) }
        routes = match move {
          :add(kind, to) => changed(routes, to, kind, 1)
          :remove(kind, from) => changed(routes, from, kind, -1)
          :transfer(kind, from, to) => changed(changed(routes, from, kind, -1), to, kind, 1)
        }
      }
    }

    expect Airline.all.map(airline => game.airways.routes(airline)) == expected
    if game.airways.now % hour == 0 {
      are_all_busy = Airline.all.all(airline => game.airways.spare_planes(airline).total() == 0)
      idle_hours = if are_all_busy { 0 } else { idle_hours + 1 }
      expect idle_hours <= 24
    }
  }

  // Each planner has chosen each kind for a spare plane.
  expect added.size == 4
}

test "after a week on autopilot both airlines fly both kinds, to more cities and with more aboard" {
  set_time_limit(120s)
  var game = Game.new(1)
  game.give(:autopilot(true))
  play_until(edit game, 7 * day)
  var served = Set<CityId>()
  for airline in Airline.all {
    routes = game.airways.routes(airline)
    expect Kind.all.all(kind => routes.any((_, planes) => planes.count(kind) > 0))
    for flown, _ in routes {
      served.add(flown.low)
      served.add(flown.high)
    }
  }

  // With only jets, ten cities had no flight, and this many had been carried.
  expect city_count - served.size < 10
  expect game.score().player + game.score().rival > 38_495
}

// This player turns each spare jet into commuters at once, on the spokes with the best estimates.
fn score_with_only_commuters(seed: Int) -> Score {
  var game = Game.new(seed)
  while not game.is_over() {
    while game.airways.can_add_from(:player, :commuter) == game.airways.now {
      (estimator, routes) = (Estimator.new(game.airways, :player), game.airways.routes(:player))
      spoke = List.filled_by(city_count - 1, k => route(0, k + 1)).max_by(each => {
        estimator.travelers(changed(copy routes, each, :commuter, 1)).to_int_clamped()
      })

      game.give(:add_plane(spoke else panic("there are 39"), :commuter))
    }

    game.step()
  }

  game.score()
}

test "a player who only knows that commuters exist loses on most maps" {
  set_time_limit(5m)
  scores = maps.fair_seeds[..8].map(score_with_only_commuters)
  expect scores.count(score => score.rival > score.player) >= 6
}

type Place = Int where 0 <= it < maps.fair_seeds.size

// Swaps planes on about half the player's routes, of whichever kind each has.
fn swap_some(edit airways: Airways, edit rng: random.Rng) {
  for flown, _ in airways.routes(:player) {
    if rng.below(2) == 0 { continue }
    for kind in rng.sample(Kind.all, 2) {
      if airways.swap_planes(:player, flown, kind) { break }
    }
  }
}

test "during swaps, the planner adds as it would after them, and takes off only planes that it has" (
  place: Place,
  seed: u16,
) {
  set_time_limit(5m)
  var game = Game.new(maps.fair_seeds[place]), rng = random.new(seed)
  game.give(:autopilot(true))
  play_until(edit game, 20 * hour + rng.below(3 * hour))
  var during = copy game.airways
  during.allow_another_plane()
  swap_some(edit during, edit rng)

  // No planner has a turn while the airways run by themselves.
  var after = copy during
  run_for(edit after, 12 * hour)
  expect use_spares(during, :player) == use_spares(after, :player)

  for move in rearrange(during, :player) {
    if move is :remove(kind, from) | :transfer(kind, from, _) {
      expect during.remove_plane(:player, from, kind)
    }
  }
}

test "the planner waits for a swap's new planes before it moves them, and then moves them" {
  var airways = small_hub()
  unwanted = route(38, 39)
  airways.add_plane(:player, unwanted, :jet)
  run_for(edit airways, 1)
  airways.swap_planes(:player, unwanted, :jet)
  expect airways.routes(:player).get(unwanted) is none
  expect not rearrange(airways, :player).any(move => takes_from(move) == unwanted)

  run_for(edit airways, 12 * hour)
  expect rearrange(airways, :player).any(move => takes_from(move) == unwanted)
}

fn takes_from(move: Move) -> Route? {
  if move is :remove(_, from) | :transfer(_, from, _) { from } else { none }
}
