import random
import ../helpers/games { forecast_for, play_until, route, run_for, small_hub, vesper_to }
import ../rules/basics { hour }
import ./airways
import ./game { Game }
import ./maps

test "a small town is worth more as a spoke of the hub than on a route of its own" {
  airways = small_hub()
  expect forecast_for(airways, route(0, 12), :jet) > 2 * forecast_for(airways, route(9, 12), :jet)
}

test "a commuter's forecast is near a jet's for a small city, and far below it for a large one" {
  game = Game.new(1)
  [jet, commuter, far_jet, far_commuter] = ["Xanthe", "Dovan"].flat_map(
    name => Kind.all.map(kind => forecast_for(game.airways, vesper_to(game, name), kind))
  ) else panic("there are four")
  expect (jet - 115).abs() <= 5 and 4 * commuter >= 3 * jet
  expect 0 < 4 * far_commuter < 3 * far_jet
}

// The player's travelers a day, once the routes have had a day to settle. Nobody moves a plane.
fn steadily_carried(take airways: Airways) -> Int {
  run_for(edit airways, day)
  before = airways.market.tally.with_player
  run_for(edit airways, 2 * day)
  (airways.market.tally.with_player - before) / 2
}

// The same, with any festival counted only for the time that it has left.
fn really_carried(take airways: Airways) -> Int {
  if airways.festival() is none { return steadily_carried(airways) }
  left = day - airways.now % day
  festive = steadily_carried(airways)
  airways.hold_festival(none)
  (festive * left + steadily_carried(airways) * (day - left)) / day
}

// `errors_in` gives six errors, which are taken on a festival's day and an ordinary one, in each of
// five games on autopilot.
fn expect_close_in_real_games(errors_in: fn(Airways, edit random.Rng) -> List<Int>) {
  var rng = random.new(1), found = List<Int>()
  for seed in maps.fair_seeds[..5] {
    var game = Game.new(seed)
    game.give(:autopilot(true))
    for time in [day + 17 * hour, 4 * day + 9 * hour] {
      play_until(edit game, time)
      found.append(errors_in(game.airways, edit rng))
    }
  }

  expect found.size == 60 and found.count(error => error.abs() <= 30) >= 50
  expect found.all(error => error.abs() <= 80)
}

// How far out the forecast is for opening a spoke, and for adding to a route and taking from one,
// with each kind. The same travelers turn up with the order and without it.
fn errors(take airways: Airways, edit rng: random.Rng) -> List<Int> {
  airways.allow_another_plane()
  usual = really_carried(airways)
  var found = List<Int>()
  for kind in Kind.all {
    flown = airways.routes(:player).filter((_, planes) => planes.count(kind) > 0).keys()
    orders = [
      (route(0, 1 + rng.below(39)), 1),
      (rng.choice(airways.routes(:player).keys()) else panic("it has routes"), 1),
      (rng.choice(flown) else panic("it flies both kinds"), -1),
    ]
    for (chosen, planes) in orders {
      var ordered = copy airways
      expect if planes > 0 {
        ordered.add_plane(:player, chosen, kind)
      } else {
        ordered.remove_plane(:player, chosen, kind)
      }

      found.push(
        forecast_for(airways, chosen, kind, planes: planes) - (really_carried(ordered) - usual)
      )
    }
  }

  found
}

test "in real games, most forecasts for either kind are within 30 travelers a day of the truth" {
  set_time_limit(5m)
  expect_close_in_real_games((airways, edit rng) => errors(airways, edit rng))
}

fn swap_gain(airways: Airways, flown: Route, kind: Kind) -> Int? {
  Forecast.new(airways, :player).prospects(flown)[Int(kind)].swapping
}

test "swapping Vesper – Pella's jet is forecast as a gain, and Vesper – Orrin's as a loss" {
  game = Game.new(1)
  (pella, orrin) = (vesper_to(game, "Pella"), vesper_to(game, "Orrin"))
  expect swap_gain(game.airways, pella, :jet) is some(gained) and gained > 0
  expect swap_gain(game.airways, orrin, :jet) is some(lost) and lost < 0
  for flown in [pella, orrin] { expect swap_gain(game.airways, flown, :commuter) is none }
}

test "a swap that's under way counts as done in the forecasts, but its planes can't be ordered off" {
  var game = Game.new(1), by_hand = Game.new(1)
  (galen, xanthe) = (vesper_to(game, "Galen"), vesper_to(game, "Xanthe"))
  game.give(:swap_planes(galen, :jet))
  for _ in 0..2 { by_hand.give(:add_plane(galen, :commuter)) }
  by_hand.give(:remove_plane(galen, :jet))
  expect Forecast.new(game.airways, :player).prospects(galen)
    == Forecast.new(by_hand.airways, :player)
      .prospects(galen)
      .map(each => Prospect { ..each, removing: none, swapping: none })
  expect forecast_for(game.airways, xanthe, :jet) == forecast_for(by_hand.airways, xanthe, :jet)
}

// How far out the forecast is for swapping a jet on each of three routes, and then for swapping two
// commuters back.
fn swap_errors(airways: Airways, edit rng: random.Rng) -> List<Int> {
  usual = really_carried(airways)
  var flown = airways.routes(:player).filter((_, planes) => planes.jets > 0).keys()
  rng.shuffle(edit flown)
  var found = List<Int>()
  for chosen in flown[..3] {
    var ordered = copy airways, before = usual
    for kind in Kind.all {
      told = swap_gain(ordered, chosen, kind) else panic("it has the planes")
      expect ordered.swap_planes(:player, chosen, kind)
      found.push(told - (really_carried(ordered) - before))
      run_for(edit ordered, 12 * hour)
      if kind == :jet { before = really_carried(ordered) }
    }
  }

  found
}

test "in real games, the forecasts for swaps are as close to the truth as the others" {
  set_time_limit(5m)
  expect_close_in_real_games((airways, edit rng) => swap_errors(airways, edit rng))
}

// The travelers that one more plane really brings in the next 24 hours, with the rival at work.
fn added_in_a_day(game: Game, flown: Route, kind: Kind) -> Int {
  var usual = copy game, ordered = copy game
  expect ordered.give(:add_plane(flown, kind))
  play_until(edit usual, game.airways.now + day)
  play_until(edit ordered, game.airways.now + day)
  ordered.score().player - usual.score().player
}

fn to_festival(game: Game) -> Route {
  route(0, game.airways.festival() else panic("there's no festival"))
}

test "an hour before Ulva's festival ends, a jet there brings about its forecast" {
  var game = Game.new(1)
  play_until(edit game, day + 23 * hour)
  expect to_festival(game) == vesper_to(game, "Ulva")
  expect added_in_a_day(game, to_festival(game), :jet) == 151
  expect (forecast_for(game.airways, to_festival(game), :jet) - 151).abs() <= 30
}

test "at 17:00 on the first ten maps, a jet to the festival brings within 75 of its forecast" {
  set_time_limit(5m)
  var game = Game.new(maps.fair_seeds[each(0..10)])
  play_until(edit game, day + 17 * hour)
  told = forecast_for(game.airways, to_festival(game), :jet)
  expect (told - added_in_a_day(game, to_festival(game), :jet)).abs() <= 75
}

// What a change of routes would gain in a day, if travelers went on wishing just as they do now.
fn steady_gain(airways: Airways, routes: Map<Route, Mix>) -> F64 {
  market = MarketView.new(airways.demand, airways, :player)
  carried(market, airways.atlas, routes) - carried(market, airways.atlas, airways.routes(:player))
}

// A plain model, which goes through the next 24 hours a minute at a time.
fn gain_by_the_minute(game: Game, routes: Map<Route, Mix>) -> F64 {
  var ordinary = copy game.airways, total = 0.0
  ordinary.hold_festival(none)
  (today, later) = (steady_gain(game.airways, routes), steady_gain(ordinary, routes))
  now = game.airways.now
  for minute in now..now + day {
    total += if minute / day == now / day { today } else { later }
  }

  total / F64(day)
}

test "each forecast has a festival for the time that it has left, and none that hasn't begun" {
  set_time_limit(5m)
  var game = Game.new(maps.fair_seeds[each(0..3)])
  game.give(:autopilot(true))
  for time in [day - 1, day, day + 1, day + 9 * hour, 2 * day - 1, 2 * day, 3 * day + 14 * hour] {
    play_until(edit game, time)
    routes = game.airways.routes(:player)
    for chosen in routes.keys() + [route(0, game.airways.festival() else 20)] {
      for told in Forecast.new(game.airways, :player).prospects(chosen) {
        for (shown, ordered) in [
          (
            some(forecast_for(game.airways, chosen, told.kind)),
            changed(copy routes, chosen, told.kind, 1),
          ),
          (some(told.adding), changed(copy routes, chosen, told.kind, 1)),
          (told.removing, changed(copy routes, chosen, told.kind, -1)),
          (told.swapping, swapped(copy routes, chosen, told.kind)),
        ] {
          travelers = shown else continue
          expect (F64(travelers) - gain_by_the_minute(game, ordered)).abs() < 0.501
        }
      }
    }
  }
}

// README.md gives these figures.
test "on all the maps, a jet to the festival brings about its forecast, at any time of day" {
  set_time_limit(5m)
  (time, within_75, worst) = each((1, 22, 126), (8, 29, 97), (17, 30, 45), (23, 30, 68))
  found = maps.fair_seeds.map(seed => {
    var game = Game.new(seed)
    play_until(edit game, day + time * hour)
    told = forecast_for(game.airways, to_festival(game), :jet)
    (told - added_in_a_day(game, to_festival(game), :jet)).abs()
  })

  expect found.count(error => error <= 75) >= within_75 and found.all(error => error <= worst)
}
