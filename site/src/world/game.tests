import ../helpers/games { play_until, vesper_to }
import ../rules/kinds { Mix }

test "both airlines open with nine jets flying and three to spare" {
  game = Game.new(1)
  for airline in Airline.all {
    expect game.airways.spare_planes(airline) == Mix { jets: 3 }
    expect game.airways.market.tally.carried_by(airline) > 200
  }
}

test "the rival puts its planes to work, and leaves the player's alone" {
  var game = Game.new(1)
  before = game.airways.routes(:player)
  play_until(edit game, day + 2 * hour)
  expect game.airways.allowance == 13
  expect game.airways.spare_planes(:rival) == Mix {}
  expect game.airways.routes(:player) == before
}

test "a festival lasts for the second day" {
  var game = Game.new(1)
  play_until(edit game, day)
  city = game.airways.festival() else panic("there's no festival")
  expect game.take_news().has(:festival(city))
  play_until(edit game, 2 * day)
  expect game.airways.festival() is none
}

test "a player who does nothing loses the week, and then the score stands" {
  set_time_limit(120s)
  var game = Game.new(1)
  play_until(edit game, 7 * day - 1)
  expect not game.is_over()
  game.step()
  final = game.score()
  expect game.take_news().has(:season_over) and final.rival > final.player * 3 / 2

  play_until(edit game, 7 * day + 9 * hour)
  expect game.score() == final

  // Three planes came on each day but the first.
  expect game.airways.allowance == 12 + 6 * 3
}

test "the autopilot is a match for the rival" {
  set_time_limit(120s)
  var game = Game.new(1)
  game.give(:autopilot(true))
  play_until(edit game, 4 * day)
  score = game.score()
  expect (score.player - score.rival).abs() < score.rival / 5
}

test "a plane that's added by mistake is the one that comes off again, since it has sold nothing" {
  var game = Game.new(1)
  zenna = Route { low: 0, high: 9 }
  expect game.give(:add_plane(zenna, :jet)) and game.give(:remove_plane(zenna, :jet))

  // The opening's nine planes come first in the fleet.
  expect game.airways.market.player_fleet.find_where(plane => plane.route is none) == 9
}

test "the player's orders are on record, with their minutes, and the planners' moves aren't" {
  var game = Game.new(1)
  zenna = Route { low: 0, high: 9 }
  game.give(:add_plane(zenna, :jet))
  game.give(:autopilot(true))
  play_until(edit game, 23 * hour)
  game.give(:remove_plane(zenna, :jet))
  game.give(:swap_planes(zenna, :jet))
  expect game.orders == [
    Order { time: 19 * hour, command: :add_plane(zenna, :jet) },
    Order { time: 19 * hour, command: :autopilot(true) },
    Order { time: 23 * hour, command: :remove_plane(zenna, :jet) },
    Order { time: 23 * hour, command: :swap_planes(zenna, :jet) },
  ]
}

test "the autopilot can't take a plane that the player is swapping" {
  var game = Game.new(1)
  galen = vesper_to(game, "Galen")
  game.give(:autopilot(true))
  expect game.give(:swap_planes(galen, :jet))

  // It has two turns before the jet lands, at 22:47.
  play_until(edit game, 22 * hour + 46)
  expect game.airways.spare_planes(:player) == Mix {}
  before = game.airways.routes(:player).get(galen) else Mix {}
  game.step()
  expect game.airways.routes(:player).get(galen)
    == Mix { ..before, commuters: before.commuters + 2 }
}

test "the autopilot doesn't make up for a jet that's being swapped" {
  (name, time) = each(("Umber", day + 45), ("Quill", day + 30), ("Quill", day + 5 * hour))
  var game = Game.new(1)
  swapped = vesper_to(game, name)
  expect game.give(:swap_planes(swapped, :jet))
  game.give(:autopilot(true))
  play_until(edit game, time)
  expect game.airways.routes(:player).get(swapped) == Mix { commuters: 2 }
}
