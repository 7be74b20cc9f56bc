import ../rules/basics { day }
import ./airways { route, run_for, small_hub }

fn carried_in_a_day(take airways: Airways) -> Int {
  run_for(edit airways, day / 2)
  before = airways.market.tally.with_player
  run_for(edit airways, day)
  airways.market.tally.with_player - before
}

test "the forecast is within a fifth of what's really carried" {
  airways = small_hub()
  expected = Forecast.new(airways, :player).travelers(airways, airways.routes(:player))
  real = F64(carried_in_a_day(airways))
  expect (expected - real).abs() < real / 5.0
}

test "a small town is worth more as a spoke of the hub than on a route of its own" {
  airways = small_hub()
  expect forecast.gain(airways, :player, route(0, 12), :jet)
    > 2 * forecast.gain(airways, :player, route(9, 12), :jet)
}

test "the planner moves a plane off a route that nobody wants" {
  var airways = small_hub()
  airways.add_plane(:player, route(38, 39), :jet)
  expect best_move(airways, :player)?.from == route(38, 39)
}

test "the planner uses a spare plane before it moves one" {
  expect best_move(small_hub(), :rival) is some(move) and move.from is none
}
