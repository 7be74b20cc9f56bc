import ../helpers/games { run_for, small_hub }
import ../rules/basics { day }

fn carried_in_a_day(take airways: Airways) -> Int {
  run_for(edit airways, day / 2)
  before = airways.market.tally.with_player
  run_for(edit airways, day)
  airways.market.tally.with_player - before
}

test "the estimate is within a fifth of what's really carried" {
  airways = small_hub()
  expected = Estimator.new(airways, :player).travelers(airways.routes(:player))
  real = F64(carried_in_a_day(airways))
  expect (expected - real).abs() < real / 5.0
}
