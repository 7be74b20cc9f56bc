import ../helpers/games { play_until }
import ../rules/basics { day }
import ./game { Game, Score }

fn autopilots_score(seed: Int) -> Score {
  var game = Game.new(seed)
  game.give(:autopilot(true))
  play_until(edit game, 7 * day)
  game.score()
}

fn is_fair(score: Score) -> Bool {
  100 * (score.player - score.rival).abs() <= 5 * max(score.player, score.rival)
}

expect is_fair(Score { player: 95, rival: 100 }) and is_fair(Score { player: 100, rival: 95 })
expect not is_fair(Score { player: 949, rival: 1000 })

// If a change to the rules fails this, put a fair map in that one's place.
test "the autopilot ends each map that's dealt within 5% of the rival" {
  set_time_limit(120s)
  seed = fair_seeds[each(0..fair_seeds.size)]
  score = autopilots_score(seed)
  expect (seed, score, is_fair(score)) == (seed, score, true)
}

test "30 different maps are dealt before the first comes again" {
  var dealt: List<Int> = [first]
  for _ in 1..30 { dealt.push(after(dealt[dealt.size - 1])) }

  expect dealt == fair_seeds and Set.of(dealt).size == 30 and after(dealt[29]) == first
}

test "the first map is still first, and the lopsided second one isn't dealt" {
  set_time_limit(120s)
  expect autopilots_score(first) == Score { player: 20_554, rival: 19_828 }
  expect autopilots_score(2) == Score { player: 20_882, rival: 19_170 } and not fair_seeds.has(2)
}
