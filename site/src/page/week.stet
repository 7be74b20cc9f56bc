// How a week begins on the page: restored from the last visit, or afresh on a map.
import ../world/game { Game }
import ../world/maps { FairSeed }
import ./attention
import ./clock { Pace }
import ./hint
import ./keeping
import ./news
import ./orders
import ./session

task restore {
  restored = keeping.restore() else return
  if not restored.orders.is_empty() { hint.dismiss() }
  play(restored, :paused)
}

pub fn start(seed: FairSeed) {
  attention.pin(none)
  play(Game.new(seed), :normal)
}

pub fn start_next_map() { start(maps.after(session.game.seed)) }

fn play(take game: Game, pace: Pace) {
  session.begin(game)
  orders.choose_kind(:jet)
  news.clear()
  clock.reset(pace)
}
