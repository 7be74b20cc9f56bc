// The game changes at every frame. These copies of its figures change only a few times a second, so
// their views are seldom redrawn.
import ../world/traffic { Traffic }
import ./session

pub var traffic = Traffic.of(session.game.airways)
pub var score = session.game.score()

// How many times they've been worked out. Whatever else is drawn from the game follows this.
pub var edition = 0

pub fn refresh() {
  @traffic = Traffic.of(session.game.airways)
  @score = session.game.score()
  @edition += 1
}
