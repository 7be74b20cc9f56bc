// How the week ended.
import widgets/dialog { Dialog }
import ../world/game { Score }
import ./clock
import ./figures
import ./session
import ./week

// The game in which the player last chose to keep flying, by its number in `games_started`.
var flown_on: Int? = none

pub live is_showing = session.game.is_over() and @flown_on != session.games_started

fn fly_on() {
  @flown_on = session.games_started
  clock.set_pace(:normal)
}

pub view Result() {
  live midnights = session.game.midnights

  <Dialog class="result" aria-label="The week's result" on.close={fly_on()}>
    <h2 tabindex="-1" autofocus>{verdict(figures.score)}</h2>
    <p>
      "You carried " <b class="player">{figures.score.player.with_commas()}</b>
      " travelers, and the rival carried "
      <b class="rival">{figures.score.rival.with_commas()}</b> "."
    </p>
    <DailyBars days={daily(@midnights)}/>
    <footer>
      <button on.click={fly_on()}>"Keep flying"</button>
      <button on.click={week.start(session.game.seed)}>"Same map again"</button>
      <button class="primary" on.click={week.start_next_map()}>"Next map"</button>
    </footer>
  </Dialog>
}

view DailyBars(days: [Score]) {
  most = days.map(each => max(each.player, each.rival)).max() else 0

  <ol class="days">
    for k, carried in days key k {
      <li aria-label="Day {k + 1}: you {carried.player}, the rival {carried.rival}">
        <i class="player" style.height="{100 * carried.player / max(most, 1)}px"></i>
        <i class="rival" style.height="{100 * carried.rival / max(most, 1)}px"></i>
        <small>"Day {k + 1}"</small>
      </li>
    }
  </ol>
}

fn verdict(score: Score) -> Str {
  if score.player == score.rival { return "The week is a dead heat" }
  if score.player > score.rival { "You won the week" } else { "The rival won the week" }
}

// Turns running totals into what was carried on each day.
fn daily(midnights: [Score]) -> List<Score> {
  List.filled_by(midnights.size, k => {
    before = if k == 0 { Score { player: 0, rival: 0 } } else { midnights[k - 1] }
    Score { player: midnights[k].player - before.player, rival: midnights[k].rival - before.rival }
  })
}
