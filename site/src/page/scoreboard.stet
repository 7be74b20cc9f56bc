// The top of the panel: the clock, the score and the fleet.
import icons { Icon }
import ../rules/basics { day }
import ../rules/kinds { Kind, Mix }
import ../rules/market { Tally }
import ../world/game { season_days }
import ./clock { Pace }
import ./figures
import ./orders
import ./session
import ./words

pub view ClockBar() {
  // While the clock runs, the minutes go by too quickly to read, so they're rounded.
  live now = session.game.airways.now
  live time = if clock.pace == :paused { @now } else { @now / 10 * 10 }
  live is_over = session.game.is_over()

  <div class="clock">
    <p>
      <strong class="time">{words.time_of_day(@time)}</strong>
      <span class="day muted">
        if @is_over { "Day {@time / day + 1}" } else { "Day {@time / day + 1} of {season_days}" }
      </span>
    </p>
    <div class="segmented" role="group" aria-label="Speed">
      for pace in Pace.all {
        <button
          class="small"
          aria-label={pace.label}
          aria-pressed={clock.pace == pace}
          on.click={clock.set_pace(pace)}
        >
          if pace == :paused { <Icon name={icons.pause}/> } else { "{pace.factor}×" }
        </button>
      }
    </div>
  </div>
}

pub view Score() {
  <section class="score" aria-label="Travelers carried this season">
    <dl>
      <div class="player"><dt>"You carried"</dt><dd>{figures.score.player.with_commas()}</dd></div>
      <div class="rival"><dt>"Rival carried"</dt><dd>{figures.score.rival.with_commas()}</dd></div>
    </dl>
    <Shares tally={figures.traffic.everyone} who="travelers in the last 24 hours"/>
  </section>
}

// What some travelers did, as a bar and in figures.
pub view Shares(tally: Tally, who: Str) {
  <div class="shares">
    <ShareBar tally={tally}/>
    <p>
      "Of {tally.travelers.with_commas()} {who}, "
      <b class="player">"{tally.with_player.with_commas()} chose you"</b> ", "
      <b class="rival">"{tally.with_rival.with_commas()} the rival"</b>
      " and {tally.stayed_home.with_commas()} stayed home."
    </p>
  </div>
}

pub view ShareBar(tally: Tally) {
  <span class="bar" aria-hidden="true">
    <i class="player" style.flex-grow="{tally.with_player}"></i>
    <i class="rival" style.flex-grow="{tally.with_rival}"></i>
    <i class="home" style.flex-grow="{tally.stayed_home}"></i>
  </span>
}

pub view Fleet() {
  live at_work = session.game.airways.planes_at_work(:player)
  live next = session.game.next_delivery()
  live has_autopilot = session.game.has_autopilot

  <section class="fleet" aria-label="Your fleet">
    <div class="planes" aria-hidden="true">
      <PlaneIcons planes={@at_work} is_spare={false}/>
      <PlaneIcons planes={session.spare_planes} is_spare={true}/>
    </div>
    <p>
      <b class.spare={session.spare_planes.total() > 0}>
        {words.planes(session.spare_planes, what: "spare ")}
      </b>
      if @next is some(time) {
        <span class="muted">" · new jet at {words.time_of_day(time)}"</span>
      }
    </p>
    <div class="segmented" role="group" aria-label="Kind of plane to add">
      for kind in Kind.all {
        <button
          class="small"
          aria-pressed={orders.chosen_kind == kind}
          data-tip="A drag adds a {kind.name}, with {kind.seats} seats"
          on.click={orders.choose_kind(kind)}
        >
          {words.title(kind)}
        </button>
      }
    </div>
    <label data-tip="Let the rival's planner run your airline too">
      <input
        type="checkbox"
        role="switch"
        checked={@has_autopilot}
        on.change={orders.give(:autopilot(checked))}
      />
      "Autopilot"
    </label>
  </section>
}

view PlaneIcons(planes: Mix, is_spare: Bool) {
  for kind in Kind.all {
    for _ in 0..planes.count(kind) {
      <span class="{kind.name}" class.spare={is_spare}><Icon name={icons.plane}/></span>
    }
  }
}
