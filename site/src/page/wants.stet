// The rows of a city's card, which list where the player is missing the most of its people. While
// one city is in view no row moves, and none is replaced under the pointer or the focus, so that a
// button stays put as it's being pressed.
import icons { Icon }
import ../draw/routes { wants_shown }
import ../rules/basics { CityId }
import ../world/focus { Want }
import ./attention
import ./city_names { CityName }
import ./figures
import ./scoreboard { ShareBar }
import ./session

// Each row that `WantRows` draws has just one of these.
const row_buttons = ".wants button"

var rows: List<Want> = []
var rows_of: CityId? = none
var is_pointed_at = false

task follow_city {
  restart on attention.current, figures.edition, @is_pointed_at

  some(:city(city)) = copy attention.current else {
    @rows_of = none
    return
  }

  // A row catches up once the focus has left it, even while the clock is stopped.
  loop {
    update_rows(city)
    await Window.wait_for_match("{row_buttons}:focus")
  }
}

fn update_rows(city: CityId) {
  if @rows_of != city { (@rows, @rows_of, @is_pointed_at) = ([], city, false) }

  (shown, focused) = (@rows.map(want => want.to), focused_row())
  held = shown.filter(to => @is_pointed_at or shown.find(to) == focused)
  latest = focus.wants(session.game.airways.journal, city, held: held)
  @rows = focus.in_rows(latest[..min(latest.size, wants_shown)], shown)
}

// The browser lists the buttons in the order of their rows. It has to be asked for an attribute of
// each, which is of no use here.
fn focused_row() -> Int? {
  Window.find(row_buttons, "id").find_where(((_, has_focus)) => has_focus)
}

pub view WantRows(from: CityId, on.pick: CityId) {
  <ul
    class="rows wants"
    on.pointerenter={@is_pointed_at = true}
    on.pointerleave={@is_pointed_at = false}
  >
    for want in @rows key want.to {
      label = "Fly from {session.atlas.cities[from].name} to {session.atlas.cities[want.to].name}"
      <li>
        <CityName city={want.to}/>
        <ShareBar tally={want.tally}/>
        <b>"{want.tally.with_player} of {want.tally.travelers}"</b>
        <button
          class="ghost icon small"
          aria-label={label}
          data-tip={label}
          on.click={on.pick(want.to)}
        >
          <Icon name={icons.plane_takeoff}/>
        </button>
      </li>
    }
  </ul>
}
