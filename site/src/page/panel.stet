// The panel beside the map.
import icons { Icon }
import widgets/dialog
import ../world/focus { Focus }
import ./attention
import ./cards { Card }
import ./city_names { CityPicker }
import ./clock
import ./help
import ./route_table { RouteTabs }
import ./scoreboard { ClockBar, Fleet, Score }
import ./week

fn offer_new_map() {
  clock.stop_for_dialog()
  if await dialog.confirm("Give up this week for a new map?", accept: "Start over") {
    week.start_next_map()
  } else {
    clock.go_on_after_dialog()
  }
}

pub view Panel() {
  // The pointer may have left the map while the keys were holding a card on show.
  <aside on.pointermove={attention.hover(none)}>
    <header>
      <h1>"Hubs " <i>"and"</i> " Handshakes"</h1>
      <button
        class="ghost icon small"
        aria-label="New map"
        data-tip="New map"
        on.click={await offer_new_map()}
      >
        <Icon name={icons.map}/>
      </button>
      <button
        class="ghost icon small"
        aria-label="How to play"
        data-tip="How to play"
        on.click={help.open()}
      >
        <Icon name={icons.circle_question_mark}/>
      </button>
    </header>
    <ClockBar/>
    <Score/>
    <Fleet/>

    // This is only hidden, so that the table keeps the order that it was given.
    <div class="overview" hidden={attention.current is not none}>
      <RouteTabs/>
      <CityPicker label="Find a city" on.pick={attention.pin(Focus.city(value))}/>
    </div>
    if attention.current is some(focus) { <Card focus={focus}/> }
  </aside>
}
