// The panel beside the map.
import ../world/focus { Focus }
import ./attention
import ./cards { Card }
import ./city_names { CityPicker }
import ./route_table { RouteTabs }
import ./scoreboard { ClockBar, Fleet, Score }

pub view Panel() {
  <aside>
    <header>
      <h1>"Hubs " <i>"and"</i> " Handshakes"</h1>
    </header>
    <ClockBar/>
    <Score/>
    <Fleet/>

    // This is only hidden, so that the table keeps the order that it was given.
    <div class="overview" hidden={attention.current is not none}>
      <RouteTabs/>
      <CityPicker label="Find a city" on.pick={attention.pin(Focus.city(value))}/>
    </div>
    if attention.current is some(focus) { <Card focus={focus}/> }
  </aside>
}
