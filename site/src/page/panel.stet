// The panel beside the map.
import ./scoreboard { ClockBar, Fleet, Score }

pub view Panel() {
  <aside>
    <header>
      <h1>"Hubs " <i>"and"</i> " Handshakes"</h1>
    </header>
    <ClockBar/>
    <Score/>
    <Fleet/>
  </aside>
}
