// The dialog that explains the game.
import widgets/dialog { Dialog }
import widgets/shortcuts
import ../rules/kinds { Kind }
import ./clock
import ./keyboard

pub var is_open = false

pub fn open() {
  @is_open = true
  clock.stop_for_dialog()
}

fn close() {
  @is_open = false
  clock.go_on_after_dialog()
}

pub view Help() {
  <Dialog class="help" aria-label="How to play" on.close={close()}>
    // Otherwise the focus would go to the button, and scroll a small screen past the heading.
    <h2 tabindex="-1" autofocus>"How to play"</h2>
    <p>
      "Carry more travelers in a week than the red airline does. You each get three new jets a day."
    </p>
    <ul>
      <li>
        <b>"Drag from city to city"</b>
        " to put a spare plane on that route. "
        "Click a route to get its + and − buttons. A plane that you move still flies the seats that it has sold."
      </li>
      <li>
        <b>"Touch a route"</b>
        " to see the other flights that it feeds, or a city to see where its people want to go."
      </li>
      <li>
        <b>"Travelers take the quickest trip"</b>
        " that has a seat on every leg, counting the waits. They'll change planes twice, but not airlines. If it's all too slow, they stay home."
      </li>
      <li>
        <b>"A hub fills planes."</b>
        " Each new spoke joins a city to all the others. But seats are few, a connection uses two, and a direct flight can steal it."
      </li>
      <li>
        <b>"Fit the plane to the route."</b>
        " A jet has {Kind.jet.seats} seats, and pays where flights fill, as between large cities. Two commuters have just {Kind.commuter.seats} each, and pay where a jet would be half empty: they reach two small cities, or halve the wait."
      </li>
      <li>
        <b>"The switch in the panel"</b>
        " chooses which kind you add. If you have none to spare, a spare jet is traded for two commuters, or two for a jet, once they've finished their flights."
      </li>
      <li>
        <b>"Swap a route's planes"</b>
        " from its card: a jet for two commuters, or two for a jet. It takes no spare plane. The new ones come as soon as the old ones have flown the seats that they've sold."
      </li>
      <li>
        <b>"Color is destination."</b>
        " The sparks on an arc are its last day's travelers. The beads behind a plane are aboard it, and those around a city are changing planes."
      </li>
      <li>
        <b>"With just the keys,"</b>
        " use Find a city to open routes. Tab to the map, zoom with + and −, and move it with the arrows."
      </li>
    </ul>
    <shortcuts.Sheet commands={keyboard.commands}/>
    <footer><button class="primary" on.click={close()}>"Back to the map"</button></footer>
  </Dialog>
}
