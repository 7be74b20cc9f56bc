// The hint that tells a new player how to begin.

// It goes once the player has put a plane to work, by hand or by autopilot, and a new map doesn't
// bring it back.
var is_wanted = true

pub fn dismiss() { @is_wanted = false }

pub view Hint() {
  if @is_wanted {
    <p class="hint">
      <b>"Drag from one city to another"</b>
      " to open a route. Touch a route to see what it feeds."
    </p>
  }
}
