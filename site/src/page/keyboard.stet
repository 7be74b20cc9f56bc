// The keys: the shortcuts, and whether the mouse has to keep out of their way. The map's own keys
// are in viewport.stet, since they only work while it has the focus.
import widgets/shortcuts { Command }
import ./attention
import ./clock { Pace }
import ./help
import ./orders
import ./pointer
import ./session

type Action = pause | pace(Pace) | kind | autopilot | let_go | help

pub const commands: List<Command<Action>> = [
  Command { id: :pause, label: "Pause or go on", keys: "p" },
  Command { id: :pace(:normal), label: "Normal speed", keys: "1" },
  Command { id: :pace(:fast), label: "Fast", keys: "2" },
  Command { id: :pace(:fastest), label: "Fastest", keys: "3" },
  Command { id: :kind, label: "Jet or commuter", keys: "k" },
  Command { id: :autopilot, label: "Autopilot", keys: "a" },
  Command { id: :let_go, label: "Let go of a route or a city", keys: "escape" },
  Command { id: :help, label: "How to play", keys: "?" },
]

var listener = shortcuts.Listener()

// A click gives a control the focus too. The browser's :focus-visible tells the two apart only as
// the focus arrives, since any shortcut turns it on afterward.
var was_focus_moved_by_keys = true

// This hears each key, wherever on the page the focus is.
pub fn hear_key(event: KeyEvent) {
  // Tab leads into the card that was chosen, and not into one that the mouse has strayed onto.
  if event.key == "Tab" {
    @was_focus_moved_by_keys = true
    attention.return_to_pinned()
  }

  if @listener.press(event, commands) is some(chosen) { run_shortcut(chosen) }
}

fn run_shortcut(chosen: Action) {
  match chosen {
    :pause => clock.set_pace(if clock.pace == :paused { :normal } else { :paused })
    :pace(pace) => clock.set_pace(pace)
    :kind => orders.choose_kind(orders.chosen_kind.other())
    :autopilot => orders.give(:autopilot(not session.game.has_autopilot))
    :let_go => {
      pointer.drop_sketch()
      attention.pin(none)
    }
    :help => help.open()
  }
}

// A row of tabs moves the focus by the arrows, and doesn't let the page hear those.
pub fn hear_focus_in_tabs() {
  if is_match(":focus-visible") { @was_focus_moved_by_keys = true }
}

pub fn hear_press() { @was_focus_moved_by_keys = false }

// The player is in a field, or on a control that they reached by keys. This asks the browser, since
// a control that's removed, hidden or disabled may lose the focus with no event.
pub fn is_in_use() -> Bool {
  is_match("[role=combobox]:focus") or (@was_focus_moved_by_keys and is_match("main :focus"))
}

fn is_match(selector: Str) -> Bool { not Window.find(selector, "id").is_empty() }
