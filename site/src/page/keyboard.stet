// Whether the player is working with the keys, so that the mouse has to keep out of the way.

// A click gives a control the focus too. The browser's :focus-visible tells the two apart only as
// the focus arrives, since any shortcut turns it on afterward.
var was_focus_moved_by_keys = true

pub fn hear_key(event: KeyEvent) {
  if event.key == "Tab" { @was_focus_moved_by_keys = true }
}

// A row of tabs moves the focus by the arrows, and doesn't let the page hear those.
pub fn hear_focus_in_tabs() {
  if is_match(":focus-visible") { @was_focus_moved_by_keys = true }
}

pub fn hear_press() { @was_focus_moved_by_keys = false }

// The player is in a field, or on a control that they reached by keys. This asks the browser, since
// a control that's removed, hidden or disabled may lose the focus with no event.
pub fn is_in_use() -> Bool {
  is_match("[role=combobox]:focus") or (@was_focus_moved_by_keys and is_match("main :focus"))
}

fn is_match(selector: Str) -> Bool { not Window.find(selector, "id").is_empty() }
