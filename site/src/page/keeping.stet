// Keeps the week in the browser. It's one text under one key, so two tabs' weeks can't get mixed.
import widgets/toasts
import ../world/game { Game }
import ../world/saved_week

const key = "week"

// What this tab last saved or restored.
var own_text: Text? = none
var has_warned = false

// It's none if there's no week to go on with.
pub fn restore() -> Game? {
  text = try Storage.get(:local, key)
  game = saved_week.restore(text) else {
    toasts.show("Your week couldn't be restored.", kind: :warning, duration: 0s)
    return none
  }

  @own_text = text
  toasts.show("Your week was restored. It's paused.")
  game
}

pub fn save(game: Game) {
  text = saved_week.write(game) else return

  // Another tab may have saved since, and a week that hasn't changed shouldn't replace that one.
  if text == @own_text { return }
  if Storage.set(:local, key, text) { @own_text = text } else { handle_failed_save() }
}

// The earlier save lacks what has happened since, so it mustn't come back as the week that was
// left.
fn handle_failed_save() {
  if Storage.get(:local, key) == @own_text.take() { _ = Storage.set(:local, key, none) }
  if not replace(edit @has_warned, true) {
    toasts.show("Your week isn't being saved.", kind: :warning, duration: 0s)
  }
}
