// The orders that the player gives from the page, and why one may be refused.
import widgets/toasts
import ../rules/kinds { Kind }
import ../world/game { Command }
import ./figures
import ./hint
import ./keeping
import ./session
import ./words { Refusal }

// The kind of plane that a drag or a city's card adds.
pub var chosen_kind = Kind.jet

pub fn choose_kind(kind: Kind) { @chosen_kind = kind }

// Returns false if the order is refused. Nothing is saved then, since a save may replace another
// tab's week.
pub fn give(command: Command) -> ignorable Bool {
  if not session.give(command) {
    // The page offers the other orders only where they can be obeyed.
    if command is :add_plane(_, kind) and refusal(kind) is some(why) {
      toasts.show("{why.reason}. {why.advice}.", kind: :warning)
    }

    return false
  }

  if command is not :remove_plane(_, _) { hint.dismiss() }
  keeping.save(session.game)

  // The switch moves no plane, so it changes no figure.
  if command is not :autopilot(_) { figures.refresh() }
  true
}

// Why the player can't add a plane of this kind just now. It's none if they can.
pub fn refusal(kind: Kind) -> Refusal? {
  airways = session.game.airways
  time = airways.can_add_from(:player, kind) else return words.too_few_spare(session.spare_planes)
  if time == airways.now { none } else { words.wait_to_trade(kind, time) }
}
