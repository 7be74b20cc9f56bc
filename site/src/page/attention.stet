// What the player is looking at.
import ../draw/stage { Emphasis }
import ../rules/basics { Airline }
import ../world/focus { Focus }
import ./figures
import ./keyboard

var hovered: Focus? = none
pub var pinned: Focus? = none
pub var featured = Airline.player

// What's pinned comes back into view when the pointer moves off whatever else it's on.
pub live current = still_there(@hovered) else still_there(@pinned)
pub live service = if @current is some(:service(found)) { some(found) } else { none }
pub live emphasis = Emphasis { featured: @featured, focus: @current }

// Otherwise a closed route's card would come back if the route were opened again.
task let_go_of_closed_route {
  restart on @current, figures.edition

  @pinned = still_there(@pinned)
}

// Another card would take away the control that the keys are on.
pub fn hover(target: Focus?) {
  if not keyboard.is_in_use() { @hovered = target }
}

pub fn return_to_pinned() {
  if @pinned is not none { @hovered = none }
}

pub fn pin(target: Focus?) { (@pinned, @hovered) = (target, none) }

pub fn feature(airline: Airline) { @featured = airline }

fn still_there(target: Focus?) -> Focus? {
  if target is some(:service(flown)) and not figures.traffic.services.has(flown) { return none }
  target
}
