// What the player is looking at.
import ../draw/stage { Emphasis }
import ../rules/basics { Airline }
import ../world/focus { Feed, Focus }
import ./session

var hovered: Focus? = none
pub var pinned: Focus? = none
pub var featured = Airline.player

// What's pinned comes back into view when the pointer moves off whatever else it's on.
pub live current = still_there(@hovered) else still_there(@pinned)
pub live emphasis = Emphasis { featured: @featured, focus: @current }

// The routes that the one in focus feeds. The journal changes at every frame, so this is worked
// out along with the other figures, and isn't a live value.
pub var feeds: List<Feed> = []

task follow_focus {
  restart on @current, session.edition

  journal = session.game.airways.journal
  @feeds = if @current is some(:service(service)) { focus.feeds(journal, service) } else { [] }
}

pub fn hover(target: Focus?) { @hovered = target }

pub fn pin(target: Focus?) { (@pinned, @hovered) = (target, none) }

pub fn feature(airline: Airline) { @featured = airline }

fn still_there(target: Focus?) -> Focus? {
  if target is some(:service(service)) and not session.traffic.services.has(service) { return none }
  target
}
