// What the player is looking at.
import ../draw/stage { Emphasis }
import ../rules/basics { Airline, CityId }
import ../world/cabin { Cabin }
import ../world/focus { Feed, Focus, Want }
import ./session

var hovered: Focus? = none
pub var pinned: Focus? = none
pub var featured = Airline.player

// What's pinned comes back into view when the pointer moves off whatever else it's on.
pub live current = still_there(@hovered) else still_there(@pinned)
pub live emphasis = Emphasis { featured: @featured, focus: @current }

// What the journal says about the focus. The journal changes at every frame, so these aren't live
// values, and are worked out only as often as the other figures are.
pub var feeds: List<Feed> = []
pub var cabin: Cabin? = none
pub var wants: List<Want> = []
var wants_of: CityId? = none

task follow_focus {
  restart on @current, session.edition

  airways = session.game.airways
  service = if @current is some(:service(found)) { found } else { none }
  @feeds = service.map(each => focus.feeds(airways.journal, each)) else []
  @cabin = if service is some(each) { Cabin.of(airways, each) } else { none }
  if @current is some(:city(city)) { update_wants(city) } else { @wants_of = none }
}

// While one city is in view its rows keep their order, so that no button moves as it's being
// pressed.
fn update_wants(city: CityId) {
  order = if @wants_of == city { @wants.map(want => want.to) } else { [] }
  latest = focus.wants(session.game.airways.journal, city)
  (@wants, @wants_of) = (latest.sorted_by(want => order.find(want.to) else order.size), city)
}

pub fn hover(target: Focus?) { @hovered = target }

pub fn pin(target: Focus?) { (@pinned, @hovered) = (target, none) }

pub fn feature(airline: Airline) { @featured = airline }

fn still_there(target: Focus?) -> Focus? {
  if target is some(:service(service)) and not session.traffic.services.has(service) { return none }
  target
}
