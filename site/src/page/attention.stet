// What the player is looking at.
import ../draw/routes { wants_shown }
import ../draw/stage { Emphasis }
import ../rules/basics { Airline, CityId }
import ../world/cabin { Cabin }
import ../world/focus { Feed, Focus, Want }
import ../world/forecast { Forecast, Prospect }
import ./figures
import ./keyboard
import ./session

var hovered: Focus? = none
pub var pinned: Focus? = none
pub var featured = Airline.player

// What's pinned comes back into view when the pointer moves off whatever else it's on.
pub live current = still_there(@hovered) else still_there(@pinned)
pub live emphasis = Emphasis { featured: @featured, focus: @current }

// What the journal says about the focus. The journal changes at every frame, so these aren't live
// values, and are worked out only as often as the other figures are.
pub var feeds: List<Feed> = []
pub var cabin: Cabin? = none
pub var prospects: List<Prospect> = []
pub var wants: List<Want> = []
var wants_of: CityId? = none
var is_pointing_at_wants = false

task follow_focus {
  restart on @current, figures.edition, @is_pointing_at_wants

  // A route that has closed is let go, or its card would come back if it were opened again.
  @pinned = still_there(@pinned)

  airways = session.game.airways
  service = if @current is some(:service(found)) { found } else { none }
  @feeds =
    service.map(each => focus.feeds(airways.journal, figures.traffic.services.keys(), each)) else []
  @cabin = if service is some(each) { Cabin.of(airways, each) } else { none }
  @prospects = if service is some(each) and each.airline == :player {
    Forecast.new(airways, :player).prospects(each.route)
  } else {
    []
  }

  some(:city(city)) = copy @current else {
    @wants_of = none
    return
  }

  // A row catches up once the focus has left it, even while the clock is stopped.
  loop {
    update_wants(city)
    await Window.wait_for_match(".wants :focus")
  }
}

// While one city is in view no row moves, and none is replaced under the pointer or the focus, so
// that a button stays put as it's being pressed.
fn update_wants(city: CityId) {
  if @wants_of != city {
    (@wants, @wants_of, @is_pointing_at_wants) = ([], city, false)
  }

  shown = @wants.map(want => want.to)
  focused = Window.find(".wants button", "id").find_where(button => button.1)
  held = shown.filter(to => @is_pointing_at_wants or shown.find(to) == focused)
  latest = focus.wants(session.game.airways.journal, city, held: held)
  @wants = focus.in_rows(latest[..min(latest.size, wants_shown)], shown)
}

pub fn point_at_wants(is_pointing: Bool) { @is_pointing_at_wants = is_pointing }

// Another card would take away the control that the keys are on.
pub fn hover(target: Focus?) {
  if not keyboard.is_in_use() { @hovered = target }
}

pub fn return_to_pinned() {
  if @pinned is not none { @hovered = none }
}

pub fn pin(target: Focus?) { (@pinned, @hovered) = (target, none) }

pub fn feature(airline: Airline) { @featured = airline }

fn still_there(target: Focus?) -> Focus? {
  if target is some(:service(service)) and not figures.traffic.services.has(service) { return none }
  target
}
