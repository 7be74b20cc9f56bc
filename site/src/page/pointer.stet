// What the mouse and fingers do on the map. A drag from a city draws a route, and any other drag
// moves the map.
import shading { Vec2, vec2 }
import extra/gestures
import ../draw/routes { Sketch }
import ../rules/basics { CityId, Route }
import ../world/focus { Focus }
import ./attention
import ./figures
import ./orders
import ./picking
import ./session
import ./viewport

var pointers = gestures.Pointers.new()

// The city that the pointer went down on.
var grabbed: CityId? = none

pub var sketch: Sketch? = none

pub fn press(event: PointerEvent) {
  if event.button != 0 { return }
  @pointers.press(event)
  @grabbed = if @pointers.count() == 1 { city_under(event) } else { none }
  @sketch = none
}

pub fn move(event: PointerEvent) {
  if @pointers.move(event) is some(motion) {
    if @grabbed is some(from) { stretch_sketch(from, event) } else { viewport.follow(motion) }
  } else if @pointers.count() == 0 {
    attention.hover(focus_under(event))
  }
}

pub fn lift(event: PointerEvent) {
  if @pointers.lift(event) { attention.pin(focus_under(event)) }
  if @sketch?.route is some(route) { orders.give(:add_plane(route, orders.chosen_kind)) }
  drop_sketch()
}

pub fn cancel(event: PointerEvent) {
  @pointers.cancel(event)
  drop_sketch()
}

pub fn drop_sketch() { (@grabbed, @sketch) = (none, none) }

// The line snaps to any other city that the pointer comes near.
fn stretch_sketch(from: CityId, event: PointerEvent) {
  attention.pin(none)
  target = city_under(event) else from
  route = Route.between(from, target)
  cities = session.atlas.cities
  to = if route is none { viewport.camera.to_map(pixel_of(event)) } else { cities[target].at }
  @sketch = Sketch { from: cities[from].at, to, route }
}

fn pixel_of(event: PointerEvent) -> Vec2 { vec2(F32(event.x), F32(event.y)) }

fn city_under(event: PointerEvent) -> CityId? {
  picking.city_at(session.atlas, viewport.camera, pixel_of(event))
}

fn focus_under(event: PointerEvent) -> Focus? {
  picking.focus_at(session.atlas, figures.traffic.services.keys(), viewport.camera, pixel_of(event))
}
