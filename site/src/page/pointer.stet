// What the mouse and fingers do on the map.
import shading { Vec2, vec2 }
import extra/gestures
import ../world/focus { Focus }
import ./attention
import ./picking
import ./session
import ./viewport

var pointers = gestures.Pointers.new()

pub fn press(event: PointerEvent) {
  if event.button == 0 { @pointers.press(event) }
}

pub fn move(event: PointerEvent) {
  if @pointers.move(event) is some(motion) {
    viewport.follow(motion)
  } else if @pointers.count() == 0 {
    attention.hover(focus_under(event))
  }
}

pub fn lift(event: PointerEvent) {
  if @pointers.lift(event) { attention.pin(focus_under(event)) }
}

pub fn cancel(event: PointerEvent) { @pointers.cancel(event) }

fn place_of(event: PointerEvent) -> Vec2 { vec2(F32(event.x), F32(event.y)) }

fn focus_under(event: PointerEvent) -> Focus? {
  picking.focus_at(session.atlas, session.traffic.services.keys(), viewport.camera, place_of(event))
}
