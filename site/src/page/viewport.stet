// The part of the map that's in view.
import shading { Vec2, vec2 }
import extra/gestures { Motion, Placement }
import ../draw/camera { Camera }

var size = vec2(960, 700)
var placement = Placement {}

pub live camera =
  Camera.fitting(@size).zoomed(vec2(F32(@placement.x), F32(@placement.y)), F32(@placement.scale))

pub fn resize(to: Vec2) {
  if to != @size and to.x > 0 and to.y > 0 { (@size, @placement) = (to, Placement {}) }
}

// The map can't be dragged out of its frame.
pub fn follow(motion: Motion) {
  @placement.follow(motion, min_scale: 1.0, max_scale: 5.0)
  @placement.x = @placement.x.clamp(F64(@size.x) * (1.0 - @placement.scale), 0.0)
  @placement.y = @placement.y.clamp(F64(@size.y) * (1.0 - @placement.scale), 0.0)
}

// The arrows move the map, and + and - zoom it.
pub fn follow_key(event: KeyEvent) {
  if gestures.key(event, F64(@size.x), F64(@size.y)) is some(motion) { follow(motion) }
}
