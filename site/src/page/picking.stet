// What's under the pointer.
import shading { Vec2 }
import ../draw/camera { Camera }
import ../draw/routes
import ../rules/basics { CityId, city_count }
import ../world/atlas { Atlas }
import ../world/focus { Focus }
import ../world/traffic { Service }

// How near, in pixels, the pointer has to come.
const city_reach: F32 = 20
const route_reach: F32 = 9

pub fn city_at(atlas: Atlas, camera: Camera, pixel: Vec2) -> CityId? {
  // A drag is followed beyond the frame, where a zoomed map has cities that can't be seen.
  if not (0 <= pixel.x <= camera.size.x and 0 <= pixel.y <= camera.size.y) { return none }

  ids: List<CityId> = List.filled_by(city_count, id => id)
  nearest(
    ids,
    city_reach * camera.mark_scale(),
    id => (camera.to_screen(atlas.cities[id].at) - pixel).length(),
  )
}

// A city hides the routes that meet at it.
pub fn focus_at(atlas: Atlas, services: [Service], camera: Camera, pixel: Vec2) -> Focus? {
  if city_at(atlas, camera, pixel) is some(city) { return Focus.city(city) }
  Focus.service(
    try nearest(
      services,
      route_reach,
      each => routes.arc_of(atlas, each).on_screen(camera).distance_to(pixel),
    )
  )
}

fn nearest<T: Copy>(items: [T], reach: F32, distance: fn(T) -> F32) -> T? {
  var best: T? = none, least = reach
  for item in items {
    if distance(item) < least { (best, least) = (item, distance(item)) }
  }

  best
}
