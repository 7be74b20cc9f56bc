import shading { vec2 }

type Percent = Int where 0 <= it <= 100

test "however the map is zoomed and moved, the pointer finds just the cities that are in its frame" (
  closer: Percent,
  across: Percent,
  down: Percent,
) {
  (atlas, size, zoom) = (Atlas.new(1), vec2(760, 560), 1 + F32(closer) / 25)
  shift = size * vec2(F32(across), F32(down)) * ((1 - zoom) / 100)
  camera = Camera.fitting(size).zoomed(shift, zoom)
  for id, city in atlas.cities {
    at = camera.to_screen(city.at)
    is_in_sight = 0 <= at.x <= 760 and 0 <= at.y <= 560
    expect city_at(atlas, camera, at) == if is_in_sight { some(id) } else { none }
  }
}
