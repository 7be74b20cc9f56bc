import shading { vec2 }
import test_tabs { css, open_tab, wait }
import ./page/looking {
  brightness, camera_of, canvas, color_at, develop, open_map, place_of, point_at,
}
import ./world/atlas { Atlas }

with test_tabs

test "the map shows sea, land, and each city in its color above its name" {
  set_time_limit(120s)
  tab = open_map()
  (sea, land) = (color_at(tab, vec2(4, 4)), color_at(tab, place_of(tab, 1) + vec2(14, -14)))
  expect sea.b > sea.g > sea.r and land.g > sea.g + 10

  (west, east) = (color_at(tab, place_of(tab, 0)), color_at(tab, place_of(tab, 1)))
  expect west.r > west.g + 60 and east.g > east.r + 60

  name = tab.bounding_box(css(".city", text: Atlas.new(1).cities[0].name))
  expect (name.x + name.width / 2.0 - F64(place_of(tab, 0).x)).abs() < 1.0
  expect 5.0 < name.y - F64(place_of(tab, 0).y) < 20.0
  expect tab.count(css(".city")) == 40
}

test "the map comes back after the GPU has been lost" {
  set_time_limit(120s)
  tab = open_map()
  before = color_at(tab, place_of(tab, 0))
  tab.lose_gpu(missing_for: 3s)
  wait(2500ms)
  expect tab.is_visible("The map needs a browser that has WebGPU.")
  wait(3s)
  develop(tab)
  expect color_at(tab, place_of(tab, 0)) == before
}
