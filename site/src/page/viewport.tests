import shading { vec2 }
import test_tabs { css, wait }
import ../helpers/picture {
  above, camera_of, canvas, color_at, develop, is_close, on_city, open_map, place_of, point_at,
}

// The limits of 480s are for the software GPU, as `open_map` explains.
with test_tabs

test "a pinch zooms the map about the fingers" {
  set_time_limit(480s)
  tab = open_map(is_paused: true)
  (hub, spoke) = (place_of(tab, 0), place_of(tab, 12))
  (hub_color, spoke_color) = (color_at(tab, hub), color_at(tab, spoke))
  strait = camera_of(tab).to_screen(vec2(73, 67))
  water = color_at(tab, strait)
  expect not is_close(color_at(tab, hub.mix(strait, 2)), water)

  // The ground is only painted when the view changes, so the GPU has to be drawing then.
  tab.set_gpu_drawing(true)
  (x, y) = (F64(hub.x), F64(hub.y))
  tab.finger_down(canvas(), x - 40.0, y, finger: 1)
  tab.finger_down(canvas(), x + 40.0, y, finger: 2)
  tab.finger_move(canvas(), x - 80.0, y, finger: 1)
  tab.finger_move(canvas(), x + 80.0, y, finger: 2)
  develop(tab)
  expect color_at(tab, hub) == hub_color and color_at(tab, hub.mix(spoke, 2)) == spoke_color
  expect is_close(color_at(tab, hub.mix(strait, 2)), water)
}

test "the map zooms out again when its frame changes size" {
  set_time_limit(480s)
  tab = open_map(width: 1400, height: 850, is_paused: true)
  (dovan, names) = (above(tab, "Dovan"), tab.bounding_boxes(css(".city")))
  point_at(tab, on_city(tab, "Vesper"))
  tab.scroll_by(canvas(), 0.0, -300.0)
  expect (above(tab, "Dovan") - dovan).length() > 50

  for width in [1300, 1400] {
    tab.resize(width, 850)
    wait(200ms)
  }

  expect above(tab, "Dovan") == dovan and tab.bounding_boxes(css(".city")) == names
}
