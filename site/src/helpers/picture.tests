// Helpers for the tests that look at the map, or point at it.
import shading { Vec2, vec2 }
import test_tabs { BrowserTab, TestColor, css, open_blank_tab, wait }
import ../draw/arc { Arc }
import ../draw/camera { Camera }
import ../rules/basics { Airline, CityId }
import ../world/atlas { Atlas }
import ./games { city_named }

// No city or route is near this corner of the map.
pub const sea = vec2(4, 4)

pub fn canvas() -> Text { css("canvas") }

// The test's GPU is drawn in software, so it only draws when `develop` asks. Even so, a test that
// calls this takes from 15 seconds to two minutes on a busy four-core machine. Give it
// `set_time_limit(480s)`, which leaves room for a slower one. Stet only takes that as a literal in
// the test itself, so it can't be set here, or given a name.
pub fn open_map(
  width: Int = 1100,
  height: Int = 560,
  is_paused: Bool = false,
  browser: Str = "tab",
) -> BrowserTab {
  tab = open_blank_tab(browser: browser)
  tab.add_gpu()
  tab.resize(width, height)
  tab.set_frame_rate(10)
  tab.visit("/")
  if is_paused { tab.click("Pause") }
  develop(tab)
  tab
}

pub fn develop(tab: BrowserTab) {
  tab.set_gpu_drawing(true)
  wait(200ms)
  tab.set_gpu_drawing(false)
}

pub fn camera_of(tab: BrowserTab) -> Camera {
  frame = tab.bounding_box(canvas())
  Camera.fitting(vec2(F32(frame.width), F32(frame.height)))
}

pub fn place_of(tab: BrowserTab, city: CityId) -> Vec2 {
  camera_of(tab).to_screen(Atlas.new(1).cities[city].at)
}

pub fn on_city(tab: BrowserTab, name: Str) -> Vec2 { place_of(tab, city_named(Atlas.new(1), name)) }

// A place on the player's route from Vesper to this city.
pub fn on_spoke(tab: BrowserTab, name: Str) -> Vec2 {
  arc_of(tab, :player, 0, city_named(Atlas.new(1), name)).point(0.6)
}

// Just above a city's name, wherever the map has been moved to.
pub fn above(tab: BrowserTab, name: Str) -> Vec2 {
  label = tab.bounding_box(css(".city", text: name))
  vec2(F32(label.x + label.width / 2.0), F32(label.y - 10.0))
}

pub fn color_at(tab: BrowserTab, at: Vec2) -> TestColor {
  tab.color_at(canvas(), F64(at.x), F64(at.y))
}

pub fn is_close(a: TestColor, b: TestColor) -> Bool {
  (a.r - b.r).abs() + (a.g - b.g).abs() + (a.b - b.b).abs() < 12
}

pub fn brightness(color: TestColor) -> Int { color.r + color.g + color.b }

pub fn arc_of(tab: BrowserTab, airline: Airline, from: CityId, to: CityId) -> Arc {
  Arc.between(Atlas.new(1), airline, from, to).on_screen(camera_of(tab))
}

// The colors along the middle of an arc, `offset` pixels to its right.
pub fn colors_along(tab: BrowserTab, arc: Arc, offset: F32) -> List<TestColor> {
  List.filled_by(12, k => color_at(tab, arc.beside(0.3 + F32(k) * 0.03, offset)))
}

// ## The mouse

// `over` is what the place is measured from. It has to be the whole page for a place off the map.
pub fn point_at(tab: BrowserTab, at: Vec2, over: Str = "canvas") {
  tab.point_at(css(over), F64(at.x), F64(at.y))
}

pub fn click_at(tab: BrowserTab, at: Vec2) {
  point_at(tab, at)
  tab.pointer_down()
  tab.pointer_up()
}

// The button stays down until `tab.pointer_up()`.
pub fn hold_drag(tab: BrowserTab, from: Vec2, to: Vec2, over: Str = "canvas") {
  point_at(tab, from, over: over)
  tab.pointer_down()
  point_at(tab, to, over: over)
}

pub fn drag(tab: BrowserTab, from: Vec2, to: Vec2, over: Str = "canvas") {
  hold_drag(tab, from, to, over: over)
  tab.pointer_up()
}
