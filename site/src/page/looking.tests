// Helpers for the tests that open the page and look at its picture.
import shading { Vec2, vec2 }
import test_tabs { BrowserTab, TestColor, css, open_blank_tab, wait }
import ../draw/arc { Arc }
import ../draw/camera { Camera }
import ../rules/basics { Airline, CityId }
import ../world/atlas { Atlas }

pub fn canvas() -> Text { css("canvas") }

// The test's GPU is drawn in software, so it only draws when `develop` asks.
pub fn open_map(
  width: Int = 1100,
  height: Int = 560,
  is_paused: Bool = false,
  browser: Str = "tab",
) -> BrowserTab {
  tab = open_blank_tab(browser: browser)
  tab.add_gpu()
  tab.resize(width, height)
  tab.set_frame_rate(10)
  tab.visit("/")
  if is_paused { tab.click("Pause") }
  develop(tab)
  tab
}

pub fn develop(tab: BrowserTab) {
  tab.set_gpu_drawing(true)
  wait(200ms)
  tab.set_gpu_drawing(false)
}

pub fn camera_of(tab: BrowserTab) -> Camera {
  frame = tab.bounding_box(canvas())
  Camera.fitting(vec2(F32(frame.width), F32(frame.height)))
}

pub fn place_of(tab: BrowserTab, city: CityId) -> Vec2 {
  camera_of(tab).to_screen(Atlas.new(1).cities[city].at)
}

pub fn color_at(tab: BrowserTab, at: Vec2) -> TestColor {
  tab.color_at(canvas(), F64(at.x), F64(at.y))
}

pub fn is_close(a: TestColor, b: TestColor) -> Bool {
  (a.r - b.r).abs() + (a.g - b.g).abs() + (a.b - b.b).abs() < 12
}

pub fn brightness(color: TestColor) -> Int { color.r + color.g + color.b }

pub fn point_at(tab: BrowserTab, at: Vec2) { tab.point_at(canvas(), F64(at.x), F64(at.y)) }

pub fn arc_of(tab: BrowserTab, airline: Airline, from: CityId, to: CityId) -> Arc {
  Arc.between(Atlas.new(1), airline, from, to).on_screen(camera_of(tab))
}

// The colors along the middle of an arc, `offset` pixels to its right.
pub fn colors_along(tab: BrowserTab, arc: Arc, offset: F32) -> List<TestColor> {
  List.filled_by(12, k => color_at(tab, arc.beside(0.3 + F32(k) * 0.03, offset)))
}

pub fn click_at(tab: BrowserTab, at: Vec2) {
  point_at(tab, at)
  tab.pointer_down()
  tab.pointer_up()
}
