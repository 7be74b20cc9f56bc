// The keys, while the mouse wanders over the map.
import shading { Vec2, vec2 }
import test_tabs { BrowserTab, css, role, wait }
import ../rules/basics { CityId }
import ../world/atlas { Atlas }
import ./cards { find_city }
import ./looking { arc_of, click_at, open_map, place_of, point_at }
import ./scoreboard { open_paused }

with test_tabs

const sea = vec2(4, 4)
const swap_jet = "Swap a jet for two commuters"

fn city(name: Str) -> CityId {
  Atlas.new(1).cities.find_where(each => each.name == name) else panic("there's no {name}")
}

fn on_city(tab: BrowserTab, name: Str) -> Vec2 { place_of(tab, city(name)) }

fn on_spoke(tab: BrowserTab, name: Str) -> Vec2 { arc_of(tab, :player, 0, city(name)).point(0.6) }

fn heading(tab: BrowserTab) -> List<Text> { tab.texts(css(".details h2")) }

// Unlike `tab.type`, this doesn't put the focus anywhere first.
fn press_letters(tab: BrowserTab, letters: Str) {
  for letter in letters.chars { tab.press("{letter}") }
}

fn tab_to(tab: BrowserTab, target: Str) {
  for _ in 0..60 {
    if tab.is_focused(target) { return }
    tab.press("tab")
  }

  panic("Tab never reaches {target}")
}

test "a city is found, though the mouse crossed another after the click on the field" {
  set_time_limit(240s)
  tab = open_map(is_paused: true)
  tab.click("Find a city")
  point_at(tab, on_city(tab, "Vesper"))
  point_at(tab, sea)
  press_letters(tab, "dovan")
  tab.press("enter")
  expect heading(tab) == ["Dovan"]
  expect not tab.is_checked("Autopilot") and tab.is_visible("3 spare jets")
}

test "Enter opens the route that was typed and swaps the jet that was chosen, wherever the mouse is" {
  set_time_limit(240s)
  tab = open_map(is_paused: true)
  click_at(tab, on_city(tab, "Vesper"))
  tab.type("Fly from Vesper to…", "dov")
  point_at(tab, on_city(tab, "Orrin"))
  tab.press("enter")
  expect heading(tab) == ["Vesper – Dovan"] and tab.is_visible("2 spare jets")
  tab.click("Close")
  expect tab.texts(css("tbody .link")).filter(name => name.contains("Dovan")) == ["Vesper – Dovan"]

  tab.click("Vesper – Pella")
  tab_to(tab, role(:button, swap_jet))
  point_at(tab, on_spoke(tab, "Zenna"))
  tab.press("enter")
  expect heading(tab) == ["Vesper – Pella"]
  expect tab.has_text(css(".awaited"), "2 commuters will join by 00:12")
  tab.click("Close")
  tab.click("Vesper – Zenna")
  expect tab.is_visible("1 jet, leaving every 4 h 08")
}

test "with the mouse alone, a route that's touched shows its card, even after a click on a button" {
  set_time_limit(240s)
  tab = open_map(is_paused: true)
  tab.click("Vesper – Pella")
  tab.click("Add a commuter")
  point_at(tab, on_spoke(tab, "Zenna"))
  expect heading(tab) == ["Vesper – Zenna"]
  point_at(tab, sea)
  expect heading(tab) == ["Vesper – Pella"]
}

test "a city's row stays while it has the focus, though the clock runs" {
  tab = open_paused()
  find_city(tab, "Vesper")
  tab_to(tab, role(:button, "Fly from Vesper to Halden"))
  tab.press("1")
  wait(2s)
  tab.press("enter")
  expect heading(tab) == ["Vesper – Halden"] and tab.has_text(css(".frequency"), "1 jet,")
}
