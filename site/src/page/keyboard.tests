import shading { Vec2, vec2 }
import test_tabs { BrowserTab, css, role, wait }
import ../helpers/picture { click_at, drag, on_city, on_spoke, open_map, point_at, sea }
import ../helpers/playing { card_heading, find_city, open_paused, swap_jet, tab_to }
import ../world/atlas { Atlas }

// The limits of 480s are for the software GPU, as `open_map` explains.
with test_tabs

test "the keys run the clock and the autopilot, and let go of a route" {
  tab = open_paused()
  tab.press("2")
  expect tab.attribute("Fast", "aria-pressed") == "true"
  tab.press("p")
  expect tab.attribute("Pause", "aria-pressed") == "true"
  tab.press("a")
  expect tab.is_checked("Autopilot")

  tab.click("Vesper – Zenna")
  expect tab.is_visible("Add a jet")
  tab.press("escape")
  expect not tab.is_visible("Add a jet")
}

// ## The keys, while the mouse wanders over the map

// Unlike `tab.type`, this doesn't put the focus anywhere first.
fn press_letters(tab: BrowserTab, letters: Str) {
  for letter in letters.chars { tab.press("{letter}") }
}

test "a city is found, though the mouse crossed another after the click on the field" {
  set_time_limit(480s)
  tab = open_map(is_paused: true)
  tab.click("Find a city")
  point_at(tab, on_city(tab, "Vesper"))
  point_at(tab, sea)
  press_letters(tab, "dovan")
  tab.press("enter")
  expect card_heading(tab) == ["Dovan"]
  expect not tab.is_checked("Autopilot") and tab.is_visible("3 spare jets")
}

test "Enter opens the route that was typed and swaps the jet that was chosen, wherever the mouse is" {
  set_time_limit(480s)
  tab = open_map(is_paused: true)
  click_at(tab, on_city(tab, "Vesper"))
  tab.type("Fly from Vesper to…", "dov")
  point_at(tab, on_city(tab, "Orrin"))
  tab.press("enter")
  expect card_heading(tab) == ["Vesper – Dovan"] and tab.is_visible("2 spare jets")
  tab.click("Close")
  expect tab.texts(css("tbody .link")).filter(name => name.contains("Dovan")) == ["Vesper – Dovan"]

  tab.click("Vesper – Pella")
  tab_to(tab, role(:button, swap_jet))
  point_at(tab, on_spoke(tab, "Zenna"))
  tab.press("enter")
  expect card_heading(tab) == ["Vesper – Pella"]
  expect tab.has_text(css(".awaited"), "2 commuters will join by 00:12")
  tab.click("Close")
  tab.click("Vesper – Zenna")
  expect tab.is_visible("1 jet, leaving every 4 h 08")
}

test "with the mouse alone, a route that's touched shows its card, even after a click on a button" {
  set_time_limit(480s)
  tab = open_map(is_paused: true)
  tab.click("Vesper – Pella")
  tab.click("Add a commuter")
  point_at(tab, on_spoke(tab, "Zenna"))
  expect card_heading(tab) == ["Vesper – Zenna"]
  point_at(tab, sea)
  expect card_heading(tab) == ["Vesper – Pella"]
}

test "Tab goes into the card that was chosen, though the mouse had strayed before it" {
  set_time_limit(480s)
  tab = open_map(is_paused: true)
  tab.press_in("Vesper – Pella", "enter")
  point_at(tab, on_spoke(tab, "Zenna"))
  tab_to(tab, role(:button, swap_jet))
  tab.press("enter")
  expect card_heading(tab) == ["Vesper – Pella"]
  expect tab.has_text(css(".awaited"), "2 commuters will join by 00:12")
}

test "a city's row stays while it has the focus, though the clock runs" {
  set_time_limit(120s)
  tab = open_paused()
  find_city(tab, "Vesper")
  tab_to(tab, role(:button, "Fly from Vesper to Halden"))
  tab.press("1")
  wait(2s)
  tab.press("enter")
  expect card_heading(tab) == ["Vesper – Halden"] and tab.has_text(css(".frequency"), "1 jet,")
}

// What the panel says, where the focus is, and what has been typed.
fn place(tab: BrowserTab) -> List<Text> {
  typed = if tab.count(css("[role=combobox]:focus")) == 1 { tab.value(css(":focus")) } else { "" }
  tab.texts(css("aside")) + [tab.name_of(css(":focus")), typed]
}

fn expect_mouse_is_ignored(tab: BrowserTab, spots: [Vec2]) {
  before = place(tab)
  for spot in spots {
    point_at(tab, spot)
    expect place(tab) == before
  }

  tab.hover(css("h1"))
  expect place(tab) == before
}

test "wherever Tab leads, on any card, the mouse leaves the panel, the typing and the focus alone" {
  set_time_limit(480s)
  tab = open_map(is_paused: true)
  spots = [on_city(tab, "Orrin"), on_spoke(tab, "Zenna"), sea]
  for card in ["none", "a route's", "a city's", "one that's only touched"] {
    click_at(tab, sea)
    match card {
      "a route's" => click_at(tab, on_spoke(tab, "Pella"))
      "a city's" => click_at(tab, on_city(tab, "Vesper"))
      "one that's only touched" => point_at(tab, on_city(tab, "Farrow"))
      else => {}
    }

    // The click left the focus on the map, which comes before the panel.
    shown = card_heading(tab)
    last = if card == "a route's" { role(:button, swap_jet) } else { css("[role=combobox]:focus") }
    while tab.count(last) == 0 or not tab.is_focused(last) {
      tab.press("tab")
      if tab.count(css("[role=combobox]:focus")) == 1 { tab.press("v") }
      expect_mouse_is_ignored(tab, spots)
    }

    expect card_heading(tab) == shown and shown.is_empty() == (card == "none")
  }

  // The arrows lead to a control too, and so does Tab to the map itself.
  click_at(tab, sea)
  tab.click("Your routes")
  tab.press("right")
  expect_mouse_is_ignored(tab, spots)
  tab.click("New map")
  tab.press("escape")
  tab.press("shift+tab")
  expect tab.is_focused(css("canvas"))
  expect_mouse_is_ignored(tab, spots)
}

test "a click or a drag takes over from the keys, and a shortcut doesn't take over from the mouse" {
  set_time_limit(480s)
  tab = open_map(is_paused: true)
  (orrin, zenna) = (on_city(tab, "Orrin"), on_spoke(tab, "Zenna"))
  for start in [css("canvas"), role(:button, "Pause"), "Find a city"] {
    for end in [sea, sea + vec2(30, 0)] {
      tab.press("tab")
      tab_to(tab, start)
      drag(tab, sea, end)
      tab.press("k")
      point_at(tab, orrin)
      expect card_heading(tab) == ["Orrin"]
      point_at(tab, sea)
    }
  }

  // A card that the keys held on show goes once the mouse is in use again.
  point_at(tab, orrin)
  tab_to(tab, role(:button, "Jet"))
  tab.click("Pause")
  tab.hover(css("h1"))
  expect card_heading(tab) == []
  tab.click("Your routes")
  tab.press("k")
  point_at(tab, zenna)
  expect card_heading(tab) == ["Vesper – Zenna"]
}

test "neither a button's focus nor a field's text passes from one card to another" {
  set_time_limit(480s)
  tab = open_map(is_paused: true)
  tab.click("Vesper – Pella")
  tab.click("Add a jet")
  point_at(tab, on_spoke(tab, "Zenna"))
  tab.press("enter")
  expect tab.is_visible("1 jet, leaving every 4 h 08") and tab.is_visible("2 spare jets")

  click_at(tab, on_city(tab, "Vesper"))
  tab.type("Fly from Vesper to…", "dov")
  click_at(tab, on_city(tab, "Orrin"))
  expect tab.value("Fly from Orrin to…") == ""
}

fn rows(tab: BrowserTab) -> List<Text> { tab.texts(css(".wants .city-name")) }

// In the smallest city, a day may pass in which nobody wants to go where a row leads.
test "any row of a city's card stays while the player is on it, and catches up afterward" {
  set_time_limit(240s)
  (name, row) = (Atlas.new(1).cities[each(0, 39)].name, each(0, 3, 5))
  tab = open_paused()
  find_city(tab, name)
  to = rows(tab)[row]
  button = role(:button, "Fly from {name} to {to}")
  tab_to(tab, button)
  tab.press("3")
  for _ in 0..12 {
    wait(2s)
    expect rows(tab)[row] == to and tab.is_focused(button)
  }

  tab.press("p")
  tab.focus("Fly from {name} to…")
  left_open = rows(tab).sorted()
  tab.click("Close")
  find_city(tab, name)
  expect left_open == rows(tab).sorted()
}
