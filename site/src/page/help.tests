import test_tabs { becomes_true, css, open_blank_tab, wait }
import ../helpers/tabs { clock_shown, open_paused, score_shown, score_written, start_new_map }
import ../world/game { Game }
import ../world/maps { fair_seeds }

with test_tabs

test "the keys run the clock and the autopilot, and let go of a route" {
  tab = open_paused()
  tab.press("2")
  expect tab.attribute("Fast", "aria-pressed") == "true"
  tab.press("p")
  expect tab.attribute("Pause", "aria-pressed") == "true"
  tab.press("a")
  expect tab.is_checked("Autopilot")

  tab.click("Vesper – Zenna")
  expect tab.is_visible("Add a jet")
  tab.press("escape")
  expect not tab.is_visible("Add a jet")
}

test "the clock stops while the help is open" {
  tab = open_paused()
  tab.click("Fast")
  tab.click("How to play")
  wait(5s)
  expect tab.texts(css(".time")) == ["19:00"]
  expect tab.has_text(css("dialog"), "Carry more travelers in a week")
  tab.click("Back to the map")
  expect tab.count(css("dialog")) == 0 and tab.attribute("Fast", "aria-pressed") == "true"
}

test "the help gives the keys that zoom and move the map" {
  tab = open_paused()
  tab.press("?")
  expect tab.has_text(
    css("dialog"),
    "Tab to the map, zoom with + and −, and move it with the arrows.",
  )
}

test "the help says when each kind pays, and gives the key that chooses one" {
  tab = open_paused()
  tab.press("?")
  for words in [
    "24 seats, and pays where flights fill",
    "10 each, and pay where",
    "Jet or commuter",
  ] {
    expect tab.has_text(css("dialog"), words)
  }
}

test "the help says that a route's planes can be swapped" {
  tab = open_paused()
  tab.press("?")
  expect tab.has_text(css("dialog"), "Swap a route's planes from its card")
}

test "on a small screen, the help opens at its beginning" {
  tab = open_paused()
  tab.resize(390, 640)
  tab.click("How to play")
  expect tab.bounding_box(css("dialog h2")).y >= tab.bounding_box(css("dialog")).y
}

test "on a screen that's too low for it, each of the page's dialogs opens at its heading" {
  set_time_limit(120s)
  tab = open_paused()
  tab.resize(640, 260)
  for opener in ["Fastest", "New map", "How to play"] {
    tab.click(opener)
    expect becomes_true(70s, () => tab.count(css("dialog")) == 1)
    expect (opener, tab.bounding_box(css("dialog h2")).y >= tab.bounding_box(css("dialog")).y)
      == (opener, true)
    tab.press("escape")
  }
}

test "the hint goes once a plane has been put to work" {
  tab = open_paused()
  expect tab.count(css(".hint")) == 1
  tab.click("Vesper – Zenna")
  tab.click("Add a jet")
  expect tab.count(css(".hint")) == 0
}

test "a new map is only started once the player agrees" {
  tab = open_paused()
  tab.click("New map")
  tab.click("Cancel")
  expect tab.is_visible("Vesper – Zenna")
  start_new_map(tab)
  expect not tab.is_visible("Vesper – Zenna") and tab.is_visible("3 spare jets")
}

test "New map deals the fair maps in their order, and then the first again" {
  set_time_limit(120s)
  tab = open_paused()
  for seed in fair_seeds[1..] + [1] {
    start_new_map(tab)
    expect score_shown(tab) == score_written(Game.new(seed))
  }
}

test "a player who thinks better of a new map has lost none of their week" {
  tab = open_paused()
  tab.click("Fastest")
  tab.click("New map")
  wait(5s)
  tab.click("Cancel")
  expect clock_shown(tab) == ["19:00", "Day 1 of 7"]
}

test "whichever dialog the player opens, the clock stops, and then goes on as it was" {
  set_time_limit(120s)
  tab = open_paused()

  // A button that's added beside these has to be tried too.
  openers = ["How to play", "New map"]
  expect tab.count(css("aside > header button")) == openers.size
  for pace in Pace.all {
    for opener in openers {
      tab.click(pace.label)
      tab.click(opener)
      time = tab.texts(css(".time"))
      wait(2s)
      expect tab.count(css("dialog")) == 1 and tab.texts(css(".time")) == time
      tab.press("escape")
      expect tab.count(css("dialog")) == 0 and tab.attribute(pace.label, "aria-pressed") == "true"
    }
  }
}

test "on a phone, the panel goes under the map" {
  tab = open_blank_tab()
  tab.resize(390, 800)
  tab.visit("/")
  (map, panel) = (tab.bounding_box(css(".map")), tab.bounding_box(css("aside")))
  expect map.width == 390.0 and panel.width == 390.0 and not map.overlaps(panel)
  expect not tab.overflows_horizontally(css("aside"))
}

test "clicking and typing at random breaks nothing" {
  set_time_limit(120s)
  open_paused().run_random_steps(40)
}
