import test_tabs { css, wait }
import ../helpers/playing { clock_shown, open_paused }

with test_tabs

test "the clock stands still when paused, and runs at the speed that's chosen" {
  tab = open_paused()
  wait(5s)
  expect clock_shown(tab) == ["19:00", "Day 1 of 7"]
  tab.click("Normal speed")
  wait(4500ms)
  expect clock_shown(tab) == ["20:00", "Day 1 of 7"]
  tab.click("Fast")
  wait(8s)
  expect clock_shown(tab) == ["02:00", "Day 2 of 7"]
  expect tab.texts(css(".fleet p")) == ["4 spare jets · new jet at 08:00"]
}

test "the clock shows the exact minute while it's stopped, by a pause or by a dialog" {
  tab = open_paused()
  tab.click("Normal speed")
  wait(1100ms)
  expect tab.texts(css(".time")) == ["19:10"]
  tab.click(each("Pause", "How to play"))
  expect tab.texts(css(".time")) == ["19:16"]
}

test "the clock stops while the help is open" {
  tab = open_paused()
  tab.click("Fast")
  tab.click("How to play")
  wait(5s)
  expect tab.texts(css(".time")) == ["19:00"]
  expect tab.has_text(css("dialog"), "Carry more travelers in a week")
  tab.click("Back to the map")
  expect tab.count(css("dialog")) == 0 and tab.attribute("Fast", "aria-pressed") == "true"
}

test "whichever dialog the player opens, the clock stops, and then goes on as it was" {
  set_time_limit(120s)
  tab = open_paused()

  // A button that's added beside these has to be tried too.
  openers = ["How to play", "New map"]
  expect tab.count(css("aside > header button")) == openers.size
  for pace in Pace.all {
    for opener in openers {
      tab.click(pace.label)
      tab.click(opener)
      time = tab.texts(css(".time"))
      wait(2s)
      expect tab.count(css("dialog")) == 1 and tab.texts(css(".time")) == time
      tab.press("escape")
      expect tab.count(css("dialog")) == 0 and tab.attribute(pace.label, "aria-pressed") == "true"
    }
  }
}
