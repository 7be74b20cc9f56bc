import test_tabs { BrowserTab, css, open_tab, wait }
import ../world/game { Game }

with test_tabs

pub fn open_paused() -> BrowserTab {
  tab = open_tab("/")
  tab.set_frame_rate(4)
  tab.click("Pause")
  tab
}

test "the panel shows what the market has counted" {
  tab = open_paused()
  tally = Game.new(1).airways.market.tally
  (yours, rivals) = (tally.with_player.with_commas(), tally.with_rival.with_commas())
  expect tab.texts(css(".score dd")) == [yours, rivals]

  // Nine travelers turn up in each minute of the first nineteen hours.
  expect tab.texts(css(".score .shares p")) == [
    "Of 10,260 travelers in the last 24 hours, {yours} chose you, {rivals} the rival and {tally.stayed_home.with_commas()} stayed home.",
  ]
  expect tab.texts(css(".fleet p")) == ["3 spare planes · another at 00:00"]
  expect tab.count(css(".planes > span")) == 12 and tab.count(css(".planes > .spare")) == 3
}

test "the clock stands still when paused, and runs at the speed that's chosen" {
  tab = open_paused()
  wait(5s)
  expect tab.texts(css(".clock p > *")) == ["19:00", "Day 1 of 7"]
  tab.click("Normal speed")
  wait(4500ms)
  expect tab.texts(css(".clock p > *")) == ["20:00", "Day 1 of 7"]
  tab.click("Fast")
  wait(8s)
  expect tab.texts(css(".clock p > *")) == ["02:00", "Day 2 of 7"]
  expect tab.texts(css(".fleet p")) == ["4 spare planes · another at 08:00"]
}

test "the autopilot puts the spare planes to work" {
  tab = open_paused()
  tab.click("Autopilot")
  tab.click("Fastest")
  wait(4s)
  expect tab.has_text(css(".fleet p"), "0 spare planes")
}
