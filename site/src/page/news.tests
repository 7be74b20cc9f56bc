import test_tabs { css, wait }
import ../helpers/playing { clock_shown, open_paused, play_fast }
import ../rules/basics { Route }

const alder = Route { low: 0, high: 1 }
const orrin = Route { low: 0, high: 2 }

test "the news says which kind of plane each move is about" {
  atlas = Atlas.new(1)
  all: List<News> = [
    :delivery,
    :moved(:rival, [:add(:commuter, alder)]),
    :moved(:rival, [:remove(:jet, orrin)]),
    :moved(:player, [:transfer(:jet, alder, orrin)]),
    :moved(:rival, [:add(:jet, orrin), :add(:commuter, alder), :add(:commuter, orrin)]),
    :moved(:rival, [:add(:jet, orrin), :add(:jet, orrin)]),
  ]

  expect all.map(news => headline(news, atlas)) == [
    "Each airline has a new jet.",
    "The rival puts a commuter on Vesper – Alder.",
    "The rival takes a jet off Vesper – Orrin to trade it.",
    "Your autopilot moves a jet from Vesper – Alder to Vesper – Orrin.",
    "The rival puts a jet on Vesper – Orrin and puts 2 commuters on Vesper – Alder and Vesper – Orrin.",
    "The rival puts 2 jets on Vesper – Orrin.",
  ]
}

test "the news tells of the rival's moves and of a festival" with test_tabs {
  tab = open_paused()
  tab.click("Fast")
  wait(4s)
  expect tab.has_text(css(".news"), "21:00 The rival puts 6 commuters on ")
  wait(4s)
  expect tab.has_text(css(".news"), "00:00 Crowds are heading to ")
}

test "the news has the last three lines, from the oldest, and none after a reload" with test_tabs {
  tab = open_paused()
  play_fast(tab, 2500ms)
  [time, date] = clock_shown(tab) else panic("the clock has a time and a day")
  expect time.starts_with("01:") and date == "Day 2 of 7"
  expect tab.texts(css(".news p")) == [
    "00:00 Crowds are heading to Ulva for a day's festival.",
    "00:00 Each airline has a new jet.",
    "01:00 The rival puts 2 commuters on Alder – Solvay and Vesper – Alder.",
  ]

  tab.reload()
  expect clock_shown(tab) == [time, date] and tab.count(css(".news p")) == 0
}
