import test_tabs { BrowserTab, css, wait }
import ../helpers/games { play_until }
import ../helpers/playing { clock_shown, open_paused, play_fast, score_shown, start_new_map }
import ../rules/basics { day, hour }
import ../world/game { Game }

with test_tabs

fn chosen_kind(tab: BrowserTab) -> List<Text> { tab.texts(css(".fleet [aria-pressed=true]")) }

test "the panel shows what the market has counted" {
  tab = open_paused()
  tally = Game.new(1).airways.market.tally
  (yours, rivals) = (tally.with_player.with_commas(), tally.with_rival.with_commas())
  expect score_shown(tab) == [yours, rivals]

  // Nine travelers turn up in each minute of the first nineteen hours.
  expect tab.texts(css(".score .shares p")) == [
    "Of 10,260 travelers in the last 24 hours, {yours} chose you, {rivals} the rival and {tally.stayed_home.with_commas()} stayed home.",
  ]
  expect tab.texts(css(".fleet p")) == ["3 spare jets · new jet at 00:00"]
  expect tab.count(css(".planes > span")) == 12 and tab.count(css(".planes > .spare")) == 3
}

// On the first day these are the same people, so a slip between the two wouldn't show.
test "on the second day, the score is the season's and the shares are the last 24 hours'" {
  set_time_limit(120s)
  tab = open_paused()
  play_fast(tab, 6s)
  expect clock_shown(tab) == ["10:00", "Day 2 of 7"]

  // A game opens at 19:00, so the first ten hours' travelers are read from its journal.
  var game = Game.new(1), early = Tally()
  for journey in game.airways.journal.journeys {
    if journey.wish.ready < 10 * hour { early.count(journey.airline) }
  }

  play_until(edit game, day + 10 * hour)
  all = game.airways.market.tally
  expect score_shown(tab) == [all.with_player.with_commas(), all.with_rival.with_commas()]

  yours = (all.with_player - early.with_player).with_commas()
  rivals = (all.with_rival - early.with_rival).with_commas()
  home = (all.stayed_home - early.stayed_home).with_commas()
  expect tab.texts(css(".score .shares p")) == [
    "Of 12,960 travelers in the last 24 hours, {yours} chose you, {rivals} the rival and {home} stayed home.",
  ]
}

test "the switch starts at jet, and a button or a key changes it until the next map" {
  tab = open_paused()
  expect chosen_kind(tab) == ["Jet"]
  tab.click("Commuter")
  expect chosen_kind(tab) == ["Commuter"]
  for kind in ["Jet", "Commuter"] {
    tab.press("k")
    expect chosen_kind(tab) == [kind]
  }

  start_new_map(tab)
  expect chosen_kind(tab) == ["Jet"]
}

test "the autopilot puts the spare planes to work" {
  tab = open_paused()
  tab.click("Autopilot")
  tab.click("Fastest")
  wait(4s)
  expect tab.has_text(css(".fleet p"), "0 spare planes")
}
