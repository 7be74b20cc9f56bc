import test_tabs { wait }
import ../helpers/playing { clock_shown, open_paused, score_shown, score_written, start_new_map }
import ../world/game { Game }
import ../world/maps { fair_seeds }

with test_tabs

test "a new map is only started once the player agrees" {
  tab = open_paused()
  tab.click("New map")
  tab.click("Cancel")
  expect tab.is_visible("Vesper – Zenna")
  start_new_map(tab)
  expect not tab.is_visible("Vesper – Zenna") and tab.is_visible("3 spare jets")
}

test "New map deals the fair maps in their order, and then the first again" {
  set_time_limit(120s)
  tab = open_paused()
  for seed in fair_seeds[1..] + [1] {
    start_new_map(tab)
    expect score_shown(tab) == score_written(Game.new(seed))
  }
}

test "a player who thinks better of a new map has lost none of their week" {
  tab = open_paused()
  tab.click("Fastest")
  tab.click("New map")
  wait(5s)
  tab.click("Cancel")
  expect clock_shown(tab) == ["19:00", "Day 1 of 7"]
}
