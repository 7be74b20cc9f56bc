import test_tabs { css, wait }
import ../helpers/playing { clock_shown, open_paused, score_shown, score_written }
import ../world/game { Game }

fn score(player: Int, rival: Int) -> Score { Score { player, rival } }

expect verdict(score(5, 4)) == "You won the week"
expect verdict(score(4, 4)) == "The week is a dead heat"
expect daily([score(3, 1), score(10, 5)]) == [score(3, 1), score(7, 4)]

test "the week ends with its result, and the next map starts afresh" with test_tabs {
  set_time_limit(120s)
  tab = open_paused()
  tab.click("Fastest")
  wait(58s)
  expect tab.count(css("dialog")) == 0
  wait(3s)
  expect tab.is_visible("The rival won the week") and tab.count(css(".days li")) == 7
  expect tab.texts(css("dialog b")) == score_shown(tab)
  expect clock_shown(tab) == ["00:00", "Day 8"]

  tab.click("Next map")
  expect tab.count(css("dialog")) == 0
    and tab.is_visible("Day 1 of 7")
    and tab.is_visible("3 spare jets")
  expect tab.count(css("tbody .link")) > 5 and not tab.is_visible("Vesper – Alder")
  expect score_shown(tab) == score_written(Game.new(5))
}

test "Escape on the result flies on, with the score as it was and no new jet to come"
    with test_tabs {
  set_time_limit(240s)
  tab = open_paused()
  tab.click("Fastest")
  wait(61s)
  expect tab.texts(css("dialog b")) == ["8,986", "20,846"]

  tab.press("escape")
  wait(5s)
  expect tab.count(css("dialog")) == 0 and tab.attribute("Normal speed", "aria-pressed") == "true"
  expect clock_shown(tab) == ["01:10", "Day 8"] and score_shown(tab) == ["8,986", "20,846"]
  expect tab.texts(css(".fleet p")) == ["21 spare jets"]
}
