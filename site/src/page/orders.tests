// Trades, as the page tells of them and brings them back.
import test_tabs { BrowserTab, css }
import ../helpers/games { add, play_until, take_every_jet_off, take_off }
import ../helpers/playing { fly_from, open_week, spares_shown }
import ../rules/basics { day, hour }
import ../world/game { Game }

with test_tabs

fn expect_refused(tab: BrowserTab, why: Str, give_order: fn()) {
  before = tab.texts(css(".fleet, tbody tr"))
  give_order()
  expect tab.is_visible(why) and tab.texts(css(".fleet, tbody tr")) == before
}

test "a route's card shows a loss for taking its jet off, and the jet's trade waits until 22:47" {
  tab = open_week(Game.new(1))
  tab.click("Vesper – Alder")
  for _ in 0..3 { tab.click("Add a jet") }
  tab.click("Close")
  tab.click("Vesper – Galen")
  expect tab.texts(css(".order b"))[0].starts_with("lose 1")
  tab.click("Take a jet off")
  expect spares_shown(tab) == ["1 spare jet"]
  expect_refused(
    tab,
    "A spare jet can be traded from 22:47. Until then, there are flights to finish.",
    () => tab.click("Add a commuter"),
  )
}

test "a commuter is still refused at 22:46, and is added at 22:47" {
  var left = Game.new(1)
  add(edit left, "Alder", :jet, planes: 3)
  take_off(edit left, "Galen", :jet)
  (minute, is_refused) = each((46, true), (47, false))
  play_until(edit left, 22 * hour + minute)

  tab = open_week(left)
  tab.press("k")
  fly_from(tab, "Vesper", "Xanthe")
  expect tab.has_text(css(".toasts"), "22:47") == is_refused
  expect spares_shown(tab) == [if is_refused { "1 spare jet" } else { "1 spare commuter" }]
}

test "a jet is refused for one spare commuter, and for two until both have landed" {
  var left = Game.new(1)
  add(edit left, "Alder", :jet, planes: 2)
  add(edit left, "Xanthe", :commuter)
  tab = open_week(left)
  tab.click("Vesper – Xanthe")
  expect spares_shown(tab) == ["1 spare commuter"]
  expect_refused(
    tab,
    "It takes two spare commuters to trade for a jet. Take one off another route.",
    () => tab.click("Add a jet"),
  )

  tab.click("Take a commuter off")
  tab.click("Vesper – Orrin")
  expect spares_shown(tab) == ["2 spare commuters"]
  expect_refused(
    tab,
    "Two spare commuters can be traded from 19:49. Until then, there are flights to finish.",
    () => tab.click("Add a jet"),
  )
}

test "two commuters make a jet at 19:49, and a reload keeps the trade" {
  var left = Game.new(1)
  add(edit left, "Alder", :jet, planes: 2)
  add(edit left, "Xanthe", :commuter)
  take_off(edit left, "Xanthe", :commuter)
  play_until(edit left, 19 * hour + 49)

  tab = open_week(left)
  fly_from(tab, "Vesper", "Orrin")
  tab.reload()
  tab.click("Vesper – Orrin")
  expect tab.has_text(css(".frequency"), "2 jets,") and spares_shown(tab) == ["0 spare planes"]
}

test "sixty commuters on one route are all in the panel after a reload" {
  set_time_limit(240s)
  var left = Game.new(1)
  take_every_jet_off(edit left)
  play_until(edit left, 6 * day + 16 * hour)
  add(edit left, "Pella", :commuter, planes: 59)
  tab = open_week(left)
  tab.click("Vesper – Pella")
  tab.click("Add a commuter")
  expect_refused(
    tab,
    "You have no spare plane. Take one off another route.",
    () => tab.click("Add a commuter"),
  )

  tab.reload()
  tab.click("Vesper – Pella")
  expect tab.is_visible("60 commuters, leaving every 2 min")
  expect tab.count(css(".planes > .commuter")) == 60 and tab.count(css(".planes > .jet")) == 0
}
