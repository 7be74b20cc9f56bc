import test_tabs { BrowserTab, css, role, wait }
import ../helpers/games { forecast_for, route, vesper_to }
import ../helpers/playing {
  find_city, fly_from, open_paused, play_fast, swap_commuters, swap_jet, tab_to,
}
import ../rules/kinds { Kind }
import ../world/game { Game }
import ../world/journal { Journey }

with test_tabs

fn opening_journeys() -> List<Journey> { Game.new(1).airways.journal.journeys.into_list() }

test "a route's card counts its travelers, its connections and the routes that it feeds" {
  tab = open_paused()
  tab.click("Vesper – Zenna")
  aboard = opening_journeys().filter(each => each.airline == :player and each.flies(route(0, 9)))
  connecting = aboard.count(each => each.hops.size > 1)
  expect tab.texts(css(".figures dd")) == ["{aboard.size}", "{connecting}", "67%"]
  expect tab.is_visible("1 jet, leaving every 4 h 08")
  expect tab.is_visible("It feeds 7 other routes")
  expect tab.texts(css(".rows li > *"))[..2]
    == ["Vesper – Alder", "{aboard.count(each => each.flies(route(0, 1)))}"]
  expect tab.texts(css("figcaption"))
    == ["The 18:36 to Vesper has 21 travelers, bound for 5 cities."]
  expect tab.count(css(".seats .dot")) == 24 and tab.count(css(".seats .dot[style]")) == 21
}

test "a route gains and loses planes, and closes once its sold flights have landed" {
  tab = open_paused()
  tab.click("Vesper – Zenna")
  tab.click("Add a jet")
  expect tab.is_visible("2 jets, leaving every 2 h 04") and tab.is_visible("2 spare jets")
  tab.click("Take a jet off")
  tab.click("Take a jet off")
  expect tab.is_visible("Closing, once its sold flights have landed")
    and tab.is_visible("4 spare jets")

  tab.click("Fastest")
  wait(6s)
  expect tab.is_visible("Vesper – Orrin") and not tab.is_visible("Vesper – Zenna")
}

// The cells of a route's row in the table.
fn row_of(tab: BrowserTab, name: Str) -> List<Text> {
  cells = tab.texts(css("tbody :is(.link, .count, td:last-child span)"))
  from = cells.find(name) else panic("{name} isn't listed")
  until = cells[from..].find_where(cell => cell.ends_with("%") or cell == "–") else panic("no load")
  cells[from..from + until]
}

test "a route's card adds and takes off either kind, and the table tells them apart" {
  tab = open_paused()
  tab.click("Vesper – Pella")
  expect tab.is_disabled("Take a commuter off")
  for _ in 0..2 { tab.click("Add a commuter") }
  expect tab.is_visible("1 jet and 2 commuters, leaving every 52 min")
  expect tab.is_visible("2 spare jets")
  tab.click("Close")
  expect row_of(tab, "Vesper – Pella") == ["Vesper – Pella", "1 jet", "2 commuters"]

  tab.click("Vesper – Pella")
  tab.click("Take a jet off")
  expect tab.is_visible("2 commuters, leaving every 1 h 18") and tab.is_visible("3 spare jets")
  expect tab.is_disabled("Take a jet off") and tab.texts(css(".order b"))[0] == "none here"
  tab.click("Take a commuter off")
  expect tab.is_visible("1 commuter, leaving every 2 h 36")
  expect tab.is_visible("3 spare jets and 1 spare commuter")
}

test "the rival's table tells the kinds apart too" {
  tab = open_paused()
  play_fast(tab, 1500ms)
  tab.click("Rival's routes")
  expect row_of(tab, "Alder – Dovan") == ["Alder – Dovan", "2 jets"]
  expect row_of(tab, "Vesper – Orrin") == ["Vesper – Orrin", "1 commuter"]
}

test "a route's card gives the forecast for each of its four orders, as they'd be now" {
  var game = Game.new(1)
  pella = vesper_to(game, "Pella")
  game.give(:add_plane(pella, :commuter))
  [jet_off, jet_on, commuter_off, commuter_on] = Kind.all.flat_map(
    kind => [-1, 1].map(planes => forecast_for(game.airways, pella, kind, planes: planes))
  ) else panic("there are four")
  expect jet_off < commuter_off < 0 < commuter_on < jet_on

  tab = open_paused()
  tab.click("Vesper – Pella")
  tab.click("Add a commuter")
  expect tab.texts(css(".order b"))
    == ["lose {-jet_off}", "gain {jet_on}", "lose {-commuter_off}", "gain {commuter_on}"]
}

test "a commuter's card has its interval, and a seat map of ten seats" {
  tab = open_paused()
  tab.click("Commuter")
  fly_from(tab, "Vesper", "xan")
  expect tab.is_visible("1 commuter, leaving every 2 h 38") and tab.count(css(".seats .dot")) == 10
}

test "the rival's routes can be read, but not changed" {
  tab = open_paused()
  tab.click("Rival's routes")
  tab.click("Alder – Dovan")
  expect tab.has_text(css(".frequency"), "2 jets") and tab.count(css(".orders")) == 0
  expect not tab.screen().contains("Swap")
}

test "the table lists each route's planes, travelers and load" {
  tab = open_paused()
  travelers = opening_journeys().count(each => each.airline == :player and each.flies(route(0, 9)))
  expect tab.count(css("tbody .link")) == 8
  cells = tab.texts(css("tbody :is(th, td)")).filter(cell => not cell.is_empty())
  expect cells[cells.size - 4..] == ["Vesper – Zenna", "1 jet", "{travelers}", "67%"]
}

test "a city's card says what its people did, and opens routes without a pointer" {
  tab = open_paused()
  find_city(tab, "far")
  locals = opening_journeys().filter(each => each.wish.from == 15)
  expect tab.has_text(
    css(".details .shares"),
    "Of {locals.size} people here who wanted to fly, 0 chose you",
  )
  row = tab.texts(css(".wants .city-name")).find("Vesper") else panic("nobody wants Vesper")
  expect tab.texts(css(".wants b"))[row] == "0 of {locals.count(each => each.wish.to == 0)}"

  tab.click("Fly from Farrow to Vesper")
  expect tab.texts(css("h2")) == ["Vesper – Farrow"] and tab.is_visible("It feeds no other route")
  tab.click("Close")
  fly_from(tab, "Miro", "gul")
  expect tab.texts(css("h2")) == ["Gull – Miro"] and tab.is_visible("1 spare jet")
}

test "the flights that a card shows come to leave as often as it says" {
  set_time_limit(120s)
  tab = open_paused()
  tab.click("Vesper – Alder")
  tab.click("Add a jet")
  expect tab.is_visible("3 jets, leaving every 1 h 28")
  tab.click("Fastest")
  wait(15s)

  // The card shows the route's earliest flight that hasn't landed, as "The 18:36 to Alder has…".
  tab.click("Fast")
  var times = List<Int>()
  for _ in 0..40 {
    wait(250ms)
    caption = tab.texts(css("figcaption"))[0]
    if not caption.contains("to Alder") { continue }
    (some(hours), some(minutes)) =
      (caption[4..6].to_int(), caption[7..9].to_int()) else panic("there's no time in {caption}")
    time = hours * 60 + minutes
    if not times.has(time) { times.push(time) }
  }

  expect tab.is_visible("Day 3 of 7") and times.size >= 4
  for k in 1..times.size { expect times[k] - times[k - 1] == 88 }
}

fn open_card(tab: BrowserTab, name: Str) {
  if name.contains("–") { tab.click(name) } else { find_city(tab, name) }
}

// Its rows may be in another order.
fn card_lines(tab: BrowserTab) -> List<Text> {
  tab.texts(css(".details :is(h2, h3, p, dd, li, figcaption, .order)")).sorted()
}

test "any card that has been left open says what it would if it were opened afresh" {
  set_time_limit(120s)
  tab = open_paused()
  tab.click("Autopilot")
  for name in ["Vesper – Alder", "Vesper", "Miro", "Vesper – Orrin", "Alder"] {
    open_card(tab, name)
    play_fast(tab, 4s)
    left_open = card_lines(tab)
    tab.click("Close")
    open_card(tab, name)
    expect left_open.size > 8 and left_open == card_lines(tab)
    tab.click("Close")
  }
}

test "a route that has closed is no longer among those that another one feeds" {
  set_time_limit(120s)
  tab = open_paused()
  tab.click("Vesper – Zenna")
  tab.click("Take a jet off")
  play_fast(tab, 5s)
  tab.click("Vesper – Orrin")
  expect tab.is_visible("Vesper – Alder") and not tab.is_visible("Vesper – Zenna")
  expect tab.is_visible("It feeds 6 other routes")
}

test "the card of a route that has closed doesn't come back when the autopilot opens it again" {
  set_time_limit(120s)
  tab = open_paused()
  tab.click("Vesper – Zenna")
  tab.click("Take a jet off")
  play_fast(tab, 5s)
  expect tab.count(css(".details")) == 0
  tab.click("Autopilot")
  play_fast(tab, 10s)
  expect tab.is_visible("Vesper – Zenna") and tab.count(css(".details")) == 0
}

// Whether the whole of an element is in the part of the panel that shows.
fn is_in_sight(tab: BrowserTab, target: Str) -> Bool {
  (panel, box) = (tab.bounding_box(css("aside")), tab.bounding_box(target))
  panel.y - 1.0 <= box.y and box.y + box.height <= panel.y + panel.height + 1.0
}

test "on a phone, a route that's chosen from the table shows its name and its buttons" {
  tab = open_paused()
  tab.resize(390, 800)
  tab.click("Vesper – Zenna")
  wait(1s)
  expect is_in_sight(tab, css(".details h2")) and is_in_sight(tab, "Add a commuter")
  expect is_in_sight(tab, "Add a jet")
}

test "on any screen, each card that the player opens shows its name and its Close button" {
  set_time_limit(120s)
  tab = open_paused()
  for (width, height) in [(1100, 700), (800, 390), (640, 300), (390, 800), (320, 560)] {
    tab.resize(width, height)
    for name in ["Vesper – Alder", "Vesper – Zenna", "Farrow"] {
      open_card(tab, name)
      wait(300ms)
      expect (width, name, is_in_sight(tab, css(".details h2")), is_in_sight(tab, "Close"))
        == (width, name, true, true)
      tab.click("Close")
    }
  }
}

test "on a phone, no figure is cut off in the fleet, the table or a card with both kinds" {
  tab = open_paused()
  tab.resize(360, 740)
  tab.click("Vesper – Pella")
  tab.click("Add a commuter")
  expect not tab.overflows_horizontally(css("aside"))
  tab.click("Close")
  panel = tab.bounding_box(css("aside"))
  for box in tab.bounding_boxes(css("thead th, .count, .fleet button, .fleet label")) {
    expect panel.x <= box.x and box.x + box.width <= panel.x + panel.width
  }
}

test "a route's buttons stay where they are while jets are traded for commuters" {
  tab = open_paused()
  tab.resize(1100, 700)
  play_fast(tab, 9s)
  tab.click("Vesper – Pella")
  before = tab.bounding_box("Add a commuter")
  for _ in 0..12 {
    tab.click("Add a commuter")
    expect tab.bounding_box("Add a commuter") == before
  }

  expect tab.count(css(".planes > .commuter")) == 12
}

test "with only the keys, the player chooses a kind, opens a route and takes the plane off again" {
  tab = open_paused()
  tab.press("k")
  fly_from(tab, "Vesper", "xan")
  tab_to(tab, role(:button, "Take a commuter off"))
  tab.press("enter")
  expect tab.is_visible("2 spare jets and 2 spare commuters")
}

test "a card forecasts a gain or a loss for a swap, and offers it only if the route has the planes" {
  tab = open_paused()
  tab.click("Vesper – Orrin")
  expect tab.texts(css(".swap b")) == ["lose 30", "too few"] and tab.is_disabled(swap_commuters)
  tab.click("Close")
  tab.click("Vesper – Pella")
  expect tab.texts(css(".swap b")) == ["gain 21", "too few"] and tab.is_disabled(swap_commuters)

  tab.click("Add a commuter")
  expect tab.is_disabled(swap_commuters) and not tab.is_disabled(swap_jet)
  tab.click("Add a commuter")
  tab.click("Take a jet off")
  expect tab.is_disabled(swap_jet) and not tab.is_disabled(swap_commuters)

  // That would undo the swap of the jet.
  expect tab.texts(css(".swap b")) == ["too few", "lose 21"]
}

test "one click swaps a jet for two commuters, and uses no spare plane" {
  tab = open_paused()
  tab.click("Vesper – Pella")
  tab.click("Add a jet")
  tab.click(swap_jet)
  expect tab.is_visible("1 jet and 2 commuters, leaving every 52 min")
  expect tab.is_visible("2 spare jets")
}

test "a jet is swapped with nothing spare, and a reload keeps the swap" {
  tab = open_paused()
  tab.click("Vesper – Alder")
  for _ in 0..3 { tab.click("Add a jet") }
  tab.click(swap_jet)
  for _ in 0..2 {
    expect tab.is_visible("4 jets and 2 commuters, leaving every 44 min")
    expect tab.is_visible("0 spare planes")
    tab.reload()
    tab.click("Vesper – Alder")
  }
}

test "one click swaps two commuters for a jet, and leaves the spare planes alone" {
  tab = open_paused()
  tab.click("Vesper – Orrin")
  for _ in 0..3 { tab.click("Add a commuter") }
  expect tab.is_visible("1 spare jet and 1 spare commuter")
  tab.click(swap_commuters)
  expect tab.is_visible("2 jets and 1 commuter, leaving every 1 h 03")
  expect tab.is_visible("1 spare jet and 1 spare commuter")
}

test "on a phone, a jet is swapped by keys alone, and both swaps can be read" {
  tab = open_paused()
  tab.resize(each(390, 320), 800)
  for button in ["Vesper – Calla", "Add a jet", swap_jet] {
    tab_to(tab, role(:button, button))
    tab.press("enter")
  }

  expect tab.is_visible("1 jet and 2 commuters, leaving every 1 h 18")

  expect not tab.overflows_horizontally(css("aside"))
  for button in [swap_jet, swap_commuters] {
    expect is_in_sight(tab, button) and not tab.overflows_horizontally(button)
  }

  (card, forecasts) = (tab.bounding_box(css(".details")), tab.bounding_boxes(css(".swap b")))
  expect forecasts.size == 2 and forecasts.all(box => box.x + box.width <= card.x + card.width)
}

test "a jet that has sold seats is swapped by one click, and the page says when the swap will end" {
  tab = open_paused()
  tab.click("Vesper – Galen")
  tab.click(swap_jet)
  for _ in 0..2 {
    expect tab.texts(css(".frequency, .awaited")) == [
      "Waiting for its new planes",
      "Swapping: 2 commuters will join by 22:47. Until then, there are flights to finish.",
    ]
    expect tab.is_disabled(swap_jet) and tab.is_disabled("Take a jet off")
    expect tab.is_visible("3 spare jets") and tab.count(css(".planes > .jet")) == 12
    tab.reload()
    expect row_of(tab, "Vesper – Galen") == ["Vesper – Galen", "swapping"]
    tab.click("Vesper – Galen")
  }

  play_fast(tab, 1750ms)
  expect tab.texts(css(".frequency, .awaited")) == ["2 commuters, leaving every 2 h 07"]
  expect tab.is_visible("3 spare jets") and tab.count(css(".planes > .commuter")) == 2
}

test "a route's buttons stay where they are when a swap has to wait" {
  tab = open_paused()
  tab.click("Vesper – Alder")
  before = tab.bounding_box(swap_jet)
  for awaited in ["2 commuters", "4 commuters"] {
    tab.click(swap_jet)
    expect tab.has_text(css(".awaited"), awaited) and tab.bounding_box(swap_jet) == before
  }
}
