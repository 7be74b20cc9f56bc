import test_tabs { BrowserTab, css, wait }
import ../helpers/games { forecast_for, vesper_to }
import ../helpers/picture { hold_drag, on_city, open_map }
import ../helpers/playing { find_city, open_paused }
import ../rules/basics { hour }
import ../world/game { Game }

with test_tabs

const field = "Fly from Vesper to…"

// The travelers in a text such as "1 h 38 · About 113 more travelers a day by jet".
fn travelers_in(text: Str) -> Int {
  about = text.cut_text("About ").1 else return 0
  about.cut(' ').0.to_int() else panic("there's no number in {text}")
}

fn listed(tab: BrowserTab) -> Map<Text, Int> {
  names = tab.texts(css("[role=option] .city-name"))
  outlooks = tab.texts(css("[role=option] .outlook"))
  Map.of(List.filled_by(names.size, row => (names[row], travelers_in(outlooks[row]))), row => row)
}

test "a city's open list follows the game past midnight, and says what a fresh one does" {
  set_time_limit(240s)
  tab = open_paused()
  find_city(tab, "Vesper")
  tab.click("Normal speed")
  tab.click(field)
  expect listed(tab).get("Ulva") == 125
  wait(22s)

  // A click would close the list, and the field keeps the keys.
  tab.fire_event("Pause", "click")
  expect tab.texts(css(".time")) == ["00:30"]
  wait(2s)
  left_open = listed(tab)
  expect left_open.size == 39 and (left_open.get("Ulva") else 0) > 200

  tab.press("escape")
  expect listed(tab).is_empty()
  tab.press("down")
  expect listed(tab) == left_open
}

test "a drag that's held over Ulva through midnight comes to forecast the festival's crowd" {
  set_time_limit(240s)
  tab = open_map(is_paused: true)
  hold_drag(tab, on_city(tab, "Vesper"), on_city(tab, "Ulva"))
  expect tab.texts(css(".sketch span")).map(text => travelers_in(text)) == [125]
  tab.press("3")
  wait(2100ms)
  tab.press("p")
  wait(2s)
  expect travelers_in(tab.texts(css(".sketch span"))[0]) > 200
}

// The forecasts that the game gives as it stands, in the order that the page shows them.
fn true_forecasts(game: Game, is_list: Bool) -> List<Int> {
  if not is_list {
    told = Forecast.new(game.airways, :player).prospects(vesper_to(game, "Alder"))
    return told.map(each => each.adding)
  }

  names = game.airways.atlas.cities[1..].map(city => city.name).sorted()
  names.map(name => max(0, forecast_for(game.airways, vesper_to(game, name), :jet)))
}

fn on_show(tab: BrowserTab, is_list: Bool) -> List<Int> {
  if is_list { return listed(tab).values() }
  tab.texts(css(".order:last-child b")).map(text => text.cut(' ').1?.to_int() else 0)
}

// The autopilot, the rival and a festival change the forecasts, most of them at each hour.
test "while the clock runs, each forecast on show is one that was true in the last two seconds" {
  set_time_limit(240s)
  is_list = each(true, false)
  tab = open_paused()
  tab.click("Autopilot")
  if is_list { find_city(tab, "Vesper") } else { tab.click("Vesper – Alder") }
  tab.click("Normal speed")
  if is_list { tab.click(field) }

  // There are 15 minutes in each second.
  var game = Game.new(1), history = List<List<Int>>()
  game.give(:autopilot(true))
  for second in 1..=30 {
    wait(1s)
    while game.airways.now <= 19 * hour + 15 * second {
      history.push(true_forecasts(game, is_list))
      game.step()
    }

    (recent, shown) = (history[max(0, history.size - 31)..], on_show(tab, is_list))
    expect shown.size == history[0].size
    for row, travelers in shown { expect recent.any(told => told[row] == travelers) }
  }
}
