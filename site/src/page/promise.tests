import test_tabs { BrowserTab, css, wait }
import ../rules/basics { day, hour }
import ../world/game { Game, play_until, vesper_to }
import ./cards { find_city }
import ./looking { open_map, place_of, point_at }
import ./scoreboard { open_paused }

with test_tabs

const field = "Fly from Vesper to…"

// The travelers in a text such as "1 h 38 · About 113 more travelers a day by jet".
fn promised(text: Str) -> Int {
  about = text.cut_text("About ").1 else return 0
  about.cut(' ').0.to_int() else panic("there's no number in {text}")
}

fn listed(tab: BrowserTab) -> Map<Text, Int> {
  names = tab.texts(css("[role=option] .city-name"))
  outlooks = tab.texts(css("[role=option] .outlook"))
  Map.of(List.filled_by(names.size, row => (names[row], promised(outlooks[row]))), row => row)
}

test "a city's open list follows the game past midnight, and says what a fresh one does" {
  set_time_limit(240s)
  tab = open_paused()
  find_city(tab, "Vesper")
  tab.click("Normal speed")
  tab.click(field)
  expect listed(tab).get("Ulva") == 125
  wait(22s)

  // A click would close the list, and the field keeps the keys.
  tab.fire_event("Pause", "click")
  expect tab.texts(css(".time")) == ["00:30"]
  wait(2s)
  left_open = listed(tab)
  expect left_open.size == 39 and (left_open.get("Ulva") else 0) > 200

  tab.press("escape")
  expect listed(tab).is_empty()
  tab.press("down")
  expect listed(tab) == left_open
}

test "a drag that's held over Ulva through midnight comes to promise the festival's crowd" {
  set_time_limit(240s)
  tab = open_map(is_paused: true)
  point_at(tab, place_of(tab, 0))
  tab.pointer_down()
  point_at(tab, place_of(tab, vesper_to(Game.new(1), "Ulva").high))
  expect tab.texts(css(".sketch span")).map(text => promised(text)) == [125]
  tab.press("3")
  wait(2100ms)
  tab.press("p")
  wait(2s)
  expect promised(tab.texts(css(".sketch span"))[0]) > 200
}
