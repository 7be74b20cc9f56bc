import test_tabs { css, wait }
import ../helpers/playing { find_city, open_paused, play_fast }

with test_tabs

test "a city's card that's left open comes to list the festival that its people are missing" {
  set_time_limit(120s)
  tab = open_paused()
  find_city(tab, "Farrow")
  expect not tab.is_visible("Fly from Farrow to Ulva")
  play_fast(tab, 10s)
  expect tab.has_text(css(".wants"), "0 of 40") and tab.is_visible("Fly from Farrow to Ulva")
}

test "a city's rows hold still under the pointer, and catch up once it leaves" {
  set_time_limit(120s)
  tab = open_paused()
  find_city(tab, "Farrow")
  before = tab.texts(css(".wants .city-name"))
  tab.hover("Fly from Farrow to Galen")
  tab.press("3")
  wait(10s)
  tab.press("p")
  expect tab.texts(css(".wants .city-name")) == before

  tab.hover("Close")
  after = tab.texts(css(".wants .city-name"))
  expect after.has("Ulva") and not after.has("Galen")
  for row, name in before { expect after[row] == name or not after.has(name) }
}
