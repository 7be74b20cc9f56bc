import test_tabs { css }
import ./cards { find_city }
import ./scoreboard { open_paused }

with test_tabs

test "a city isn't offered a flight to itself" {
  tab = open_paused()
  find_city(tab, "Vesper")
  tab.type("Fly from Vesper to…", "ve")
  expect tab.texts(css("[role=option] .city-name")) == ["Vela"]
}
