import test_tabs { css }
import ../world/atlas { Atlas }
import ./cards { find_city }
import ./scoreboard { open_paused }

with test_tabs

test "a city isn't offered a flight to itself" {
  tab = open_paused()
  find_city(tab, "Vesper")
  tab.type("Fly from Vesper to…", "ve")
  expect tab.texts(css("[role=option] .city-name")) == ["Vela"]
}

test "each city's card offers flights to just the other thirty-nine" {
  set_time_limit(120s)
  tab = open_paused()
  names = Atlas.new(1).cities.map(city => city.name).sorted()
  for name in names {
    find_city(tab, name)
    tab.press_in("Fly from {name} to…", "down")
    expect tab.texts(css("[role=option] .city-name")) == names.filter(other => other != name)
    tab.press("escape")
    tab.click("Close")
  }
}

test "someone with only a keyboard is told a route's length and forecast before they open it" {
  tab = open_paused()
  find_city(tab, "Vesper")
  tab.type("Fly from Vesper to…", "far")
  expect tab.texts(css("[role=option] .outlook")) == ["1 h 38 · About 113 more travelers a day"]
}
