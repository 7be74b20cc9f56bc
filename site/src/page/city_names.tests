import test_tabs { css }
import ../helpers/playing { card_heading, find_city, open_paused }
import ../world/atlas { Atlas }

with test_tabs

test "a city isn't offered a flight to itself" {
  tab = open_paused()
  find_city(tab, "Vesper")
  tab.type("Fly from Vesper to…", "ve")
  expect tab.texts(css("[role=option] .city-name")) == ["Vela"]
}

test "each city's card offers flights to just the other thirty-nine" {
  set_time_limit(120s)
  tab = open_paused()
  names = Atlas.new(1).cities.map(city => city.name).sorted()
  for name in names {
    find_city(tab, name)
    tab.press_in("Fly from {name} to…", "down")
    expect tab.texts(css("[role=option] .city-name")) == names.filter(other => other != name)
    tab.press("escape")
    tab.click("Close")
  }
}

test "someone with only a keyboard is told a route's length and forecast before they open it" {
  tab = open_paused()
  find_city(tab, "Vesper")
  tab.type("Fly from Vesper to…", "far")
  expect tab.texts(css("[role=option] .outlook"))
    == ["1 h 38 · About 113 more travelers a day by jet"]
}

test "a city's card forecasts and adds the kind that's chosen" {
  tab = open_paused()
  find_city(tab, "Vesper")
  tab.click("Commuter")
  tab.type("Fly from Vesper to…", "dov")
  expect tab.has_text(css("[role=option] .outlook"), "About 67 more travelers a day by commuter")
  tab.press("enter")
  expect tab.is_visible("2 spare jets and 1 spare commuter")

  tab.click("Close")
  find_city(tab, "Farrow")
  tab.click("Fly from Farrow to Vesper")
  expect tab.is_visible("2 spare jets")
}

test "a name that no city has finds nothing, and case and spaces don't matter" {
  tab = open_paused()
  tab.type("Find a city", "qq")
  expect tab.is_visible("There's no such city.")
  tab.press("enter")
  expect card_heading(tab) == []
  find_city(tab, " DOV")
  expect card_heading(tab) == ["Dovan"]
}
