import test_tabs { css }
import ../helpers/playing { open_paused, order, start_new_map, swap_jet }

with test_tabs

test "the hint goes once a plane has been put to work" {
  tab = open_paused()
  expect tab.count(css(".hint")) == 1
  tab.click("Vesper – Zenna")
  tab.click("Add a jet")
  expect tab.count(css(".hint")) == 0
}

test "the hint stays when a plane is taken off, goes with a swap, and isn't back on a new map" {
  tab = open_paused()
  order(tab, "Vesper – Zenna", "Take a jet off")
  expect tab.count(css(".hint")) == 1
  order(tab, "Vesper – Pella", swap_jet)
  expect tab.count(css(".hint")) == 0
  start_new_map(tab)
  expect not tab.is_visible("Vesper – Orrin") and tab.count(css(".hint")) == 0
}

test "the hint goes with the autopilot, and in a restored week that has any order" {
  tab = open_paused()
  if each(true, false) {
    tab.click("Autopilot")
  } else {
    order(tab, "Vesper – Zenna", "Take a jet off")
    tab.reload()
  }

  expect tab.count(css(".hint")) == 0
}
