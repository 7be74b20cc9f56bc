import test_tabs { css }
import ../helpers/tabs { open_paused }

with test_tabs

test "the hint goes once a plane has been put to work" {
  tab = open_paused()
  expect tab.count(css(".hint")) == 1
  tab.click("Vesper – Zenna")
  tab.click("Add a jet")
  expect tab.count(css(".hint")) == 0
}
