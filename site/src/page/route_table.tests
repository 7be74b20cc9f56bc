import test_tabs { css }
import ../helpers/playing { open_paused }

with test_tabs

test "the table is sorted by a click on a heading, and stays so while a card is open" {
  tab = open_paused()
  tab.click("24 h")
  sorted = tab.texts(css("tbody .link"))
  expect sorted.first() == "Vesper – Pella" and sorted.last() == "Vesper – Alder"
  travelers = tab.texts(css("tbody td:nth-last-child(2)")).filter_map(cell => cell.to_int())
  expect travelers.size == 8 and travelers == travelers.sorted()

  tab.click("Vesper – Pella")
  tab.click("Close")
  expect tab.texts(css("tbody .link")) == sorted
}
