import test_tabs { css }
import ../helpers/playing { open_paused }

with test_tabs

test "the help gives the keys that zoom and move the map" {
  tab = open_paused()
  tab.press("?")
  expect tab.has_text(
    css("dialog"),
    "Tab to the map, zoom with + and −, and move it with the arrows.",
  )
}

test "the help says when each kind pays, and gives the key that chooses one" {
  tab = open_paused()
  tab.press("?")
  for words in [
    "24 seats, and pays where flights fill",
    "10 each, and pay where",
    "Jet or commuter",
  ] {
    expect tab.has_text(css("dialog"), words)
  }
}

test "the help says that a route's planes can be swapped" {
  tab = open_paused()
  tab.press("?")
  expect tab.has_text(css("dialog"), "Swap a route's planes from its card")
}

test "on a small screen, the help opens at its beginning" {
  tab = open_paused()
  tab.resize(390, 640)
  tab.click("How to play")
  expect tab.bounding_box(css("dialog h2")).y >= tab.bounding_box(css("dialog")).y
}
