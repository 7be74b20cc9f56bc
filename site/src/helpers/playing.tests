// Helpers for the tests that open the page and work its panel. picture.tests has those for the map.
import test_tabs { BrowserTab, css, open_blank_tab, open_tab, wait }
import ../world/game { Game }
import ../world/saved_week

pub const swap_jet = "Swap a jet for two commuters"
pub const swap_commuters = "Swap two commuters for a jet"

// ## Opening the page

pub fn open_paused() -> BrowserTab {
  tab = open_tab("/")
  tab.set_frame_rate(4)
  tab.click("Pause")
  tab
}

// The page's clock can't be stopped at a chosen minute, so the game comes to it as a saved week.
pub fn open_week(left: Game) -> BrowserTab {
  tab = open_blank_tab()
  tab.store(:local, "week", saved_week.write(left))
  tab.visit("/")
  tab.click("Dismiss")
  tab
}

// ## What the player does

pub fn play_fast(tab: BrowserTab, time: Duration) {
  tab.click("Fastest")
  wait(time)
  tab.click("Pause")
}

pub fn start_new_map(tab: BrowserTab) {
  tab.click("New map")
  tab.click("Start over")
}

pub fn find_city(tab: BrowserTab, name: Str) {
  tab.type("Find a city", name)
  tab.press("enter")
}

// Opens a route from the card of one of its cities.
pub fn fly_from(tab: BrowserTab, from: Str, to: Str) {
  find_city(tab, from)
  tab.type("Fly from {from} to…", to)
  tab.press("enter")
}

// Opens a route's card from the table, presses one of its buttons and closes it.
pub fn order(tab: BrowserTab, route: Str, button: Str) {
  tab.click(route)
  tab.click(button)
  tab.click("Close")
}

pub fn tab_to(tab: BrowserTab, target: Str) {
  for _ in 0..60 {
    if tab.is_focused(target) { return }
    tab.press("tab")
  }

  panic("Tab never reaches {target}")
}

// ## What the panel says

pub fn clock_shown(tab: BrowserTab) -> List<Text> { tab.texts(css(".clock p > *")) }
pub fn score_shown(tab: BrowserTab) -> List<Text> { tab.texts(css(".score dd")) }
pub fn spares_shown(tab: BrowserTab) -> List<Text> { tab.texts(css(".fleet b")) }
pub fn card_heading(tab: BrowserTab) -> List<Text> { tab.texts(css(".details h2")) }

// A game's score, as the panel writes it.
pub fn score_written(game: Game) -> List<Text> {
  [game.score().player.with_commas(), game.score().rival.with_commas()]
}
