import shading { vec2 }
import test_tabs { BrowserTab, css, wait }
import ../helpers/games { route }
import ../helpers/picture {
  arc_of, canvas, click_at, color_at, colors_along, develop, open_map, place_of, point_at, sea,
}
import ../helpers/playing { play_fast, start_new_map }
import ../rules/basics { CityId }
import ../world/game { Game }

// The limits of 480s are for the software GPU, as `open_map` explains.
with test_tabs

fn is_gold(tab: BrowserTab, spoke: CityId) -> Bool {
  colors = colors_along(tab, arc_of(tab, :player, 0, spoke), 0)
  colors.count(color => color.r > color.g > color.b + 25 and color.r > 120) >= 7
}

// How much redder one of the rival's routes is than the land beside it.
fn light_on_rival(tab: BrowserTab) -> Int {
  arc = arc_of(tab, :rival, 1, 3)
  colors_along(tab, arc, 0).sum(color => color.r) - colors_along(tab, arc, 25).sum(color => color.r)
}

test "touching a route reveals the flights that it feeds, and dims the rest" {
  set_time_limit(480s)
  tab = open_map(is_paused: true)
  usual = light_on_rival(tab)
  expect not is_gold(tab, 1) and tab.count(css(".feed")) == 0

  point_at(tab, arc_of(tab, :player, 0, 9).point(0.6))
  wait(500ms)
  develop(tab)
  expect is_gold(tab, 1) and light_on_rival(tab) < usual / 2

  // The number that's written on the route to city 1 is of those who fly both.
  journeys = Game.new(1).airways.journal.journeys
  both = journeys.count(
    each => each.airline == :player and each.flies(route(0, 9)) and each.flies(route(0, 1))
  )
  middle = arc_of(tab, :player, 0, 1).point(0.5)
  tag = tab.bounding_boxes(css(".feed")).find_where(box => {
    (vec2(F32(box.x + box.width / 2.0), F32(box.y + box.height / 2.0)) - middle).length() < 2
  })

  expect both > 0 and tag.map(k => tab.texts(css(".feed"))[k]) == "{both}"

  point_at(tab, sea)
  wait(500ms)
  develop(tab)
  expect not is_gold(tab, 1) and tab.count(css(".feed")) == 0
}

test "a click pins a route until the next click on the sea" {
  set_time_limit(480s)
  tab = open_map(is_paused: true)
  click_at(tab, arc_of(tab, :player, 0, 9).point(0.6))
  point_at(tab, sea)
  expect tab.count(css(".feed")) > 2
  click_at(tab, sea)
  expect tab.count(css(".feed")) == 0
}

test "touching a city shows where its people want to go" {
  set_time_limit(480s)
  tab = open_map(is_paused: true)

  // Nobody flies to city 23, in the far south, and its people most want the nearer home city.
  way = List.filled_by(30, k => place_of(tab, 23).mix(place_of(tab, 1), 0.2 + F32(k) * 0.01))
  expect way.all(at => color_at(tab, at).g < 100)
  point_at(tab, place_of(tab, 23))
  wait(500ms)
  develop(tab)
  expect way.count(at => color_at(tab, at).g > 120) >= 6
}

// Only a card that's pinned can be closed, so that button shows whether anything is.
test "however a pinned route leaves the panel, nothing stays pinned" {
  set_time_limit(480s)
  tab = open_map(is_paused: true)
  for leaving in ["by its button", "by a key", "by a click", "by closing", "with the map"] {
    tab.click(if leaving == "with the map" { "Vesper – Orrin" } else { "Vesper – Zenna" })
    expect tab.is_visible("Close")
    match leaving {
      "by its button" => tab.click("Close")
      "by a key" => tab.press("escape")
      "by a click" => click_at(tab, sea)
      "by closing" => {
        tab.click("Take a jet off")
        play_fast(tab, 5s)
      }
      else => start_new_map(tab)
    }

    hub = tab.bounding_boxes(css(".city"))[0]
    tab.point_at(canvas(), hub.x + hub.width / 2.0, hub.y - 14.0)
    expect (leaving, tab.count(css(".details")), tab.is_visible("Close")) == (leaving, 1, false)
    point_at(tab, sea)
  }
}
