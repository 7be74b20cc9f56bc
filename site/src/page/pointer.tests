import test_tabs { css }
import ../helpers/games { forecast_for }
import ../helpers/picture {
  above, arc_of, canvas, click_at, colors_along, develop, drag, hold_drag, on_city, open_map,
  place_of, point_at, sea,
}
import ../helpers/playing { open_paused, spares_shown }
import ../world/atlas { Atlas }
import ../world/game

// The limits of 480s are for the software GPU, as `open_map` explains.
with test_tabs

test "a drag between two cities previews a route, and then opens it" {
  set_time_limit(480s)
  tab = open_map(is_paused: true)
  arc = arc_of(tab, :player, 0, 15)
  expect colors_along(tab, arc, 0).count(color => color.r > 90) <= 3

  hold_drag(tab, place_of(tab, 0), place_of(tab, 15) + vec2(5, 5))
  develop(tab)
  expect colors_along(tab, arc, 0).count(color => color.r > 200 and color.r > color.b + 40) >= 8
  gain = forecast_for(game.Game.new(1).airways, Route { low: 0, high: 15 }, :jet)
  expect gain > 50
  expect tab.texts(css(".sketch > *"))
    == ["Vesper – Farrow · 1 h 38", "About {gain} more travelers a day by jet"]

  tab.pointer_up()
  develop(tab)
  expect spares_shown(tab) == ["2 spare jets"] and tab.count(css(".sketch")) == 0
  expect colors_along(tab, arc, 0).count(color => color.r > 90 and color.b > color.r) >= 8
}

test "a drag forecasts and adds the kind that's chosen, even if that changes on the way" {
  set_time_limit(480s)
  tab = open_map(is_paused: true)
  (vesper, xanthe) = (place_of(tab, 0), above(tab, "Xanthe"))
  hold_drag(tab, vesper, xanthe)
  expect tab.texts(css(".sketch span")) == ["About 118 more travelers a day by jet"]
  tab.press("k")
  expect tab.texts(css(".sketch span")) == ["About 108 more travelers a day by commuter"]
  tab.pointer_up()
  expect spares_shown(tab) == ["2 spare jets and 1 spare commuter"]
  expect [".jet", ".commuter", ".jet.spare", ".commuter.spare"].map(
    which => tab.count(css(".planes > {which}"))
  ) == [11, 2, 2, 1]

  for _ in 0..5 { drag(tab, vesper, xanthe) }

  expect spares_shown(tab) == ["0 spare planes"] and tab.count(css(".toasts [data-kind]")) == 0
  hold_drag(tab, vesper, xanthe)
  expect tab.texts(css(".sketch span")) == ["You have no spare plane"]
  tab.pointer_up()
  expect tab.is_visible("You have no spare plane. Take one off another route.")
  expect tab.count(css(".planes > .commuter")) == 6
}

test "a drag that ends in the sea, or back where it began, opens nothing" {
  set_time_limit(480s)
  tab = open_map(is_paused: true)
  for end in [sea, place_of(tab, 0)] {
    hold_drag(tab, place_of(tab, 0), place_of(tab, 15))
    point_at(tab, end)
    tab.pointer_up()
  }

  expect spares_shown(tab) == ["3 spare jets"]
}

test "a fourth route is refused, when there were three spare planes" {
  set_time_limit(480s)
  tab = open_map(is_paused: true)
  refusal = "You have no spare plane. Take one off another route."
  for city in [14, 15, 20, 28] {
    expect not tab.is_visible(refusal)
    drag(tab, place_of(tab, 0), place_of(tab, city))
  }

  expect spares_shown(tab) == ["0 spare planes"] and tab.is_visible(refusal)
}

test "a drag that ends on the panel opens no route to a city that's behind it" {
  set_time_limit(480s)
  tab = open_map(is_paused: true)
  tab.press_in(canvas(), "+")
  expect F64(above(tab, "Kiro").x) > tab.bounding_box(css("aside")).x + 50.0
  drag(tab, above(tab, "Alder"), above(tab, "Kiro"), over: "main")
  expect spares_shown(tab) == ["3 spare jets"]
  drag(tab, above(tab, "Alder"), above(tab, "Jarrah"), over: "main")
  expect spares_shown(tab) == ["2 spare jets"]
}

test "with no GPU to draw the map, a drag across its empty frame opens nothing" {
  tab = open_paused()
  tab.resize(1300, 700)
  expect tab.is_visible("The map needs a browser that has WebGPU.")
  drag(tab, place_of(tab, 2), place_of(tab, 15), over: "main")
  expect spares_shown(tab) == ["3 spare jets"]
}

test "the keyboard is told the same of a route as a drag is, from whichever city is open" {
  set_time_limit(480s)
  tab = open_map(is_paused: true)
  names = Atlas.new(1).cities.map(city => city.name)
  for (from, to) in [(0, 15), (1, 15), (1, 0), (23, 24), (38, 18), (39, 4)] {
    hold_drag(tab, place_of(tab, from), place_of(tab, to))
    [title, outlook] = tab.texts(css(".sketch > *")) else panic("there's no note")
    point_at(tab, place_of(tab, from))
    tab.pointer_up()

    click_at(tab, place_of(tab, from))
    tab.type("Fly from {names[from]} to…", names[to])
    length = title.cut_text(" · ").1 else panic("there's no length")
    expect tab.texts(css("[role=option] .outlook")) == ["{length} · {outlook}"]
    tab.press("escape")
  }
}

test "Escape calls off a drag, so that letting go opens nothing" {
  set_time_limit(480s)
  tab = open_map(is_paused: true)
  hold_drag(tab, on_city(tab, "Vesper"), on_city(tab, "Xanthe"))
  expect tab.texts(css(".sketch span")) == ["About 118 more travelers a day by jet"]
  tab.press("escape")
  expect tab.count(css(".sketch")) == 0

  tab.pointer_up()
  expect not tab.is_visible("Vesper – Xanthe") and spares_shown(tab) == ["3 spare jets"]
  expect tab.stored(:local, "week") is some(week) and week.contains(`"orders":[]`)
}
