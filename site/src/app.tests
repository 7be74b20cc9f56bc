import shading { Vec2, direction, vec2 }
import test_tabs { BrowserTab, becomes_true, css, open_blank_tab, wait }
import ./draw/arc { Arc }
import ./draw/towns
import ./helpers/games { play_until }
import ./helpers/picture {
  arc_of, brightness, camera_of, click_at, color_at, colors_along, develop, drag, hold_drag,
  is_close, on_city, open_map, place_of, sea,
}
import ./helpers/playing { open_paused, order, play_fast, spares_shown, swap_jet }
import ./rules/basics { Airline, CityId, day }
import ./world/atlas { Atlas }
import ./world/game { Game }

// The limits of 480s are for the software GPU, as `open_map` explains.
with test_tabs

// ## The picture

test "the map shows sea, land, and each city in its color above its name" {
  set_time_limit(480s)
  tab = open_map()
  (water, land) = (color_at(tab, sea), color_at(tab, place_of(tab, 1) + vec2(14, -14)))
  expect water.b > water.g > water.r and land.g > water.g + 10

  (west, east) = (color_at(tab, place_of(tab, 0)), color_at(tab, place_of(tab, 1)))
  expect west.r > west.g > west.b + 60 and east.g > east.r + 60

  name = tab.bounding_box(css(".city", text: Atlas.new(1).cities[0].name))
  expect (name.x + name.width / 2.0 - F64(place_of(tab, 0).x)).abs() < 1.0
  expect 5.0 < name.y - F64(place_of(tab, 0).y) < 20.0
  expect tab.count(css(".city")) == 40
}

test "the map comes back after the GPU has been lost" {
  set_time_limit(480s)
  tab = open_map()
  before = color_at(tab, place_of(tab, 0))
  tab.lose_gpu(missing_for: 3s)
  wait(2500ms)
  expect tab.is_visible("The map needs a browser that has WebGPU.")
  wait(3s)
  develop(tab)
  expect color_at(tab, place_of(tab, 0)) == before
}

test "each side of an arc shimmers in the colors of where its travelers are bound" {
  set_time_limit(480s)
  tab = open_map()

  // City 2 is blue, and city 0 is amber.
  outward = colors_along(tab, arc_of(tab, :player, 0, 2), 3)
  homeward = colors_along(tab, arc_of(tab, :player, 2, 0), 3)
  expect outward.count(color => color.b > 150 and color.b > color.r + 30) >= 6
  expect homeward.count(color => color.r > 150 and color.r > color.b + 30) >= 3

  develop(tab)
  expect colors_along(tab, arc_of(tab, :player, 0, 2), 3) != outward
}

test "the rival's routes are red lines, and a route that nobody flies isn't drawn" {
  set_time_limit(480s)
  tab = open_map()
  flown = colors_along(tab, arc_of(tab, :rival, 1, 3), 0)
  expect flown.count(color => color.r > color.g + 25) >= 8
  expect colors_along(tab, arc_of(tab, :rival, 8, 3), 0).count(color => color.r > 90) <= 2
}

test "a plane is as far along its arc as its timetable says" {
  set_time_limit(480s)
  tab = open_map()
  airways = Game.new(1).airways

  // The page has been open for about one of the game's minutes.
  now = airways.now + 1
  for airline in Airline.all {
    flights = airways.market.fleet(airline).filter_map(plane => plane.flights.first())
    flight = flights.first_where(
      each => each.sold > 8 and each.departs + 40 < now < each.arrives - 15
    ) else panic("none is cruising")
    arc = arc_of(tab, airline, flight.from, flight.to)
    along = F32(now - flight.departs) / F32(flight.arrives - flight.departs)
    livery = if airline == :player { (246, 250, 255) } else { (255, 75, 69) }
    hull = color_at(tab, arc.point(along))
    expect (hull.r, hull.g, hull.b) == livery
  }
}

// How many pixels near a place are exactly the color of the player's planes.
fn hull_around(tab: BrowserTab, at: Vec2) -> Int {
  List
    .filled_by(11 * 11, k => color_at(tab, at + vec2(F32(k % 11 - 5), F32(k / 11 - 5)) * 1.5))
    .count(color => color.r > 235 and color.g > 240 and color.b > 245)
}

test "a commuter is plainly smaller on the map than a jet" {
  set_time_limit(480s)
  [jet, commuter] = ["Jet", "Commuter"].map(kind => {
    // The plane leaves at once, over the dark sea and with nobody aboard.
    tab = open_map(is_paused: true, browser: kind)
    tab.click(kind)
    drag(tab, place_of(tab, 15), place_of(tab, 30))
    click_at(tab, sea)
    play_and_look(tab, 2s)
    minutes = Atlas.new(1).flight_minutes(15, 30)
    found = hull_around(tab, arc_of(tab, :player, 15, 30).point(30 / F32(minutes)))
    tab.close()
    found
  }) else panic("there are two")

  expect 0 < 2 * commuter < jet
}

// A bead is exactly the color of its destination's disc, which a spark never is.
test "passengers follow their plane, and those who are changing planes circle the hub" {
  set_time_limit(480s)
  tab = open_map()
  airways = Game.new(1).airways
  now = airways.now + 1
  flights = airways.market.player_fleet.filter_map(plane => plane.flights.first())
  flight = flights.first_where(
    each => each.from == 0 and each.departs + 30 < now < each.arrives - 15
  ) else panic("none is outbound")
  arc = arc_of(tab, :player, flight.from, flight.to)
  along = F32(now - flight.departs) / F32(flight.arrives - flight.departs)
  destination = color_at(tab, place_of(tab, flight.to))
  behind = List.filled_by(20, k => color_at(tab, arc.beside(along - F32(10 + k) / arc.span(), 1.7)))
  ahead = List.filled_by(20, k => color_at(tab, arc.beside(along + F32(10 + k) / arc.span(), 1.7)))
  expect behind.count(color => is_close(color, destination)) >= 3
  expect not ahead.any(color => is_close(color, destination))

  // This looks to the southeast of the hub, where no route runs.
  discs = List.filled_by(13, city => color_at(tab, place_of(tab, city)))
  ring = List.filled_by(
    120,
    k => color_at(tab, place_of(tab, 0) + direction(0.7 + F32(k / 12) * 0.08) * F32(16 + k % 12)),
  )
  expect ring.any(color => discs.any(disc => is_close(color, disc)))
}

test "a city's ring shows the share of its people that each airline carries" {
  set_time_limit(480s)
  tab = open_map()

  // The rival carries 30% of its home city's people and the player 20%, so a quarter of the way
  // around is red on the left, and dark on the right.
  reach = towns.radius(Atlas.new(1).cities[1], camera_of(tab)) - 1
  angles: List<F32> = [-1.35, -3.14, 0]
  [just_past_top, left, right] = angles.map(
    angle => color_at(tab, place_of(tab, 1) + direction(angle) * reach)
  ) else panic("there are three")
  expect brightness(just_past_top) > 600
  expect left.r > 200 and left.g < 100
  expect brightness(right) < 260
}

// How many points on a line out from a city are lit in gold or white.
fn rings_around(tab: BrowserTab, at: Vec2) -> Int {
  List
    .filled_by(30, k => color_at(tab, at + direction(0.4) * F32(14 + k)))
    .count(color => color.r > 110)
}

test "rings spread from a festival, and from both ends of a new route" {
  set_time_limit(480s)
  var game = Game.new(1)
  play_until(edit game, day)
  city = game.airways.festival() else panic("there's no festival")
  tab = open_map(is_paused: true)
  expect rings_around(tab, place_of(tab, city)) <= 1 and rings_around(tab, place_of(tab, 23)) <= 1

  play_fast(tab, 2300ms)
  wait(2s)
  drag(tab, place_of(tab, 24), place_of(tab, 23))
  wait(200ms)
  develop(tab)
  expect tab.texts(css(".festive")) == ["{game.airways.atlas.cities[city].name} festival"]
  expect rings_around(tab, place_of(tab, city)) >= 3
  expect rings_around(tab, place_of(tab, 23)) >= 2 and rings_around(tab, place_of(tab, 24)) >= 2
}

// How far to the northeast of a city there are pixels that are clearly red.
fn red_around(tab: BrowserTab, city: CityId) -> List<Int> {
  List.filled_by(18, k => 13 + k).filter(reach => {
    color = color_at(tab, place_of(tab, city) + direction(-0.6) * F32(reach))
    color.r > 55 and color.r > color.g + 10
  })
}

fn play_and_look(tab: BrowserTab, time: Duration) {
  tab.click("Normal speed")
  wait(time)
  tab.click("Pause")
  develop(tab)
}

test "a ring in the airline's color spreads from where a plane has landed, and then fades" {
  set_time_limit(480s)
  tab = open_map(is_paused: true)

  // One of the rival's planes came down at city 5 eight minutes ago.
  airways = Game.new(1).airways
  expect airways.market.rival_fleet.any(plane => (plane.city, plane.landed) == (5, airways.now - 8))
  expect red_around(tab, 5) == [17, 18]

  play_and_look(tab, 300ms)
  wider = red_around(tab, 5)
  expect not wider.is_empty() and wider.all(reach => 20 <= reach <= 25)

  play_and_look(tab, 1s)
  expect red_around(tab, 5) == []
}

// How many times the line breaks off, in 48 pixels of an arc. A spark may light one pixel of a gap,
// so it takes two to make a dash.
fn breaks_in(tab: BrowserTab, arc: Arc) -> Int {
  is_lit = List.filled_by(50, k => color_at(tab, arc.point(0.35 + F32(k) / arc.span())).r > 95)
  List
    .filled_by(48, k => is_lit[k] and is_lit[k + 1] and not is_lit[k + 2])
    .count(is_break => is_break)
}

test "a route is dashed while it's closing, and solid again if it gets a plane" {
  set_time_limit(480s)
  tab = open_map(is_paused: true)
  arc = arc_of(tab, :player, 0, 9)
  expect breaks_in(tab, arc) == 0

  // There's a dash in each six pixels.
  for (button, breaks) in [("Take a jet off", 8), ("Add a jet", 0)] {
    order(tab, "Vesper – Zenna", button)
    wait(2s)
    develop(tab)
    expect breaks_in(tab, arc) == breaks
  }
}

// The light beside an arc, on both sides.
fn light_beside(tab: BrowserTab, arc: Arc, offset: F32) -> Int {
  (colors_along(tab, arc, offset) + colors_along(tab, arc, -offset)).sum(brightness)
}

test "a line glows on what's beside it, less and less with distance" {
  set_time_limit(480s)
  tab = open_map(is_paused: true)

  // These routes cross the dark sea, one from west to east and one from north to south. They're
  // new, so they have no sparks, and their lines are a pixel wide.
  ends = [(15, 30), (38, 18)]
  arcs = ends.map(((from, to)) => arc_of(tab, :player, from, to))
  offsets: List<F32> = [4, 12, 30]
  before = arcs.map(arc => offsets.map(offset => light_beside(tab, arc, offset)))
  for (from, to) in ends { drag(tab, place_of(tab, from), place_of(tab, to)) }

  click_at(tab, sea)
  wait(2s)
  develop(tab)
  for k, arc in arcs {
    [near, middle, far] = List.filled_by(3, i => light_beside(tab, arc, offsets[i]) - before[k][i])
      else panic("there are three")
    expect near > 2 * middle > 0 and far.abs() < near / 10
  }
}

test "the land is brighter by day, and its towns light up at night" {
  set_time_limit(480s)
  tab = open_map(is_paused: true)

  // Nobody flies near city 23 on the first night, or near this patch of land beside it.
  outskirts = List.filled_by(64, k => place_of(tab, 23) + vec2(F32(k % 8) - 4, -8 - F32(k / 8)))
  land = place_of(tab, 23) + vec2(-12, -35)
  at_night = brightness(color_at(tab, land))
  lamps = outskirts.sum(at => color_at(tab, at).r)

  play_fast(tab, 6s)
  develop(tab)
  expect brightness(color_at(tab, land)) > at_night + 20
  expect outskirts.sum(at => color_at(tab, at).r) < lamps * 3 / 4
}

// How much light there is in a ribbon, beside its line.
fn shimmer(tab: BrowserTab, airline: Airline, from: CityId, to: CityId) -> Int {
  colors_along(tab, arc_of(tab, airline, from, to), 3).sum(brightness)
}

test "the airline whose tab is open is the brighter one" {
  set_time_limit(480s)
  tab = open_map(is_paused: true)
  (yours, rivals) = (shimmer(tab, :player, 0, 2), shimmer(tab, :rival, 1, 3))
  tab.click("Rival's routes")
  develop(tab)
  expect shimmer(tab, :player, 0, 2) < yours * 3 / 4 and shimmer(tab, :rival, 1, 3) > rivals * 5 / 4
}

// ## The page as a whole

test "the first moves in README.md go as it says, whenever the clock is stopped before 21:00" {
  set_time_limit(480s)
  tab = open_map()
  wait(each(0s, 7500ms))
  tab.press("p")

  hold_drag(tab, on_city(tab, "Vesper"), on_city(tab, "Xanthe"))
  expect tab.texts(css(".sketch span")) == ["About 118 more travelers a day by jet"]
  tab.pointer_up()
  expect spares_shown(tab) == ["2 spare jets"]

  tab.press("k")
  drag(tab, on_city(tab, "Vesper"), on_city(tab, "Marlow"))
  expect spares_shown(tab) == ["1 spare jet and 1 spare commuter"]

  tab.click("Vesper – Pella")
  expect tab.count(css(".feed")) > 0 and tab.texts(css(".swap b"))[0] == "gain 19"
  tab.click(swap_jet)
  expect tab.has_text(css(".awaited"), "2 commuters will join by")

  tab.press("escape")
  tab.press("2")
  wait(7s)
  expect tab.texts(css(".festive")) == ["Ulva festival"]
  expect spares_shown(tab) == ["2 spare jets and 1 spare commuter"]
}

test "on a phone, the panel goes under the map" {
  tab = open_blank_tab()
  tab.resize(390, 800)
  tab.visit("/")
  (map, panel) = (tab.bounding_box(css(".map")), tab.bounding_box(css("aside")))
  expect map.width == 390.0 and panel.width == 390.0 and not map.overlaps(panel)
  expect not tab.overflows_horizontally(css("aside"))
}

test "on a screen that's too low for it, each of the page's dialogs opens at its heading" {
  set_time_limit(120s)
  tab = open_paused()
  tab.resize(640, 260)
  for opener in ["Fastest", "New map", "How to play"] {
    tab.click(opener)
    expect becomes_true(70s, () => tab.count(css("dialog")) == 1)
    expect (opener, tab.bounding_box(css("dialog h2")).y >= tab.bounding_box(css("dialog")).y)
      == (opener, true)
    tab.press("escape")
  }
}

test "clicking and typing at random breaks nothing" {
  set_time_limit(120s)
  open_paused().run_random_steps(40)
}
