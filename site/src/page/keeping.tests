import shading { vec2 }
import test_tabs { BrowserTab, css, open_blank_tab, open_tab, wait }
import ../draw/routes
import ../helpers/picture { camera_of, color_at, develop, drag, on_city, open_map }
import ../helpers/playing {
  clock_shown, find_city, open_paused, order, play_fast, score_shown, score_written, spares_shown,
  start_new_map,
}
import ../rules/basics { day, hour }
import ../world/maps
import ../world/traffic { Traffic }

// The limits of 480s are for the software GPU, as `open_map` explains.
with test_tabs

const restored = "Your week was restored. It's paused."
const not_restored = "Your week couldn't be restored."
const not_saved = "Your week isn't being saved."

fn is_paused(tab: BrowserTab) -> Bool { tab.attribute("Pause", "aria-pressed") == "true" }

fn notices(tab: BrowserTab) -> List<Text> {
  [restored, not_restored, not_saved].flat_map(
    notice => List.filled(tab.count(css(".toasts [data-kind]", showing: notice)), Text(notice))
  )
}

fn planes_on(tab: BrowserTab, route: Str) -> Int? {
  row = try tab.texts(css("tbody tr")).first_where(each => each.starts_with(route))
  (try row[route.size..].words().list().first()).to_int()
}

test "orders that are given with the clock stopped are there after a reload" {
  tab = open_paused()
  expect notices(tab) == []
  order(tab, "Vesper – Zenna", "Add a jet")
  order(tab, "Vesper – Alder", "Take a jet off")
  tab.reload()
  expect notices(tab) == [restored] and is_paused(tab)
  expect clock_shown(tab) == ["19:00", "Day 1 of 7"] and score_shown(tab) == ["1,232", "1,093"]
  expect planes_on(tab, "Vesper – Zenna") == 2 and planes_on(tab, "Vesper – Alder") == 1
  expect tab.is_visible("3 spare jets") and tab.count(css(".hint")) == 0
}

test "a week that's paused on day 3 comes back at that minute, and ends as it would have" {
  set_time_limit(120s)
  tab = open_paused()
  order(tab, "Vesper – Alder", "Add a jet")
  play_fast(tab, 20s)
  expect clock_shown(tab) == ["21:00", "Day 3 of 7"]
  (panel, table) = (tab.texts(css(".score, .fleet")), tab.texts(css("tbody tr")))

  tab.reload()
  expect notices(tab) == [restored] and is_paused(tab)
  wait(5s)
  expect clock_shown(tab) == ["21:00", "Day 3 of 7"] and score_shown(tab) == ["4,059", "5,918"]
  expect planes_on(tab, "Vesper – Alder") == 3 and tab.is_visible("8 spare jets")
  expect (tab.texts(css(".score, .fleet")), tab.texts(css("tbody tr"))) == (panel, table)

  tab.click("Fastest")
  wait(41s)
  expect tab.texts(css("dialog b")) == ["9,213", "20,818"]
}

// To the ten minutes that a running clock shows, so that a stopped one can be compared with it.
fn minute(tab: BrowserTab) -> Int {
  [time, date] = clock_shown(tab) else panic("the clock has a time and a day")
  [days, hours, minutes] = [date[4..5], time[..2], time[3..]].filter_map(part => part.to_int())
    else panic("those are numbers")
  (days - 1) * day + hours * hour + minutes / 10 * 10
}

test "a week on autopilot that's reloaded as it runs ends as it would have, and keeps its result" {
  set_time_limit(5m)
  tab = open_paused()
  tab.click("Autopilot")
  for (date, playing) in [("Day 2 of 7", 6600ms), ("Day 4 of 7", 19900ms), ("Day 7 of 7", 30s)] {
    tab.click("Fastest")
    wait(playing)
    left = minute(tab)
    tab.reload()

    // At this speed, three seconds are 450 minutes.
    expect left - 450 < minute(tab) <= left and clock_shown(tab)[1] == date
    expect notices(tab) == [restored] and is_paused(tab) and tab.is_checked("Autopilot")
  }

  tab.click("Fastest")
  wait(10s)
  expect tab.texts(css("dialog b")) == ["20,554", "19,828"]
  days = tab.texts(css(".days li"))
  for _ in 0..2 {
    tab.reload()
    expect tab.is_visible("You won the week") and tab.texts(css("dialog b")) == ["20,554", "19,828"]
    expect clock_shown(tab) == ["00:00", "Day 8"] and is_paused(tab) and tab.is_checked("Autopilot")
    expect tab.texts(css(".days li")) == days and notices(tab) == [restored]

    // None of this is kept.
    tab.click("Keep flying")
    tab.click("Autopilot")
    wait(3s)
    tab.click("Pause")
  }

  tab.reload()
  tab.click("Same map again")
  tab.reload()
  expect clock_shown(tab) == ["19:00", "Day 1 of 7"] and score_shown(tab) == ["1,232", "1,093"]
  expect not tab.is_checked("Autopilot") and tab.count(css("dialog")) == 0
}

test "no kind of order is lost by a reload while the clock runs" {
  set_time_limit(120s)
  tab = open_paused()
  for (button, planes) in [("Add a jet", 2), ("Take a jet off", 1)] {
    tab.click("Normal speed")
    order(tab, "Vesper – Zenna", button)
    tab.reload()
    expect planes_on(tab, "Vesper – Zenna") == planes
  }

  for is_on in [true, false] {
    tab.click("Normal speed")
    tab.click("Autopilot")
    tab.reload()
    expect tab.is_checked("Autopilot") == is_on
  }
}

test "a week that nobody has touched is there the next day, and no time has passed in it" {
  tab = open_tab("/")
  tab.set_frame_rate(4)
  wait(10s)
  left = minute(tab)
  tab.close()
  wait(24h)
  later = open_tab("/")
  expect left - 45 < minute(later) <= left and left > 21 * hour
  expect notices(later) == [restored] and is_paused(later) and later.count(css(".hint")) == 1
}

test "a new map replaces the saved week, and the deal goes on from it after a reload" {
  set_time_limit(120s)
  tab = open_paused()
  order(tab, "Vesper – Zenna", "Add a jet")
  tab.click("Autopilot")
  tab.click("Fastest")
  wait(3s)
  expect clock_shown(tab)[1] == "Day 2 of 7"
  start_new_map(tab)
  tab.reload()
  expect clock_shown(tab) == ["19:00", "Day 1 of 7"]
    and score_shown(tab) == score_written(Game.new(5))
  expect tab.is_visible("3 spare jets") and not tab.is_checked("Autopilot")
  start_new_map(tab)
  expect score_shown(tab) == score_written(Game.new(10))
}

test "a restored week is drawn on its own map" {
  set_time_limit(480s)
  tab = open_map(is_paused: true)

  // Sparks move even while the clock is stopped, so these are well off the second map's routes.
  second = Game.new(maps.after(maps.first)).airways
  arcs = Traffic.of(second).services
    .keys()
    .map(service => routes.arc_of(second.atlas, service).on_screen(camera_of(tab)))
  grid = List.filled_by(48, k => vec2(F32(60 + k / 6 * 90), F32(100 + k % 6 * 75)))
  places = grid.filter(at => arcs.all(arc => arc.distance_to(at) > 50))[..18]
  first_map = places.map(at => color_at(tab, at))

  // The ground is painted just once, so the GPU has to be drawing when a map starts.
  tab.set_gpu_drawing(true)
  start_new_map(tab)
  tab.click("Pause")
  develop(tab)
  left = places.map(at => color_at(tab, at))

  tab.set_gpu_drawing(true)
  tab.reload()
  develop(tab)
  expect places.map(at => color_at(tab, at)) == left and left != first_map
}

fn zenna_and_orrin(tab: BrowserTab) -> List<Int?> {
  ["Vesper – Zenna", "Vesper – Orrin"].map(route => planes_on(tab, route))
}

test "two tabs go on with their own games, and the one that saved last is kept whole" {
  (first, second) = (open_paused(), open_paused())
  order(first, "Vesper – Zenna", "Add a jet")
  order(second, "Vesper – Orrin", "Add a jet")
  wait(5s)
  expect zenna_and_orrin(first) == [2, 1] and zenna_and_orrin(second) == [1, 2]
  second.reload()
  expect zenna_and_orrin(second) == [1, 2] and zenna_and_orrin(first) == [2, 1]

  order(first, "Vesper – Zenna", "Add a jet")
  second.reload()
  expect zenna_and_orrin(second) == [3, 1]
}

test "when two tabs run at once, what's kept is always one's whole week" {
  set_time_limit(120s)
  (first, second) = (open_paused(), open_paused())
  order(first, "Vesper – Zenna", "Add a jet")
  order(second, "Vesper – Orrin", "Add a jet")
  first.click("Fast")
  wait(500ms)
  second.click("Normal speed")
  var seen = Set<List<Int?>>()
  for _ in 0..4 {
    wait(600ms)
    third = open_tab("/")
    expect notices(third) == [restored]
    seen.add(zenna_and_orrin(third))
    third.close()
  }

  expect seen.size == 2 and seen.has([2, 1]) and seen.has([1, 2])
}

test "a tab that's hidden, or paused and only looked at, doesn't replace another's week" {
  (hidden, idle, played) = (open_paused(), open_paused(), open_paused())
  hidden.click("Normal speed")
  wait(1500ms)
  hidden.hide()
  order(played, "Vesper – Zenna", "Add a jet")
  idle.click("How to play")
  idle.click("Back to the map")
  wait(5s)
  played.reload()
  expect planes_on(played, "Vesper – Zenna") == 2 and clock_shown(played) == ["19:00", "Day 1 of 7"]
}

test "a drag that's refused in a paused tab doesn't replace the week that another tab played on" {
  set_time_limit(480s)
  first = open_map(is_paused: true)
  for _ in 0..3 {
    drag(first, on_city(first, "Vesper"), on_city(first, "Dovan"))
  }

  second = open_paused()
  play_fast(second, 22s)
  left = clock_shown(second)
  second.close()

  drag(first, on_city(first, "Vesper"), on_city(first, "Xanthe"))
  expect first.has_text(css(".toasts"), "You have no spare plane")
  first.reload()
  expect clock_shown(first) == left and left[1] == "Day 4 of 7"
}

// A tab whose last save failed has a week that it would save at any chance.
test "however an order is refused, what's kept stays as it was" {
  set_time_limit(240s)
  tab = open_paused()
  tab.click("Vesper – Zenna")
  tab.set_storage_full(each(false, true))
  for _ in 0..3 { tab.click("Add a jet") }
  tab.set_storage_full(false)
  tab.store(:local, key, "another tab's week")
  for button in ["Add a jet", "Add a commuter"] { tab.click(button) }
  tab.click("Close")
  find_city(tab, "Vesper")
  tab.click("Fly from Vesper to Dovan")
  tab.type("Fly from Vesper to…", "xan")
  tab.press("enter")
  expect tab.has_text(css(".toasts"), "You have no spare plane")
  expect tab.stored(:local, key) == "another tab's week"
}

test "if what's saved is nonsense, the first map starts, and the page says so" {
  tab = open_paused()
  start_new_map(tab)
  tab.click("Pause")
  tab.store(:local, key, "nonsense")
  tab.reload()
  expect notices(tab) == [not_restored] and not is_paused(tab)
  expect clock_shown(tab) == ["19:00", "Day 1 of 7"] and score_shown(tab) == ["1,232", "1,093"]

  wait(2s)
  tab.reload()
  expect notices(tab) == [restored]
}

test "with the storage full, orders are obeyed, and the page says once that they aren't saved" {
  tab = open_paused()
  tab.set_storage_full(true)
  for _ in 0..3 { order(tab, "Vesper – Zenna", "Add a jet") }
  expect planes_on(tab, "Vesper – Zenna") == 4 and notices(tab) == [not_saved]

  tab.click("Dismiss")
  tab.click("Normal speed")
  wait(3s)
  expect notices(tab) == [] and minute(tab) > 19 * hour

  // Once there's room, the whole week is saved.
  tab.set_storage_full(false)
  wait(2s)
  tab.reload()
  expect planes_on(tab, "Vesper – Zenna") == 4 and notices(tab) == [restored]
}

test "a week whose last order couldn't be saved doesn't come back without it" {
  tab = open_paused()
  order(tab, "Vesper – Zenna", "Add a jet")
  tab.set_storage_full(true)
  order(tab, "Vesper – Orrin", "Add a jet")
  tab.set_storage_full(false)
  tab.reload()
  expect zenna_and_orrin(tab) == [1, 1] and notices(tab) == []
}

test "a tab that can't save leaves another tab's week alone" {
  (first, second) = (open_paused(), open_paused())
  order(first, "Vesper – Zenna", "Add a jet")
  second.set_storage_full(true)
  order(second, "Vesper – Orrin", "Add a jet")
  expect notices(second) == [restored, not_saved]
  first.reload()
  expect zenna_and_orrin(first) == [2, 1]
}

test "a week from before there were commuters is turned away, with the usual message" {
  tab = open_blank_tab()
  tab.store(
    :local,
    key,
    `{"rules":3739332300,"seed":1,"orders":[],"now":1140,"fingerprint":3489714665}`,
  )
  tab.visit("/")
  expect tab.is_visible(not_restored) and spares_shown(tab) == ["3 spare jets"]
}

test "a week that was left at 22:47, before there were swaps, comes back at 22:47" {
  tab = open_blank_tab()
  tab.store(
    :local,
    key,
    `{"rules":3063814384,"seed":1,"orders":[`
      + `{"time":1140,"command":{"add_plane":[{"low":0,"high":20},"commuter"]}}`
      + `],"now":1367,"fingerprint":2311440388}`,
  )
  tab.visit("/")
  expect tab.is_visible(restored) and tab.is_visible("Vesper – Xanthe")
  expect score_shown(tab) == ["1,478", "1,367"] and tab.texts(css(".time")) == ["22:47"]
}
