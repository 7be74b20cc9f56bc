import ../helpers/drawn { Step }
import ../helpers/games { play_until }
import ../rules/basics { Route, hour }
import ../rules/kinds { Mix }
import ./game { Score }
import ./swaps

const alder = Route { low: 0, high: 1 }
const zenna = Route { low: 0, high: 9 }

fn text_of(game: Game) -> Text { write(game) else panic("the week is over") }

fn reloaded(game: Game) -> Game { restore(text_of(game)) else panic("it wasn't restored") }

// This compares the games themselves, and doesn't go by their fingerprints.
fn expect_same(game: Game, other: Game) {
  (a, b) = (game.airways, other.airways)
  expect (game.seed, game.has_autopilot, a.festival(), game.midnights, game.orders)
    == (other.seed, other.has_autopilot, b.festival(), other.midnights, other.orders)
  expect (a.now, a.allowance, a.market) == (b.now, b.allowance, b.market)
  expect a.atlas == b.atlas and a.demand == b.demand
  expect a.journal.journeys == b.journal.journeys and a.journal.landings == b.journal.landings
}

// If this fails, the rules have changed, and weeks that were saved before wouldn't go on as they
// would have. Give current_rules the new number, and the page will refuse them.
test "current_rules stands for the rules as they are" {
  set_time_limit(120s)
  var game = Game.new(1)
  game.give(:autopilot(true))
  play_until(edit game, 7 * day)
  expect fingerprint.of(game) == current_rules
}

test "a week that's restored on day 3 has its planes and its score, and ends as it would have" {
  set_time_limit(120s)
  var left = Game.new(1)
  expect left.airways.atlas.route_name(alder) == "Vesper – Alder"
  left.give(:add_plane(alder, :jet))
  play_until(edit left, 2 * day + 21 * hour)
  var game = reloaded(left)
  expect_same(game, left)
  expect game.score() == Score { player: 4_059, rival: 5_918 } and game.take_news() == []
  expect game.airways.routes(:player).get(alder)?.jets == 3
    and game.airways.spare_planes(:player).jets == 8
  play_until(edit game, 7 * day)
  expect game.score() == Score { player: 9_213, rival: 20_818 }
}

// There are few cities to choose from, so that orders meet on a route.
type BigCity = Int where 0 <= it < 4
type Pause = Int where 0 <= it <= 150
type Place = Int where 0 <= it < fair_seeds.size
type Drawn = Step<(BigCity, BigCity), Pause> where it is not :new_jet

fn take_steps(edit game: Game, steps: [Drawn]) {
  for step in steps {
    match step {
      :add((a, b), kind) => game.give(:add_plane(Route.between(a, b) else continue, kind))
      :take_off((a, b), kind) => game.give(:remove_plane(Route.between(a, b) else continue, kind))
      :swap((a, b), kind) => game.give(:swap_planes(Route.between(a, b) else continue, kind))
      :autopilot(is_on) => game.give(:autopilot(is_on))
      :wait(minutes) => play_until(edit game, game.airways.now + minutes)
      :new_jet => panic("it isn't drawn")
    }
  }
}

test "a restored week is the week that was left, and goes on as it would have" (
  place: Place,
  before: [Drawn; 10],
  after: [Drawn; 4],
) {
  set_time_limit(120s)
  var left = Game.new(fair_seeds[place])
  take_steps(edit left, before)
  var game = reloaded(left)
  expect_same(game, left)

  take_steps(edit left, after + [:wait(150)])
  take_steps(edit game, after + [:wait(150)])
  expect_same(game, left)
}

test "orders in the minutes of a delivery, a festival and the autopilot's moves keep their place" {
  var left = Game.new(1)
  for time in [22 * hour - 1, 22 * hour, day - 1, day, day + 1] {
    play_until(edit left, time)
    left.give(:autopilot(not left.has_autopilot))
    left.give(:remove_plane(zenna, :jet))
    left.give(:add_plane(alder, :jet))
    expect_same(reloaded(left), left)
  }
}

test "a swap is restored whether it's under way or over, and ends as it would have" {
  var left = Game.new(1)
  left.give(:swap_planes(zenna, :jet))
  until = swaps.awaited(left.airways.market.player_fleet, zenna)?.until else panic("it has to wait")
  play_until(edit left, each(19 * hour, until - 1, until))
  var game = reloaded(left)
  expect_same(game, left)

  play_until(edit left, until + hour)
  play_until(edit game, until + hour)
  expect_same(game, left)
  expect game.airways.routes(:player).get(zenna) == Mix { commuters: 2 }
}

test "a week is kept up to its last midnight, and nothing after that is" {
  set_time_limit(120s)
  var left = Game.new(1)
  play_until(edit left, 7 * day - 1)
  left.give(:add_plane(zenna, :jet))
  left.step()
  game = reloaded(left)
  expect_same(game, left)
  expect game.is_over()

  var ordered = copy left
  ordered.give(:add_plane(zenna, :jet))
  left.step()
  expect write(ordered) is none and write(left) is none
}

fn a_week() -> SavedWeek {
  var game = Game.new(1)
  game.give(:add_plane(zenna, :jet))
  play_until(edit game, 20 * hour)
  game.give(:remove_plane(alder, :jet))
  play_until(edit game, 21 * hour)
  json.decode<SavedWeek>(text_of(game))
}

test "a week isn't restored if any part of it has been changed" {
  set_time_limit(120s)
  week = a_week()
  expect restore(json.encode(week)) is not none
  [first, second] = week.orders else panic("there are two")
  for changed in [
    SavedWeek { ..week, rules: week.rules +% 1 },
    SavedWeek { ..week, fingerprint: week.fingerprint +% 1 },
    SavedWeek { ..week, seed: 5 },
    SavedWeek { ..week, now: week.now + 1 },
    SavedWeek { ..week, now: Int.max_value() },
    SavedWeek { ..week, now: -1, orders: [] },
    SavedWeek { ..week, orders: [first] },
    SavedWeek { ..week, orders: [second, first] },
    SavedWeek {
      ..week,
      orders: [Order { ..first, command: :add_plane(zenna, :commuter) }, second],
    },
    SavedWeek { ..week, orders: [Order { ..first, time: 0 }, second] },
    SavedWeek { ..week, orders: [first, Order { ..second, time: Int.max_value() }] },
    SavedWeek { ..week, orders: [first, Order { ..second, command: :remove_plane(zenna, :jet) }] },
    SavedWeek { ..week, orders: [first, Order { ..second, command: :swap_planes(alder, :jet) }] },
    SavedWeek { ..week, orders: [first, second, Order { ..second, command: :autopilot(true) }] },
  ] {
    expect (changed, restore(json.encode(changed)) is none) == (changed, true)
  }
}

test "nonsense, a week that's cut short, and a route that isn't on the map aren't restored" {
  text = json.encode(a_week())
  for nonsense in ["", "nonsense", "null", `{}`, "[]"] { expect restore(nonsense) is none }
  for size in 0..text.size { expect restore(text[..size]) is none }
  for end in [`"high":40`, `"high":0`] { expect restore(text.replace(`"high":9`, end)) is none }
}

test "a week on a map that isn't dealt isn't restored" {
  expect restore(text_of(Game.new(2))) is none
}

test "a week that was saved before there were commuters isn't restored" {
  untouched = `{"rules":3739332300,"seed":1,"orders":[],"now":1140,"fingerprint":3489714665}`
  played = `{"rules":3739332300,"seed":1,"orders":[`
    + `{"time":1140,"command":{"add_plane":{"low":0,"high":9}}},`
    + `{"time":1200,"command":{"remove_plane":{"low":0,"high":1}}}`
    + `],"now":1260,"fingerprint":2043943513}`
  expect restore(untouched) is none and restore(played) is none
}

test "a week that was saved before there were swaps is restored, whatever its orders" {
  played = `{"rules":3063814384,"seed":1,"orders":[`
    + `{"time":1140,"command":{"remove_plane":[{"low":0,"high":9},"jet"]}},`
    + `{"time":1500,"command":{"add_plane":[{"low":0,"high":9},"commuter"]}},`
    + `{"time":1500,"command":{"autopilot":true}}`
    + `],"now":3000,"fingerprint":3486544731}`
  expect restore(played)?.score() == Score { player: 3_719, rival: 3_752 }
}

// Refused orders used to be put on record. Here the last three were refused.
test "a week that was saved with refused orders in it is restored, and is saved as it was read" {
  dovan = `{"time":1140,"command":{"add_plane":[{"low":0,"high":3},"jet"]}},`
  played = `{"rules":3063814384,"seed":1,"orders":[`
    + dovan.repeat(4)
    + `{"time":1140,"command":{"remove_plane":[{"low":0,"high":9},"commuter"]}},`
    + `{"time":1140,"command":{"swap_planes":[{"low":0,"high":9},"commuter"]}}`
    + `],"now":1500,"fingerprint":2677160729}`
  game = restore(played) else panic("it wasn't restored")
  expect game.score() == Score { player: 1_660, rival: 1_526 } and write(game) == played
}

test "a week that was saved when the autopilot ignored swaps is restored, if it met none" {
  played = `{"rules":3063814384,"seed":1,"orders":[`
    + `{"time":1140,"command":{"swap_planes":[{"low":0,"high":9},"jet"]}},`
    + `{"time":1700,"command":{"autopilot":true}}`
    + `],"now":3000,"fingerprint":1362604400}`
  expect restore(played)?.score() == Score { player: 3_678, rival: 3_711 }
}
