// Watches planes leave, as someone at the airport would, to see that they're evenly spaced.
import ../helpers/drawn { Step, obey }
import ../helpers/games { add, play_until, route, run_for, take_every_jet_off, take_off, vesper_to }
import ../rules/basics { Airline, CityId, Minute, Route, city_count, day, hour }
import ../rules/kinds { Kind }
import ../rules/plane { Flight }
import ./airways { Airways }
import ./atlas { Atlas }
import ./game { Game }
import ./swaps
import ./traffic { Service }

const settling_time = 36 * hour

// A time in which a route keeps the same planes.
data Spell { service: Service, planes: Int, from: Minute, until: Minute }

// `departures` has the flights that have left with seats for sale. `changes` says when each route
// gained or lost a plane, and how many it then had.
type Logbook {
  departures: List<(Airline, Flight)> = [],
  changes: Map<Service, List<(Minute, Int)>> = Map(),
}

fn Logbook.new(airways: Airways) -> Logbook {
  var log = Logbook {}
  for airline in Airline.all {
    for flown, _ in airways.routes(airline) { log.note_change(airways, airline, flown) }
  }

  log
}

// A swap counts from the player's click, though its new planes may come hours later.
fn Logbook.note_change(edit self, airways: Airways, airline: Airline, changed: Route) {
  awaited = swaps.awaited(airways.market.fleet(airline), changed)?.planes.total() else 0
  planes = awaited + (airways.routes(airline).get(changed)?.total() else 0)
  @changes.get_or_insert(Service { airline, route: changed }, []).push((airways.now, planes))
}

fn Logbook.note_departures(edit self, airways: Airways) {
  for airline in Airline.all {
    for plane in airways.market.fleet(airline) {
      flight = plane.flights.first() else continue
      if flight.departs == airways.now and flight.seats > 0 { @departures.push((airline, flight)) }
    }
  }
}

fn Logbook.play_until(edit self, edit game: Game, time: Minute) {
  while game.airways.now < time {
    @note_departures(game.airways)
    game.step()
    for news in game.take_news() {
      :moved(airline, moves) = news else continue
      for move in moves {
        routes: List<Route> = match move {
          :add(_, changed) | :remove(_, changed) => [changed]
          :transfer(_, from, to) => [from, to]
        }

        for changed in routes { @note_change(game.airways, airline, changed) }
      }
    }
  }
}

fn Logbook.flights(self, spell: Spell, end: CityId) -> List<Flight> {
  found = @departures.filter(((airline, flight)) => {
    airline == spell.service.airline
      and (flight.from, flight.to) == (end, spell.service.route.other_end(end))
      and spell.from <= flight.departs < spell.until
  })

  found.map(each => each.1)
}

fn Logbook.times(self, spell: Spell, end: CityId) -> List<Minute> {
  @flights(spell, end).map(flight => flight.departs)
}

fn Logbook.expect_even(self, spell: Spell, round_trip: Int) {
  (shortest, longest) = (round_trip / spell.planes, round_trip.ceil_div(spell.planes))
  for end in [spell.service.route.low, spell.service.route.high] {
    times = @times(spell, end)
    gaps = List.filled_by(max(times.size - 1, 0), k => times[k + 1] - times[k])
    expect gaps.filter(gap => gap != shortest and gap != longest) == []

    // No flight is missing at the start or the finish, and no plane lingers on the ground.
    expect (times.first() else spell.until) - spell.from < longest
    expect spell.until - (times.last() else spell.from) <= longest
    for k in spell.planes..times.size { expect times[k] - times[k - spell.planes] == round_trip }
  }
}

// Checks each route from 36 hours after each change until the next, and returns those spells.
fn Logbook.expect_settled(self, airways: Airways) -> List<Spell> {
  var spells = List<Spell>()
  for service, changes in @changes {
    round_trip = 2 * airways.atlas.flight_minutes(service.route.low, service.route.high) + 2 * 30
    for k, change in changes {
      until = changes.get(k + 1).map(next => next.0) else airways.now
      spell = Spell { service, planes: change.1, from: change.0 + settling_time, until }
      if spell.planes == 0 or spell.from >= spell.until { continue }
      @expect_even(spell, round_trip)
      spells.push(spell)
    }
  }

  spells
}

fn expect_even_on_day_4(take game: Game, name: Str, planes: Int, round_trip: Int) {
  service = Service { airline: :player, route: vesper_to(game, name) }
  expect game.airways.routes(:player).get(service.route)?.total() == planes

  var log = Logbook.new(game.airways)
  log.play_until(edit game, 4 * day)
  log.expect_even(Spell { service, planes, from: 3 * day, until: 4 * day }, round_trip)
}

test "with a third plane, Vesper – Alder leaves every 88 minutes" {
  var game = Game.new(1)
  add(edit game, "Alder", :jet)
  expect_even_on_day_4(game, "Alder", 3, 3 * 88)
}

test "with five planes, Vesper – Alder leaves every 52 or 53 minutes" {
  var game = Game.new(1)
  add(edit game, "Alder", :jet, planes: 3)
  expect_even_on_day_4(game, "Alder", 5, 264)
}

test "after gaining two planes and losing one, Vesper – Galen leaves every 127 minutes" {
  var game = Game.new(1)
  add(edit game, "Galen", :jet, planes: 2)
  take_off(edit game, "Galen", :jet)
  expect_even_on_day_4(game, "Galen", 2, 2 * 127)
}

test "after a third plane for just an hour, Vesper – Alder leaves every 132 minutes" {
  var game = Game.new(1)
  add(edit game, "Alder", :jet)
  play_until(edit game, 20 * hour)
  take_off(edit game, "Alder", :jet)
  expect_even_on_day_4(game, "Alder", 2, 2 * 132)
}

test "with a fifth plane that comes from Pella, Vesper – Orrin leaves every 38 minutes" {
  var game = Game.new(1)
  take_off(edit game, "Pella", :jet)
  add(edit game, "Orrin", :jet, planes: 4)
  expect game.airways.market.player_fleet.size == 12
  expect_even_on_day_4(game, "Orrin", 5, 5 * 38)
}

test "a jet and two commuters leave each end of Vesper – Pella 52 minutes apart, in rotation" {
  var game = Game.new(1)
  add(edit game, "Pella", :commuter, planes: 2)
  service = Service { airline: :player, route: vesper_to(game, "Pella") }
  var log = Logbook.new(game.airways)
  log.play_until(edit game, 4 * day)
  spell = Spell { service, planes: 3, from: 3 * day, until: 4 * day }
  log.expect_even(spell, 3 * 52)
  for end in [service.route.low, service.route.high] {
    seats = log.flights(spell, end).map(flight => flight.seats)
    first_jet = seats.find(24) else panic("the jet never left")
    expect seats == List.filled_by(seats.size, k => if k % 3 == first_jet { 24 } else { 10 })
  }
}

test "after a jet is added to Vesper – Pella and one is swapped, it leaves every 52 minutes" {
  var game = Game.new(1)
  add(edit game, "Pella", :jet)
  expect game.give(:swap_planes(vesper_to(game, "Pella"), :jet))
  expect_even_on_day_4(game, "Pella", 3, 3 * 52)
}

test "thirty jets make sixty commuters, which leave each end of one route 2 or 3 minutes apart" {
  set_time_limit(120s)
  var game = Game.new(1)
  take_every_jet_off(edit game)
  play_until(edit game, 6 * day + 16 * hour)
  add(edit game, "Pella", :commuter, planes: 60)
  service = Service { airline: :player, route: vesper_to(game, "Pella") }
  expect not game.give(:add_plane(service.route, :commuter))

  var log = Logbook.new(game.airways)
  log.play_until(edit game, 8 * day + 16 * hour)
  log.expect_even(Spell { service, planes: 60, from: 7 * day, until: game.airways.now }, 156)
}

test "a third plane to Alder moves no sold flight, and no flight to Zenna" {
  var game = Game.new(1)
  zenna = Service { airline: :player, route: vesper_to(game, "Zenna") }
  on_sale = game.airways.market.player_fleet
    .flat_map(plane => plane.flights)
    .filter(flight => flight.departs >= 19 * hour)
  kept = on_sale.filter(flight => flight.sold > 0 or route(flight.from, flight.to) == zenna.route)
  expect kept.count(flight => route(flight.from, flight.to) == vesper_to(game, "Alder")) == 3

  add(edit game, "Alder", :jet)
  var log = Logbook.new(game.airways)
  log.play_until(edit game, 4 * day)
  for flight in kept {
    expect log.departures.any(((airline, flown)) => {
      airline == :player
        and flown.sold >= flight.sold
        and Flight { ..flown, sold: flight.sold } == flight
    })
  }

  log.expect_even(Spell { service: zenna, planes: 1, from: 19 * hour, until: 4 * day }, 248)
}

test "a route settles as soon as its sold flights allow, whichever way it changes" {
  var game = Game.new(1)
  service = Service { airline: :player, route: vesper_to(game, "Alder") }
  sold = game.airways.market.player_fleet
    .flat_map(plane => plane.flights)
    .filter(flight => flight.sold > 0 and route(flight.from, flight.to) == service.route)
  last_landing = sold.map(flight => flight.arrives).max() else panic("nothing was sold")

  planes = each(1, 3, 4, 5)
  if planes == 1 {
    take_off(edit game, "Alder", :jet)
  } else {
    add(edit game, "Alder", :jet, planes: planes - 2)
  }

  var log = Logbook.new(game.airways)
  log.play_until(edit game, 2 * day)
  log.expect_even(Spell { service, planes, from: last_landing + 30, until: 2 * day }, 264)
}

test "in a week on autopilot, every route of either airline settles within 36 hours" {
  set_time_limit(120s)
  var game = Game.new(each(1, 2, 3))
  game.give(:autopilot(true))
  var log = Logbook.new(game.airways)
  log.play_until(edit game, 7 * day)
  spells = log.expect_settled(game.airways)
  for airline in Airline.all {
    expect spells.count(spell => spell.service.airline == airline and spell.planes > 1) >= 3
  }
}

// Whether each wait at the gate is a fair share of the round trip, from the spell's first minute.
fn Logbook.is_even(self, spell: Spell, round_trip: Int) -> Bool {
  (shortest, longest) = (round_trip / spell.planes, round_trip.ceil_div(spell.planes))
  [spell.service.route.low, spell.service.route.high].all(end => {
    times = @times(spell, end)
    gaps = List.filled_by(max(times.size - 1, 0), k => times[k + 1] - times[k])
    (times.first() else spell.until) - spell.from < longest
      and gaps.all(gap => gap == shortest or gap == longest)
  })
}

test "in a week on autopilot, nine changes in ten have settled after ten hours" {
  set_time_limit(120s)
  var game = Game.new(each(1, 2, 3))
  game.give(:autopilot(true))
  var log = Logbook.new(game.airways)
  log.play_until(edit game, 7 * day)

  // These are the changes after which a route was left alone for 36 hours.
  spells = log.expect_settled(game.airways)
  quick = spells.count(spell => {
    flown = spell.service.route
    round_trip = 2 * game.airways.atlas.flight_minutes(flown.low, flown.high) + 2 * 30
    log.is_even(Spell { ..spell, from: spell.from - settling_time + 10 * hour }, round_trip)
  })

  expect spells.size >= 30 and 10 * quick >= 9 * spells.size
}

// Three of the four routes share their ends, so a plane that moves may or may not need ferrying.
type Pair = Int where 0 <= it < 4

// How many times over an order is given.
type Few = Int where 1 <= it <= 7

type Pause = Int where 0 <= it <= 12 * hour
type Drawn = Step<(Airline, Pair, Few), Pause> where it is not :new_jet | :autopilot(_)
type Steps = List<Drawn> where it.size <= 16

fn longest_route(atlas: Atlas) -> Route {
  all = List.filled_by(city_count * city_count, k => Route.between(k / city_count, k % city_count))
  all.filter_map(each => each).max_by(each => atlas.flight_minutes(each.low, each.high))
    else panic("there are many")
}

fn Logbook.run_for(edit self, edit airways: Airways, minutes: Int) {
  for _ in 0..minutes {
    @note_departures(airways)
    airways.step()
  }
}

fn Logbook.take_step(edit self, edit airways: Airways, step: Drawn) {
  routes = [route(0, 1), route(0, 2), route(1, 2), longest_route(airways.atlas)]
  match step {
    :add(place, _) | :take_off(place, _) | :swap(place, _) => {
      (airline, pair, times) = place
      for _ in 0..times {
        if obey(edit airways, airline, routes[pair], step) {
          @note_change(airways, airline, routes[pair])
        }
      }
    }
    :wait(minutes) => @run_for(edit airways, minutes)
    else => panic("it isn't drawn")
  }
}

// Each airline begins with seats sold on four routes, and with four planes yet to be delivered.
test "whatever the airlines do, each route leaves evenly from 36 hours after its last change" (
  seed: u8,
  steps: Steps,
) {
  set_time_limit(120s)
  var airways = Airways.new(seed, 12), log = Logbook {}
  for airline in Airline.all {
    for pair in 0..4 { log.take_step(edit airways, :add((airline, pair, 2), :jet)) }
  }

  log.run_for(edit airways, 2 * hour)
  for step in steps { log.take_step(edit airways, step) }

  log.run_for(edit airways, settling_time + day)
  _ = log.expect_settled(airways)
}

test "a whole fleet settles in time, when it's moved to the map's longest route" {
  set_time_limit(120s)
  var airways = Airways.new(each(1, 2, 3), 30), log = Logbook {}
  (kind, planes) = each((Kind.jet, 30), (Kind.commuter, 60))
  for _ in 0..planes { log.take_step(edit airways, :add((:player, 0, 1), kind)) }
  for _ in 0..planes {
    log.run_for(edit airways, 7)
    log.take_step(edit airways, :take_off((:player, 0, 1), kind))
    log.take_step(edit airways, :add((:player, 3, 1), kind))
  }

  log.run_for(edit airways, settling_time + day)
  expect log.expect_settled(airways).map(spell => spell.planes) == [planes]
}

test "a whole fleet settles in time, when it's swapped and swapped back on the longest route" {
  set_time_limit(120s)
  var airways = Airways.new(each(1, 2, 3), 30), log = Logbook {}
  for _ in 0..30 { log.take_step(edit airways, :add((:player, 3, 1), :jet)) }
  for kind in Kind.all {
    log.run_for(edit airways, 5 * hour)
    for _ in 0..30 { log.take_step(edit airways, :swap((:player, 3, 1), kind)) }
    log.run_for(edit airways, settling_time + day)
  }

  expect log.expect_settled(airways).map(spell => spell.planes) == [60, 30]
}

test "a route settles in time, however often it was changed before" {
  var airways = Airways.new(1, 3), log = Logbook {}
  log.take_step(edit airways, :add((:player, 3, 3), :jet))
  for _ in 0..100 {
    log.run_for(edit airways, 3)
    log.take_step(edit airways, :take_off((:player, 3, 1), :jet))
    log.take_step(edit airways, :add((:player, 3, 1), :jet))
  }

  log.run_for(edit airways, settling_time + day)
  expect log.expect_settled(airways).map(spell => spell.planes) == [3]
}
