// Swaps, as the player meets them at 19:00 on the first map.
import ../helpers/drawn { Step }
import ../helpers/games { route, run_for, run_until, vesper_to }
import ../rules/basics { hour }
import ./airways { Airways }
import ./game { Game }

// The first map's airways, and the route from the player's home to this city.
fn opening(name: Str) -> (Airways, Route) {
  game = Game.new(1)
  (game.airways, vesper_to(game, name))
}

fn planes_of(airways: Airways) -> read List<Plane> { airways.market.player_fleet }

fn flying(airways: Airways, flown: Route) -> Mix { airways.routes(:player).get(flown) else Mix {} }

test "a jet that has sold nothing is swapped at once, even with nothing spare" {
  var (airways, alder) = opening("Alder")
  for _ in 0..3 { airways.add_plane(:player, alder, :jet) }
  expect airways.swap_planes(:player, alder, :jet)
  expect flying(airways, alder) == Mix { jets: 4, commuters: 2 }
  expect airways.spare_planes(:player) == Mix {} and awaited(planes_of(airways), alder) is none
}

test "two commuters are swapped for a jet, and the spare planes are left alone" {
  var (airways, orrin) = opening("Orrin")
  for _ in 0..3 { airways.add_plane(:player, orrin, :commuter) }
  expect airways.spare_planes(:player) == Mix { jets: 1, commuters: 1 }
  expect airways.swap_planes(:player, orrin, :commuter)
  expect flying(airways, orrin) == Mix { jets: 2, commuters: 1 }
  expect airways.spare_planes(:player) == Mix { jets: 1, commuters: 1 }
}

test "a swap is refused if the route hasn't the planes, whatever is spare" {
  var (airways, pella) = opening("Pella")
  airways.add_plane(:player, pella, :commuter)
  airways.remove_plane(:player, pella, :jet)
  before = copy airways.market
  for kind in Kind.all { expect not airways.swap_planes(:player, pella, kind) }
  expect airways.market == before
}

test "a jet flies the seats that it has sold, and its commuters come in the minute that it lands" {
  var (airways, galen) = opening("Galen")
  jet = copy planes_of(airways).first_where(plane => plane.route == galen) else panic("it has one")
  expect airways.swap_planes(:player, galen, :jet)

  landing = 22 * hour + 47
  for time in [19 * hour, landing - 1] {
    run_until(edit airways, time)
    expect flying(airways, galen) == Mix {} and airways.spare_planes(:player) == Mix { jets: 3 }
    expect awaited(planes_of(airways), galen)
      == Awaited { planes: Mix { commuters: 2 }, until: landing }
  }

  airways.step()
  expect flying(airways, galen) == Mix { commuters: 2 }
    and awaited(planes_of(airways), galen) is none
  expect airways.spare_planes(:player) == Mix { jets: 3 }
  expect not planes_of(airways).any(plane => plane.id == jet.id)

  // One leaves each end at once.
  firsts = planes_of(airways).filter(plane => plane.route == galen).map(plane => plane.flights[0])
  expect firsts.map(flight => (flight.from, flight.departs)).sorted()
    == [(galen.low, landing), (galen.high, landing)]
  for sold in jet.flights.filter(flight => flight.sold > 0) {
    expect airways.journal.landings.any(each => {
      (each.flight.to, each.flight.departs) == (sold.to, sold.departs)
        and each.flight.sold >= sold.sold
    })
  }
}

test "a plane that's being swapped can't be added elsewhere, traded, taken off or swapped again" {
  var (airways, galen) = opening("Galen")
  alder = route(0, 1)
  for _ in 0..3 { airways.add_plane(:player, alder, :jet) }
  airways.swap_planes(:player, galen, :jet)
  before = copy airways.market
  for kind in Kind.all {
    expect airways.can_add_from(:player, kind) is none
      and not airways.add_plane(:player, alder, kind)
    expect not airways.remove_plane(:player, galen, kind)
    expect not airways.swap_planes(:player, galen, kind)
  }

  expect airways.market == before

  // The jet that's sent back to work is the spare one, though the swapped one is free sooner.
  airways.remove_plane(:player, route(0, 9), :jet)
  expect airways.add_plane(:player, galen, :jet)
  run_until(edit airways, 23 * hour)
  expect flying(airways, galen) == Mix { jets: 1, commuters: 2 }
}

test "a jet doesn't come until the second of its commuters has landed" {
  var (airways, pella) = opening("Pella")
  for _ in 0..2 { airways.add_plane(:player, pella, :commuter) }
  run_for(edit airways, 5 * hour)
  expect airways.swap_planes(:player, pella, :commuter)
  going = planes_of(airways).filter(plane => plane.swapped_from == pella)
  [first, second] = going.filter_map(plane => plane.flights.last()?.arrives).sorted()
    else panic("both have flights")
  expect first < second and awaited(planes_of(airways), pella)?.until == second

  run_until(edit airways, second - 1)
  expect flying(airways, pella) == Mix { jets: 1 }
    and airways.spare_planes(:player) == Mix { jets: 2 }
  airways.step()
  expect flying(airways, pella) == Mix { jets: 2 }
    and airways.spare_planes(:player) == Mix { jets: 2 }
}

// A plain model of one route. `going` has each swapped plane's kind, and when it's done flying.
type Ledger { planes: Mix = Mix {}, going: List<(Kind, Minute)> = [] }

fn Ledger.catch_up(edit self, now: Minute) {
  @going.sort_by(each => each.1)
  while @going.find_where(each => each.0 == :jet and each.1 <= now) is some(place) {
    _ = @going.remove(place)
    @planes.commuters += 2
  }

  while @going.count(each => each.0 == :commuter and each.1 <= now) >= 2 {
    for _ in 0..2 {
      _ = @going.remove(@going.find_where(each => each.0 == :commuter) else panic("there are two"))
    }

    @planes.jets += 1
  }
}

// Returns false if the route hasn't the planes.
fn Ledger.swap(edit self, fleet: [Plane], flown: Route, kind: Kind, now: Minute) -> Bool {
  needed = if kind == :jet { 1 } else { 2 }
  if @planes.count(kind) < needed { return false }
  done = fleet.filter(plane => plane.route == flown and plane.kind == kind).map(plane => {
    plane.flights.last_where(flight => flight.sold > 0 or flight.departs <= now)?.arrives else now
  })

  @going += done.sorted()[..needed].map(time => (kind, time))
  @planes.add(kind, -needed)
  true
}

type Spoke = Int where 1 <= it <= 2
type Pause = Int where 0 <= it <= 2 * hour
type Drawn = Step<Spoke, Pause> where it is not :new_jet | :autopilot(_)

// Brings the model up to the minute, and compares it with the airways.
fn expect_as_modeled(airways: Airways, edit ledgers: Map<Route, Ledger>) {
  var owned = airways.spare_planes(:player)
  for flown, edit ledger in ledgers {
    ledger.catch_up(airways.now)
    expect flying(airways, flown) == ledger.planes
    expect awaited(planes_of(airways), flown)?.until == ledger.going.map(each => each.1).max()
    for kind in Kind.all {
      owned.add(kind, ledger.planes.count(kind) + ledger.going.count(each => each.0 == kind))
    }
  }

  expect 2 * owned.jets + owned.commuters == 2 * airways.allowance
}

test "on any orders, swaps begin and end as a plain model says, and touch nothing else" (
  steps: [Drawn; 30],
) {
  set_time_limit(120s)
  var airways = Airways.new(1, 8), ledgers = Map<Route, Ledger>()
  starters: List<Drawn> = [:add(1, :jet), :add(1, :commuter), :add(2, :commuter), :add(2, :jet)]
  half_a_day: List<Drawn> = List.filled(6, :wait(2 * hour))
  for step in starters + starters + [:wait(hour)] + steps + half_a_day {
    (before, spare) = (copy planes_of(airways), airways.spare_planes(:player))
    match step {
      :add(spoke, kind) => if airways.add_plane(:player, route(0, spoke), kind) {
        ledgers.get_or_insert(route(0, spoke), Ledger {}).planes.add(kind, 1)
      }
      :take_off(spoke, kind) => if airways.remove_plane(:player, route(0, spoke), kind) {
        ledgers[route(0, spoke)].planes.add(kind, -1)
      }
      :swap(spoke, kind) => {
        flown = route(0, spoke)
        can_swap = ledgers[flown].swap(before, flown, kind, airways.now)
        expect airways.swap_planes(:player, flown, kind) == can_swap
        for plane in before {
          if plane.route != flown and plane.swapped_from != flown {
            expect planes_of(airways).has(plane)
          }
        }
      }
      :wait(minutes) => for _ in 0..minutes {
        airways.step()
        expect_as_modeled(airways, edit ledgers)
      }
      else => panic("it isn't drawn")
    }

    expect_as_modeled(airways, edit ledgers)
    if step is :swap(_, _) | :wait(_) { expect airways.spare_planes(:player) == spare }
  }

  // Twelve hours have passed since the last order.
  expect planes_of(airways).all(plane => plane.swapped_from is none)
}
