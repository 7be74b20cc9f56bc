// Trades, as the player meets them at 19:00 on the first map.
import ../helpers/drawn { Step }
import ../helpers/games { add, play_until, route, run_for, take_off, vesper_to }
import ../rules/basics { hour }
import ../rules/plane { Flight }
import ./airways { Airways }
import ./game { Game }

fn spares_of(game: Game) -> Mix { game.airways.spare_planes(:player) }

fn flying(game: Game, name: Str) -> Mix? { game.airways.routes(:player).get(vesper_to(game, name)) }

fn expect_refused(edit game: Game, name: Str, kind: Kind, until: Minute?) {
  before = copy game.airways.market
  expect game.airways.can_add_from(:player, kind) == until
  expect not game.give(:add_plane(vesper_to(game, name), kind)) and game.airways.market == before
}

test "three spare jets make six commuters, and a seventh is refused" {
  var game = Game.new(1)
  add(edit game, "Xanthe", :commuter)
  expect spares_of(game) == Mix { jets: 2, commuters: 1 }
  add(edit game, "Xanthe", :commuter)
  expect spares_of(game) == Mix { jets: 2 }
  add(edit game, "Xanthe", :commuter, planes: 4)
  expect spares_of(game) == Mix {}
  expect_refused(edit game, "Xanthe", :commuter, none)
  expect flying(game, "Xanthe") == Mix { commuters: 6 }
}

test "the plane that's taken off is of the kind that's asked for" {
  var game = Game.new(1)
  expect not game.give(:remove_plane(vesper_to(game, "Pella"), :commuter))
  add(edit game, "Pella", :commuter, planes: 2)
  expect flying(game, "Pella") == Mix { jets: 1, commuters: 2 }
    and spares_of(game) == Mix { jets: 2 }
  take_off(edit game, "Pella", :jet)
  expect flying(game, "Pella") == Mix { commuters: 2 } and spares_of(game) == Mix { jets: 3 }
  expect not game.give(:remove_plane(vesper_to(game, "Pella"), :jet))
}

test "a jet isn't traded until it has flown the seats that it has sold" {
  var game = Game.new(1)
  add(edit game, "Alder", :jet, planes: 3)
  take_off(edit game, "Galen", :jet)
  expect spares_of(game) == Mix { jets: 1 }
  jet = copy game.airways.market.player_fleet.first_where(plane => plane.route is none)
    else panic("one is spare")
  sold = jet.flights.filter(flight => flight.sold > 0)
  expect sold.map(flight => flight.departs) == [19 * hour + 3, 21 * hour + 10]

  landing = 22 * hour + 47
  for time in [19 * hour, landing - 1] {
    play_until(edit game, time)
    expect_refused(edit game, "Xanthe", :commuter, landing)
  }

  game.step()
  add(edit game, "Xanthe", :commuter)
  expect spares_of(game) == Mix { commuters: 1 }
  expect not game.airways.market.player_fleet.any(plane => plane.id == jet.id)

  // Everyone who booked either flight was aboard when it landed.
  journal = game.airways.journal
  for flight in sold {
    booked = journal.journeys.count(
      each => each.hops.any(hop => hop.plane == jet.id and hop.departs == flight.departs)
    )
    expect booked >= flight.sold
    expect journal.landings.any(each => each.flight == Flight { ..flight, sold: booked })
  }
}

test "two commuters aren't traded for a jet while one of them is in the sky" {
  var game = Game.new(1)
  add(edit game, "Alder", :jet, planes: 2)
  add(edit game, "Xanthe", :commuter)
  expect spares_of(game) == Mix { commuters: 1 }
  expect_refused(edit game, "Orrin", :jet, none)

  take_off(edit game, "Xanthe", :commuter)
  expect spares_of(game) == Mix { commuters: 2 }
  landing = 19 * hour + 49
  for time in [19 * hour, landing - 1] {
    play_until(edit game, time)
    expect_refused(edit game, "Orrin", :jet, landing)
  }

  game.step()
  add(edit game, "Orrin", :jet)
  expect spares_of(game) == Mix {}
  expect flying(game, "Orrin") == Mix { jets: 2 }
}

test "a spare plane that's still flying is used, sooner than trading for a new one" {
  var game = Game.new(1)
  add(edit game, "Xanthe", :commuter, planes: 2)
  take_off(edit game, "Xanthe", :commuter)
  ids = game.airways.market.player_fleet.map(plane => plane.id)
  add(edit game, "Farrow", :commuter)
  expect spares_of(game) == Mix { jets: 2 }
  expect game.airways.market.player_fleet.map(plane => plane.id) == ids
}

test "a parked jet is traded before one that's undelivered" {
  var game = Game.new(1)
  take_off(edit game, "Galen", :jet)
  play_until(edit game, 23 * hour)
  add(edit game, "Xanthe", :commuter)
  expect undelivered(game.airways.market.player_fleet, 12) == Mix { jets: 3, commuters: 1 }
}

// A plain model of the rules. It counts the undelivered planes one by one, where the game works
// them out from the allowance. `busy_until` has the last landing of each plane that's spare.
type Hangar { undelivered: List<Kind>, busy_until: List<(Kind, Minute)> = [] }

fn Hangar.spare(self, kind: Kind) -> Int {
  @undelivered.count(each => each == kind) + @busy_until.count(each => each.0 == kind)
}

fn Hangar.can_add_from(self, kind: Kind, now: Minute) -> Minute? {
  if @spare(kind) > 0 { return now }
  times = @undelivered.map(_ => now) + @busy_until.map(each => max(each.1, now))
  times.sorted().get(if kind == :jet { 1 } else { 0 })
}

fn Hangar.use(edit self, kind: Kind, now: Minute) {
  if @spare(kind) == 0 {
    parked = @busy_until.count(each => each.1 <= now)
    for _ in parked..if kind == :jet { 2 } else { 1 } { _ = @undelivered.pop() }
    @undelivered += if kind == :jet { [Kind.jet] } else { [Kind.commuter, Kind.commuter] }
  }

  if @undelivered.find(kind) is some(place) { _ = @undelivered.remove(place) }
}

type Spoke = Int where 1 <= it <= 3
type Pause = Int where 0 <= it <= 3 * hour
type Drawn = Step<Spoke, Pause> where it is not :swap(_, _) | :autopilot(_)

test "on any orders, planes are added, traded and refused as a plain model says" (
  steps: [Drawn; 40],
) {
  set_time_limit(120s)
  var airways = Airways.new(1, 2), hangar = Hangar { undelivered: [:jet, :jet] }
  var traded = Set<Int>()
  for step in steps {
    (before, now) = (copy airways.market.player_fleet, airways.now)
    match step {
      :add(spoke, kind) => {
        ready = hangar.can_add_from(kind, now)
        expect airways.can_add_from(:player, kind) == ready
        expect airways.add_plane(:player, route(0, spoke), kind) == (ready == now)
        if ready == now {
          hangar.use(kind, now)
        } else {
          expect airways.market.player_fleet == before
        }
      }
      :take_off(spoke, kind) => airways.remove_plane(:player, route(0, spoke), kind)
      :wait(minutes) => run_for(edit airways, minutes)
      :new_jet => {
        airways.allow_another_plane()
        hangar.undelivered.push(:jet)
      }
      else => panic("it isn't drawn")
    }

    fleet = airways.market.player_fleet
    for was in before {
      match fleet.first_where(plane => plane.id == was.id) {
        some(plane) => expect plane.kind == was.kind
        none => {
          expect step is :add(_, _) and was.route is none and was.flights.is_empty()
          traded.add(was.id)
        }
      }
    }

    expect not fleet.any(plane => traded.has(plane.id))
    hangar.busy_until = fleet
      .filter(plane => plane.route is none)
      .map(plane => (plane.kind, plane.flights.map(flight => flight.arrives).max() else 0))
    expect airways.spare_planes(:player)
      == Mix { jets: hangar.spare(:jet), commuters: hangar.spare(:commuter) }

    owned = hangar.undelivered + fleet.map(plane => plane.kind)
    expect owned.size + owned.count(kind => kind == :jet) == 2 * airways.allowance
  }
}
