// A week's contest between the player and the rival: new planes, festivals, the rival's moves and
// the score.
import json { Json }
import random { Rng }
import ../rules/basics { Airline, CityId, Minute, Route, day, hour }
import ../rules/kinds { Kind }
import ../rules/market { Tally }
import ./airways {
  Airways, airways_continue, continue_and_replan, has_added, has_removed, has_swapped,
  is_replanned_by, replan_twice, replanning_continues,
}
import ./journal { Journey }
import ./planner { Move }
import ./specs/swapping { flies_without_orders }

pub const season_days = 7

const opening_routes = 9
const opening_allowance = 12

// The player arrives to find a day's traffic already under way.
const opening_time = 19 * hour

const delivery_interval = 8 * hour
const planning_interval = 2 * hour

// A planner's turn puts this many spare jets to work, or their worth in commuters. Any more would
// stall the page.
const jets_a_turn = 3

// A planner's whole turn is one piece of news, so that it doesn't crowd out the rest.
pub type News = delivery | festival(CityId) | moved(Airline, List<Move>) | season_over

// How many travelers each airline had carried at some time.
pub data Score { player: Int, rival: Int }

// Something that the player did, and in which minute.
pub type Command =
  | add_plane(Route, Kind)
  | remove_plane(Route, Kind)
  | swap_planes(Route, Kind)
  | autopilot(Bool)

pub data Order { time: Minute, command: Command }
Command is Json
Order is Json

// `midnights` has the score at the end of each day of the season. `news` is what the page has yet
// to hear of. The seed and the player's `orders` decide all the rest.
pub type Game {
  pub readonly seed: Int,
  pub readonly airways: Airways,
  pub readonly orders: List<Order> = [],
  pub readonly has_autopilot: Bool = false,
  pub readonly midnights: List<Score> = [],
  news: List<News> = [],
  rng: Rng,
}
  // Each midnight of the season has its score, which counts everyone who had booked by then.
  claim @midnights.size == min(@airways.now / day, 7)
    and every k, score in @midnights { is_score_at(score, @airways.journal.history, (k + 1) * day) }
  // Twelve jets, and at most one more in each eight hours from the first midnight, up to thirty.
  claim @airways.allowance <= min(10 + @airways.now / (8 * hour), 30)
  // The airways are never swapped for others, in which the planes might be elsewhere.
  claim every method { airways_continue(old @airways, @airways) }
  // The map stays the same, and no order is ever forgotten or rewritten.
  claim every method {
    @seed == old @seed and @orders[..(old @orders).size] == old @orders
  }

pub fn Game.new(seed: Int) -> Game {
  claim result.seed == seed and result.orders.is_empty()

  var opening = Airways.new(seed, opening_allowance)
  for _ in 0..opening_routes {
    for airline in Airline.all {
      spoke = planner.best_spoke(opening, airline, home_of(airline)) else continue
      opening.add_plane(airline, spoke, :jet)
    }
  }

  while opening.now < opening_time { opening.step() }

  Game { seed, airways: opening, rng: random.stream(seed, 2) }
}

pub fn home_of(airline: Airline) -> CityId {
  if airline == :player { 0 } else { 1 }
}

// Gives one of the player's orders, or returns false if it can't be obeyed.
pub fn Game.give(edit self, command: Command) -> ignorable Bool {
  claim has_carried_out(old self, self, command, result)
  claim if result { has_noted(old self, self, command) } else { identical(self, old self) }

  is_obeyed = @carry_out(command)
  if is_obeyed { @note(command) }
  is_obeyed
}

// Gives an order from a saved week again. Older saves have refused orders too, which stay on record
// so that the week is the one that was saved.
pub fn Game.repeat(edit self, command: Command) {
  claim has_noted(old self, self, command)

  _ = @carry_out(command)
  @note(command)
}

fn Game.carry_out(edit self, command: Command) -> Bool {
  match command {
    :add_plane(route, kind) => @airways.add_plane(:player, route, kind)
    :remove_plane(route, kind) => @airways.remove_plane(:player, route, kind)
    :swap_planes(route, kind) => @airways.swap_planes(:player, route, kind)
    :autopilot(is_on) => {
      @has_autopilot = is_on
      true
    }
  }
}

fn Game.note(edit self, command: Command) { @orders.push(Order { time: @airways.now, command }) }

// Moves everything on by a minute. After the season, the traffic goes on but the fleets stop
// growing.
pub fn Game.step(edit self) {
  claim @airways.now == old @airways.now + 1 and @orders == old @orders

  // Without the autopilot, only the end of a swap changes the player's routes or their times.
  claim @has_autopilot == old @has_autopilot
    and (@has_autopilot
      or flies_without_orders(
        old @airways.market.player_fleet,
        @airways.market.player_fleet,
        @airways.atlas,
        @airways.now,
      ))

  @airways.step()
  now = @airways.now
  if now % day == 0 and @midnights.size < season_days {
    @midnights.push(score_of(@airways.market.tally))
    if @is_over() { @news.push(:season_over) }
  }

  if now % day == 0 { @choose_festival() }
  if now % delivery_interval == 0 and not @is_over() {
    @airways.allow_another_plane()
    @news.push(:delivery)
  }

  airline: Airline = if now % planning_interval == hour { :rival } else { :player }
  if now % hour == 0 and (airline == :rival or @has_autopilot) {
    spec between = @airways
    @plan(airline)
    proof continue_and_replan(old @airways, between, @airways, airline)
  }
}

pub fn Game.is_over(self) -> Bool {
  claim result == (@airways.now >= 7 * day)

  @midnights.size == season_days
}

// It stops changing when the season ends.
pub fn Game.score(self) -> Score {
  claim is_score_at(result, @airways.journal.history, min(@airways.now, 7 * day))

  if @is_over() { @midnights[season_days - 1] } else { score_of(@airways.market.tally) }
}

fn score_of(tally: Tally) -> Score { Score { player: tally.with_player, rival: tally.with_rival } }

// It's none once the last plane of the season has come.
pub fn Game.next_delivery(self) -> Minute? {
  next = (@airways.now / delivery_interval + 1) * delivery_interval
  if next < season_days * day { next } else { none }
}

pub fn Game.take_news(edit self) -> List<News> { replace(edit @news, []) }

// Every other day, one of the middling cities holds a festival.
fn Game.choose_festival(edit self) {
  chosen = if @airways.now / day % 2 == 1 { some(CityId(8 + @rng.below(16))) } else { none }
  @airways.hold_festival(chosen)
  if chosen is some(city) { @news.push(:festival(city)) }
}

// Between one delivery and the next, a planner also takes one look at the planes that it has
// placed.
fn Game.plan(edit self, airline: Airline) {
  claim is_replanned_by(old @airways, @airways, airline)

  is_review = @airways.now % delivery_interval / planning_interval == 1
    and @airways.spare_planes(airline).total() == 0
  var made: List<Move> = if is_review { planner.rearrange(@airways, airline) } else { [] }
  make_all(edit @airways, airline, made)

  for _ in 0..jets_a_turn {
    moves = planner.use_spares(@airways, airline)
    if moves.is_empty() { break }
    spec between = @airways
    make_all(edit @airways, airline, moves)
    proof replan_twice(old @airways, between, @airways, airline)
    made.append(moves)
  }

  if not made.is_empty() { @news.push(:moved(airline, made)) }
  proof replanning_continues(old @airways, @airways, airline)
}

fn make_all(edit airways: Airways, airline: Airline, moves: [Move]) {
  claim is_replanned_by(old airways, airways, airline)

  for move in moves {
    spec before = airways
    if move is :remove(kind, from) | :transfer(kind, from, _) {
      airways.remove_plane(airline, from, kind)
    }

    proof replan_twice(old airways, before, airways, airline)

    if move is :add(kind, to) | :transfer(kind, _, to) { airways.add_plane(airline, to, kind) }
  }
}

// Each airline has a point for each traveler who booked with it before `time`. Nine turn up in each
// minute, so those are the first so many.
spec fn is_score_at(score: Score, history: [Journey], time: Int) -> Bool {
  0 <= 9 * time <= history.size
    and score.player == history[..9 * time].count(journey => journey.airline == :player)
    and score.rival == history[..9 * time].count(journey => journey.airline == :rival)
}

// An order for a route does what the airways say it does. The autopilot's switch is always obeyed,
// and moves no plane by itself.
spec fn has_carried_out(before: Game, after: Game, command: Command, is_obeyed: Bool) -> Bool {
  (was, now) = (before.airways, after.airways)
  match command {
    :add_plane(route, kind) => has_added(was, now, :player, route, kind, is_obeyed)
    :remove_plane(route, kind) => has_removed(was, now, :player, route, kind, is_obeyed)
    :swap_planes(route, kind) => has_swapped(was, now, :player, route, kind, is_obeyed)
    :autopilot(is_on) => is_obeyed and after.has_autopilot == is_on and identical(now, was)
  }
}

// The command is on record, after all the earlier ones, and it took no time.
spec fn has_noted(before: Game, after: Game, command: Command) -> Bool {
  after.orders.size == before.orders.size + 1
    and after.orders.last() == Order { time: before.airways.now, command }
    and after.airways.now == before.airways.now
}
