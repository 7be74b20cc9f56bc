// A week's contest between the player and the rival: new planes, festivals, the rival's moves and
// the score.
import random { Rng }
import ../rules/basics { Airline, CityId, Minute, Route, day, hour }
import ./airways { Airways, follow, has_added, has_removed, is_replanned_by }
import ./planner { Move }

pub const season_days = 7

const opening_routes = 9
const opening_allowance = 12

// The player arrives to find a day's traffic already under way.
const opening_time = 19 * hour

const delivery_interval = 8 * hour
const planning_interval = 2 * hour

pub type News = delivery | festival(CityId) | moved(Airline, Move) | season_over

// How many travelers each airline had carried at some time.
pub data Score { player: Int, rival: Int }

// `midnights` has the score at the end of each day of the season. `news` is what the page has yet
// to hear of.
pub type Game {
  pub readonly seed: Int,
  pub readonly airways: Airways,
  pub has_autopilot: Bool = false,
  pub readonly festival: CityId? = none,
  pub readonly midnights: List<Score> = [],
  news: List<News> = [],
  rng: Rng,
}
  // The airways are never swapped for others, in which the planes might be elsewhere.
  claim every method { follow(old @airways, @airways) }

pub fn Game.new(seed: Int) -> Game {
  var game = Game {
    seed,
    airways: Airways.new(seed, opening_allowance),
    rng: random.stream(seed, 2),
  }

  for _ in 0..opening_routes {
    for airline in Airline.all {
      spoke = planner.best_spoke(game.airways, airline, home_of(airline)) else continue
      game.airways.add_plane(airline, spoke)
    }
  }

  while game.airways.now < opening_time { game.airways.step() }

  game
}

pub fn home_of(airline: Airline) -> CityId {
  if airline == :player { 0 } else { 1 }
}

// The player's orders. Each returns false if it can't be obeyed.
pub fn Game.add_plane(edit self, route: Route) -> ignorable Bool {
  claim has_added(old @airways, @airways, :player, route, result)

  @airways.add_plane(:player, route)
}

pub fn Game.remove_plane(edit self, route: Route) -> ignorable Bool {
  claim has_removed(old @airways, @airways, :player, route, result)

  @airways.remove_plane(:player, route)
}

// Moves everything on by a minute. After the season, the traffic goes on but the fleets stop
// growing.
pub fn Game.step(edit self) {
  @airways.step()
  now = @airways.now
  if now % day == 0 { @pass_midnight() }
  if now % delivery_interval == 0 and not @is_over() {
    @airways.allow_another_plane()
    @news.push(:delivery)
  }

  if now % planning_interval == hour { @plan(:rival) }
  if now % planning_interval == 0 and @has_autopilot { @plan(:player) }
}

pub fn Game.is_over(self) -> Bool { @midnights.size == season_days }

// It stops changing when the season ends.
pub fn Game.score(self) -> Score {
  if @is_over() { return @midnights[season_days - 1] }
  Score { player: @airways.market.tally.with_player, rival: @airways.market.tally.with_rival }
}

// It's none once the last plane of the season has come.
pub fn Game.next_delivery(self) -> Minute? {
  next = (@airways.now / delivery_interval + 1) * delivery_interval
  if next < season_days * day { next } else { none }
}

pub fn Game.take_news(edit self) -> List<News> { replace(edit @news, []) }

fn Game.pass_midnight(edit self) {
  if not @is_over() {
    @midnights.push(@score())
    if @is_over() { @news.push(:season_over) }
  }

  // Every other day, one of the middling cities holds a festival.
  @festival = if @airways.now / day % 2 == 1 { CityId(8 + @rng.below(16)) } else { none }
  @airways.hold_festival(@festival)
  if @festival is some(city) { @news.push(:festival(city)) }
}

fn Game.plan(edit self, airline: Airline) {
  claim is_replanned_by(old @airways, @airways, airline)

  move = planner.best_move(@airways, airline) else return
  if move.from is some(route) { @airways.remove_plane(airline, route) }
  @airways.add_plane(airline, move.to)
  @news.push(:moved(airline, move))
}
