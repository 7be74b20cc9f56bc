// A week as text. All that's written down is its map, its orders and how far it has got, and it's
// brought back by playing it again. So a restored week keeps every rule that any other does.
import json { Json }
import ../rules/basics { Minute, day }
import ./fingerprint
import ./game { Game, Order, season_days }
import ./maps { fair_seeds }

// The fingerprint of the first map's week on autopilot, which a test keeps up to date. So a change
// to the rules is noticed even if it would only show later in the week.
const current_rules: u32 = 3_063_814_384

const last_midnight = season_days * day

data SavedWeek { rules: u32, seed: Int, orders: List<Order>, now: Minute, fingerprint: u32 }
SavedWeek is Json { is_saved = true }

// It's none once the player has flown on after the week, since that isn't kept.
pub fn write(game: Game) -> Text? {
  claim (result is none) == has_flown_on(game)
  claim if result is some(text) {
    json.try_decode<SavedWeek>(text) is some(week) and is_record_of(week, game)
  }

  now = game.airways.now
  if now > last_midnight or game.orders.any(order => order.time >= last_midnight) { return none }
  json.encode(SavedWeek {
    rules: current_rules,
    seed: game.seed,
    orders: game.orders,
    now,
    fingerprint: fingerprint.of(game),
  })
}

// It's none if the text can't be read, or if its week can't be brought back exactly.
pub fn restore(text: Str) -> Game? {
  claim if result is some(game) {
    json.try_decode<SavedWeek>(text) is some(week) and is_record_of(week, game)
  }

  claim if result is some(game) { fair_seeds.has(game.seed) and not has_flown_on(game) }

  week = try json.try_decode<SavedWeek>(text)
  if week.rules != current_rules or not fair_seeds.has(week.seed) { return none }
  game = try replay(week)
  if fingerprint.of(game) != week.fingerprint { return none }
  game
}

// It's none if the times are out of order, or aren't all in the week.
fn replay(week: SavedWeek) -> Game? {
  claim if result is some(game) { is_record_of(week, game) and not has_flown_on(game) }

  if week.now > last_midnight { return none }
  var game = Game.new(week.seed)
  for order in week.orders {
    if not game.airways.now <= order.time <= min(week.now, last_midnight - 1) { return none }
    play_on(edit game, order.time)
    game.repeat(order.command)
  }

  if week.now < game.airways.now { return none }
  play_on(edit game, week.now)

  // The player has heard it all already.
  _ = game.take_news()
  game
}

fn play_on(edit game: Game, until: Minute) {
  proved require game.airways.now <= until
  claim game.airways.now == until and game.seed == old game.seed and game.orders == old game.orders

  while game.airways.now < until { game.step() }
}

spec fn is_record_of(week: SavedWeek, game: Game) -> Bool {
  (week.seed, week.now) == (game.seed, game.airways.now) and week.orders == game.orders
}

spec fn has_flown_on(game: Game) -> Bool {
  game.airways.now > 7 * day or any order in game.orders { order.time >= 7 * day }
}
