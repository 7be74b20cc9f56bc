// The game that's being played, and the clock that drives it.
import widgets/toasts
import ../rules/basics { Minute, Route }
import ../rules/kinds { Kind }
import ../world/game { Game, News }
import ../world/maps { FairSeed }
import ../world/traffic { Traffic }
import ./keeping
import ./words

const minutes_a_second = 15.0
const bulletins_kept = 3

// While the clock runs, the week is saved this often. Each order and each pause saves it too.
const milliseconds_between_saves = 1000.0

pub table Pace | label: Str     | factor: Int {
  paused       | "Pause"        | 0
  normal       | "Normal speed" | 1
  fast         | "Fast"         | 3
  fastest      | "Fastest"      | 10
}

pub var game = Game.new(maps.first)
pub var games_started = 1
pub var pace = Pace.normal

// The kind of plane that a drag or a city's card adds.
pub var chosen_kind = Kind.jet

// Whether the player has yet put a plane to work, by hand or by autopilot.
pub var has_begun = false

// How far the clock has gone into the minute that the game is about to play.
pub var fraction = 0.0

// The game changes at every frame. These copies change seldom, so their views are seldom redrawn.
// `edition` counts the times that the figures have been worked out.
pub var atlas = @game.airways.atlas
pub var traffic = Traffic.of(@game.airways)
pub var score = @game.score()
pub var edition = 0

// Something that happened, and when.
pub data Bulletin { key id: Int, time: Minute, news: News }

// The latest few, from the oldest.
pub var bulletins: List<Bulletin> = []
pub var is_showing_result = false

pub live spare_planes = @game.airways.spare_planes(:player)

task restore_week {
  restored = keeping.restore() else return
  @has_begun = not restored.orders.is_empty()
  play(restored, :paused)
}

pub fn start(seed: FairSeed) { play(Game.new(seed), :normal) }

fn play(take chosen: Game, first_pace: Pace) {
  @game = chosen
  @games_started += 1
  (@atlas, @fraction, @chosen_kind) = (@game.airways.atlas, 0.0, :jet)
  (@bulletins, @is_showing_result) = ([], @game.is_over())
  set_pace(first_pace)
}

pub fn dismiss_result() {
  @is_showing_result = false
  set_pace(:normal)
}

pub fn set_pace(chosen: Pace) {
  @pace = chosen
  keeping.save(@game)
  refresh_figures()
}

pub fn set_autopilot(is_on: Bool) {
  @has_begun = true
  @game.give(:autopilot(is_on))
  keeping.save(@game)
}

pub fn choose_kind(kind: Kind) { @chosen_kind = kind }

// Why the player can't add a plane of this kind just now, and what to do about it.
pub data Refusal { reason: Text, advice: Text }

pub fn refusal(kind: Kind) -> Refusal? {
  time = @game.airways.can_add_from(:player, kind) else return Refusal {
    reason: if @spare_planes.total() == 0 {
      "You have no spare plane"
    } else {
      "It takes two spare commuters to trade for a jet"
    },
    advice: "Take one off another route",
  }

  if time == @game.airways.now { return none }
  planes = if kind == :jet { "Two spare commuters" } else { "A spare jet" }
  Refusal {
    reason: "{planes} can be traded from {words.time_of_day(time)}",
    advice: "Until then, there are flights to finish",
  }
}

// Returns false if the order is refused.
pub fn add_plane(route: Route, kind: Kind) -> ignorable Bool {
  is_added = @game.give(:add_plane(route, kind))
  if is_added {
    @has_begun = true
    keep_order()
  } else if refusal(kind) is some(why) {
    toasts.show("{why.reason}. {why.advice}.", kind: :warning)
  }

  is_added
}

pub fn remove_plane(route: Route, kind: Kind) {
  if @game.give(:remove_plane(route, kind)) { keep_order() }
}

pub fn swap_planes(route: Route, kind: Kind) {
  if @game.give(:swap_planes(route, kind)) {
    @has_begun = true
    keep_order()
  }
}

// This is only for an order that was obeyed, since a save may replace another tab's week.
fn keep_order() {
  keeping.save(@game)
  refresh_figures()
}

fn refresh_figures() {
  @traffic = Traffic.of(@game.airways)
  @score = @game.score()
  @edition += 1
}

task keep_figures {
  run while @pace != :paused

  loop {
    await sleep(300ms)
    refresh_figures()
  }
}

task keep_time {
  run while @pace != :paused

  var last_frame = await Window.next_frame()
  var last_save = last_frame
  loop {
    now = await Window.next_frame()

    // A hidden tab gets no frames, so the gap is limited.
    seconds = min(now - last_frame, 250.0) / 1000.0
    last_frame = now
    @fraction += seconds * minutes_a_second * F64(@pace.factor)
    while @fraction >= 1.0 {
      @fraction -= 1.0
      @game.step()
      for news in @game.take_news() { announce(news) }
    }

    if now - last_save >= milliseconds_between_saves {
      last_save = now
      keeping.save(@game)
    }
  }
}

fn announce(news: News) {
  id = @bulletins.last().map(last => last.id + 1) else 0
  @bulletins.push(Bulletin { id, time: @game.airways.now, news })
  if @bulletins.size > bulletins_kept { _ = @bulletins.remove(0) }
  if news == :season_over {
    (@is_showing_result, @fraction) = (true, 0.0)
    set_pace(:paused)
  }
}
