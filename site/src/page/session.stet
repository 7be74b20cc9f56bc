// The game that's being played, and the clock that drives it.
import ../world/game { Game }
import ../world/traffic { Traffic }

const first_seed = 1
const minutes_a_second = 20.0

pub var game = Game.new(first_seed)

// This is apart from the game, so that the views of it aren't drawn again at every step.
pub var atlas = @game.airways.atlas

// How far the clock has gone into the minute that the game is about to play.
pub var fraction = 0.0

// The figures are worked out a few times a second, and `edition` counts those times.
pub var traffic = Traffic.of(@game.airways)
pub var edition = 0

task keep_figures {
  loop {
    await sleep(400ms)
    @traffic = Traffic.of(@game.airways)
    @edition += 1
  }
}

task keep_time {
  var last_frame = await Window.next_frame()
  loop {
    now = await Window.next_frame()

    // A hidden tab gets no frames, so the gap is limited.
    @fraction += min(now - last_frame, 250.0) / 1000.0 * minutes_a_second
    last_frame = now
    while @fraction >= 1.0 {
      @game.step()
      @fraction -= 1.0
    }
  }
}
