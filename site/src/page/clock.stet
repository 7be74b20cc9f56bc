// The clock that drives the game.
import ./figures
import ./keeping
import ./news
import ./session

const minutes_a_second = 15.0

// While the clock runs, the week is saved this often. Each order and each pause saves it too.
const milliseconds_between_saves = 1000.0

pub table Pace | label: Str     | factor: Int {
  paused       | "Pause"        | 0
  normal       | "Normal speed" | 1
  fast         | "Fast"         | 3
  fastest      | "Fastest"      | 10
}

pub var pace = Pace.normal

// How far the clock has gone into the minute that the game is about to play.
pub var fraction = 0.0

// The pace to go on at, once a dialog has closed. No two dialogs are ever open at once.
var interrupted = Pace.normal

pub fn set_pace(chosen: Pace) {
  @pace = chosen
  keeping.save(session.game)
  figures.refresh()
}

// The same, from the very start of the game's minute.
pub fn reset(chosen: Pace) {
  @fraction = 0.0
  set_pace(chosen)
}

pub fn stop_for_dialog() {
  @interrupted = @pace
  set_pace(:paused)
}

pub fn go_on_after_dialog() { set_pace(@interrupted) }

task keep_figures {
  run while @pace != :paused

  loop {
    await sleep(300ms)
    figures.refresh()
  }
}

task keep_time {
  run while @pace != :paused

  var last_frame = await Window.next_frame()
  var last_save = last_frame
  loop {
    now = await Window.next_frame()

    // A hidden tab gets no frames, so the gap is limited.
    seconds = min(now - last_frame, 250.0) / 1000.0
    last_frame = now
    @fraction += seconds * minutes_a_second * F64(@pace.factor)
    while @fraction >= 1.0 {
      @fraction -= 1.0
      for event in session.step() {
        news.announce(event)
        if event == :season_over { reset(:paused) }
      }
    }

    if now - last_save >= milliseconds_between_saves {
      last_save = now
      keeping.save(session.game)
    }
  }
}
