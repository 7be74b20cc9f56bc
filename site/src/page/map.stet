// The canvas, and the loop that paints it.
import browser
import gpu
import graphics
import shading { vec2 }
import extra/gestures
import ../draw/scene { Scene }
import ../draw/stage { Stage }
import ./attention
import ./clock
import ./figures
import ./hint { Hint }
import ./labels { Labels }
import ./news { Ticker }
import ./pointer
import ./session
import ./viewport

const spotlight_seconds = 0.2

var screen: HTMLCanvasElement? = none
var has_gpu: Bool? = none

// A browser may take its GPU away, as after a long sleep, and then have none for a while.
task find_gpu {
  loop {
    @has_gpu = await gpu.start()
    if @has_gpu == true {
      await gpu.lost()
      @has_gpu = none
    }

    await sleep(2s)
  }
}

task paint {
  run while @has_gpu == true and @screen is some(canvas)
  restart on session.games_started

  var picture = Scene.new(), edition = -1, emphasis = attention.emphasis
  var spotlight = 0.0, last_frame = await Window.next_frame()
  loop {
    now = await Window.next_frame()
    seconds = F32(now / 1000.0)
    fit_to_frame(canvas)
    spotlight = faded(spotlight, (now - replace(edit last_frame, now)) / 1000.0)

    // The old focus stays in the picture until its spotlight has faded.
    is_fading = attention.current is none and spotlight > 0.0
    if not is_fading and (edition, emphasis) != (figures.edition, attention.emphasis) {
      (edition, emphasis) = (figures.edition, attention.emphasis)
      picture.update(session.game.airways, figures.traffic, emphasis, seconds)
    }

    stage = Stage {
      camera: viewport.camera,
      seconds,
      fraction: F32(clock.fraction),
      spotlight: F32(spotlight),
    }

    picture.draw(canvas, session.game.airways, stage, pointer.sketch)
  }
}

fn fit_to_frame(canvas: HTMLCanvasElement) {
  graphics.resize_to_display(canvas)
  viewport.resize(vec2(F32(canvas.client_width), F32(canvas.client_height)))
}

// The spotlight fades in while something is in focus, and out while nothing is.
fn faded(spotlight: F64, seconds: F64) -> F64 {
  change = seconds / spotlight_seconds
  (spotlight + if attention.current is none { -change } else { change }).clamp(0.0, 1.0)
}

pub view Chart() {
  <div class="map">
    <canvas
      role="img"
      aria-label="A map of forty cities, and the flights between them"
      tabindex="0"
      on.keydown={viewport.follow_key(event)}
      on.mount={@screen = element}
      on.pointerdown={pointer.press(event)}
      on.pointermove={pointer.move(event)}
      on.pointerup={pointer.lift(event)}
      on.pointercancel={pointer.cancel(event)}
      on.pointerleave={attention.hover(none)}
      on.wheel.prevent={viewport.follow(gestures.wheel(event, always_zooms: true))}
    ></canvas>
    if @has_gpu == false {
      <p class="no-gpu">"The map needs a browser that has WebGPU."</p>
    } else {
      <Labels/>
    }
    <Hint/>
    <Ticker/>
  </div>
}
