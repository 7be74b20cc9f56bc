// The canvas, and the names that float over it.
import browser
import gpu
import graphics
import shading { vec2 }
import extra/gestures
import ../draw/scene { Scene, Time }
import ../draw/towns
import ./session
import ./viewport

var screen: HTMLCanvasElement? = none
var has_gpu: Bool? = none
var pointers = gestures.Pointers.new()

// A browser may take its GPU away, as after a long sleep, and then have none for a while.
task find_gpu {
  loop {
    @has_gpu = await gpu.start()
    if @has_gpu == true {
      await gpu.lost()
      @has_gpu = none
    }

    await sleep(2s)
  }
}

task paint {
  run while @has_gpu == true and @screen is some(canvas)

  var picture = Scene.new(), edition = -1
  loop {
    now = await Window.next_frame()
    graphics.resize_to_display(canvas)
    viewport.resize(vec2(F32(canvas.client_width), F32(canvas.client_height)))
    if replace(edit edition, session.edition) != session.edition {
      picture.update(session.game.airways, session.traffic)
    }

    time = Time { seconds: F32(now / 1000.0), fraction: F32(session.fraction) }
    picture.draw(canvas, session.game.airways, viewport.camera, time)
  }
}

pub view Chart() {
  <div class="map">
    <canvas
      role="img"
      aria-label="A map of forty cities, and the flights between them"
      on.mount={@screen = element}
      on.pointerdown={@pointers.press(event)}
      on.pointermove={if @pointers.move(event) is some(motion) { viewport.follow(motion) }}
      on.pointerup={@pointers.lift(event)}
      on.pointercancel={@pointers.cancel(event)}
      on.wheel.prevent={viewport.follow(gestures.wheel(event, always_zooms: true))}
    ></canvas>
    if @has_gpu == false {
      <p class="no-gpu">"The map needs a browser that has WebGPU."</p>
    } else {
      <CityNames/>
    }
  </div>
}

view CityNames() {
  for id, city in session.atlas.cities key id {
    at = viewport.camera.to_screen(city.at)
    <span
      class="city"
      class.large={id < 8}
      style.left="{at.x}px"
      style.top="{at.y + towns.radius(city, viewport.camera)}px"
    >
      {city.name}
    </span>
  }
}
