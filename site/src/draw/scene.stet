// Draws a frame, from the ground up.
import browser
import gpu
import graphics { Frame }
import shading { transparent }
import ../rules/basics { Minute, day }
import ../rules/market { Tally }
import ../world/airways { Airways }
import ../world/traffic { Service, Traffic }
import ./colors
import ./glow
import ./ground { Ground }
import ./lines { Line }
import ./passengers { Bead }
import ./planes
import ./ribbons { Spark }
import ./ripples { Ripples }
import ./routes { Sketch }
import ./stage { Emphasis, Stage }
import ./towns

// What's kept from one frame to the next. `updated` is the game's time at the last update.
pub type Scene {
  ground: Ground? = none,
  sparks: gpu.Buffer<Spark>,
  beads: gpu.Buffer<Bead>,
  lines: List<Line> = [],
  lit: Set<Service> = Set(),
  origins: List<Tally> = [],
  ripples: Ripples = Ripples(),
  updated: Minute = 0,
}

pub fn Scene.new() -> Scene {
  Scene { sparks: gpu.Buffer.of([]), beads: gpu.Buffer.of([]) }
}

// There are thousands of travelers, so the page calls this only a few times a second. The shaders
// keep them moving in between.
pub fn Scene.update(
  edit self,
  airways: Airways,
  traffic: Traffic,
  emphasis: Emphasis,
  seconds: F32,
) {
  @sparks = gpu.Buffer.of(ribbons.sparks(airways, traffic, emphasis))
  @beads = gpu.Buffer.of(passengers.beads(airways, emphasis))
  @lines = routes.lines_for(airways, traffic, emphasis)
  @lit = emphasis.focus.map(focus => focus.services(airways.journal)) else Set()
  @origins = traffic.origins
  @ripples.notice(traffic, seconds)
  @updated = airways.now
}

pub fn Scene.draw(
  edit self,
  canvas: HTMLCanvasElement,
  airways: Airways,
  stage: Stage,
  sketch: Sketch?,
) {
  var frame = Frame.new(canvas)
  camera = stage.camera
  var land = @ground.take() else Ground.new(frame, airways.atlas, camera)
  land.refresh(frame, airways.atlas, camera)

  lights = frame.render_to_texture(frame.width, frame.height, transparent, (edit pass) => {
    pass.camera = camera.pixels()
    lines.draw(edit pass, @lines, stage)
    ribbons.draw(edit pass, @sparks, stage)
    @ripples.draw(edit pass, airways, stage)
    if sketch is some(drawn) { lines.draw(edit pass, [drawn.line()], stage) }
  })

  halo = glow.of(edit frame, lights, camera.size)
  (picture, days) = (land.picture, (F32(airways.now % day) + stage.fraction) / F32(day))
  frame.render_to_screen(colors.ink, (edit pass) => {
    pass.camera = camera.pixels()
    pass.fill(pixel => {
      below = ground.lit(pixel.sample(picture, pixel.uv), camera.to_map(pixel.position_2d()), days)
      light = pixel.sample(lights, pixel.uv).rgb() + pixel.sample(halo, pixel.uv).rgb() * 0.35
      below * (1 - stage.spotlight * 0.35) + glow.soften(light)
    })

    passengers.draw(edit pass, @beads, stage, airways.now - @updated)
    planes.draw(edit pass, airways, @lit, stage)
    towns.draw(edit pass, airways.atlas, @origins, camera)
  })

  @ground = land
}
