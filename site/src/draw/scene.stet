// Draws a frame, from the ground up.
import browser
import gpu
import graphics { Frame }
import shading { transparent }
import ../rules/basics { Minute, day }
import ../world/airways { Airways }
import ../world/traffic { Traffic }
import ./arc { Arc }
import ./camera { Camera }
import ./colors
import ./glow
import ./ground { Ground }
import ./lines { Line }
import ./passengers { Bead }
import ./planes
import ./ribbons { Spark }
import ./towns

// `seconds` drives the shimmer, and `fraction` is how far the game has gone into its minute.
pub data Time { seconds: F32, fraction: F32 }

// What's kept from one frame to the next. `updated` is the game's time at the last update.
pub type Scene {
  ground: Ground? = none,
  sparks: gpu.Buffer<Spark>,
  beads: gpu.Buffer<Bead>,
  routes: List<Line> = [],
  updated: Minute = 0,
}

pub fn Scene.new() -> Scene {
  Scene { sparks: gpu.Buffer.of([]), beads: gpu.Buffer.of([]) }
}

// There are thousands of travelers, so the page calls this only a few times a second. The shaders
// keep them moving in between.
pub fn Scene.update(edit self, airways: Airways, traffic: Traffic) {
  @sparks = gpu.Buffer.of(ribbons.sparks(airways, traffic))
  @beads = gpu.Buffer.of(passengers.beads(airways))
  @updated = airways.now
  @routes = traffic.services.map((service, _) => Line {
    arc: Arc.between(airways.atlas, service.airline, service.route.low, service.route.high),
    color: colors.livery(service.airline) * if service.airline == :player { 0.3 } else { 0.6 },
  })
}

pub fn Scene.draw(
  edit self,
  canvas: HTMLCanvasElement,
  airways: Airways,
  camera: Camera,
  time: Time,
) {
  var frame = Frame.new(canvas)
  var land = @ground.take() else Ground.new(frame, airways.atlas, camera)
  land.refresh(frame, airways.atlas, camera)

  lights = frame.render_to_texture(frame.width, frame.height, transparent, (edit pass) => {
    pass.camera = camera.pixels()
    lines.draw(edit pass, @routes, camera, time.seconds)
    ribbons.draw(edit pass, @sparks, camera, time.seconds)
  })

  halo = glow.of(edit frame, lights, camera.size)
  (picture, days) = (land.picture, F32(airways.now % day) / F32(day))
  frame.render_to_screen(colors.ink, (edit pass) => {
    pass.camera = camera.pixels()
    pass.fill(pixel => {
      light = pixel.sample(lights, pixel.uv).rgb() + pixel.sample(halo, pixel.uv).rgb() * 0.35
      ground.lit(pixel.sample(picture, pixel.uv), camera.to_map(pixel.position_2d()), days)
        + glow.soften(light)
    })

    passengers.draw(edit pass, @beads, camera, F32(airways.now - @updated) + time.fraction)
    towns.draw(edit pass, airways.atlas, camera)
    planes.draw(edit pass, airways, camera, time.fraction)
  })

  @ground = land
}
