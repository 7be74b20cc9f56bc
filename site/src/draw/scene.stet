// Draws a frame, from the ground up.
import browser
import gpu
import graphics { Frame }
import shading { transparent }
import ../rules/basics { day }
import ../world/airways { Airways }
import ../world/traffic { Traffic }
import ./arc { Arc }
import ./camera { Camera }
import ./colors
import ./glow
import ./ground { Ground }
import ./lines { Line }
import ./ribbons { Spark }
import ./towns

// What's kept from one frame to the next.
pub type Scene { ground: Ground? = none, sparks: gpu.Buffer<Spark>, routes: List<Line> = [] }

pub fn Scene.new() -> Scene { Scene { sparks: gpu.Buffer.of([]) } }

// There are thousands of travelers, so the page calls this only a few times a second. The shaders
// keep them moving in between.
pub fn Scene.update(edit self, airways: Airways, traffic: Traffic) {
  @sparks = gpu.Buffer.of(ribbons.sparks(airways, traffic))
  @routes = traffic.services.map((service, _) => Line {
    arc: Arc.between(airways.atlas, service.airline, service.route.low, service.route.high),
    color: colors.livery(service.airline) * if service.airline == :player { 0.3 } else { 0.6 },
  })
}

pub fn Scene.draw(
  edit self,
  canvas: HTMLCanvasElement,
  airways: Airways,
  camera: Camera,
  seconds: F32,
) {
  var frame = Frame.new(canvas)
  var land = @ground.take() else Ground.new(frame, airways.atlas, camera)
  land.refresh(frame, airways.atlas, camera)

  lights = frame.render_to_texture(frame.width, frame.height, transparent, (edit pass) => {
    pass.camera = camera.pixels()
    lines.draw(edit pass, @routes, camera, seconds)
    ribbons.draw(edit pass, @sparks, camera, seconds)
  })

  halo = glow.of(edit frame, lights, camera.size)
  (picture, days) = (land.picture, F32(airways.now % day) / F32(day))
  frame.render_to_screen(colors.ink, (edit pass) => {
    pass.camera = camera.pixels()
    pass.fill(pixel => {
      light = pixel.sample(lights, pixel.uv).rgb() + pixel.sample(halo, pixel.uv).rgb() * 0.35
      ground.lit(pixel.sample(picture, pixel.uv), camera.to_map(pixel.position_2d()), days)
        + glow.soften(light)
    })

    towns.draw(edit pass, airways.atlas, camera)
  })

  @ground = land
}
