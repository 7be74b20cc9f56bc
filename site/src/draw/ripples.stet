// Rings that spread from a city: a small one as a plane lands, a large one as a route gains a
// plane, and an endless train of them during a festival.
import gpu
import graphics { RenderPass }
import shading { Quad, Rgb, Rgba, Vec2, exp, fract }
import ../rules/basics { Airline }
import ../world/airways { Airways }
import ../world/traffic { Service, Traffic }
import ./colors
import ./stage { Stage }

// `age` goes from 0 to 1 as it spreads to `reach` pixels.
data Ripple { at: Vec2, color: Rgb, reach: F32, age: F32 }

data Launch { service: Service, seconds: F32 }

const launch_seconds: F32 = 1.5
const landing_minutes: F32 = 20

// `planes` is how many each service had at the last look, and is none before the first.
pub type Ripples { planes: Map<Service, Int>? = none, launches: List<Launch> = [] }

pub fn Ripples.new() -> Ripples { Ripples {} }

pub fn Ripples.notice(edit self, traffic: Traffic, seconds: F32) {
  @launches.retain(launch => seconds - launch.seconds < launch_seconds)
  var latest = Map<Service, Int>()
  for service, usage in traffic.services {
    latest[service] = usage.planes.total()
    if @planes is some(before) and usage.planes.total() > (before.get(service) else 0) {
      @launches.push(Launch { service, seconds })
    }
  }

  @planes = latest
}

pub fn Ripples.draw(self, edit pass: RenderPass, airways: Airways, stage: Stage) {
  var all = @of_launches(airways, stage) + of_landings(airways, stage)
  if airways.festival() is some(city) {
    all.append(of_festival(airways.atlas.cities[city].at, stage))
  }

  all.retain(ripple => ripple.age < 1)

  camera = stage.camera
  pass.draw_quads(
    gpu.Buffer.of(all),
    :add,
    ripple => Quad.square(camera.to_screen(ripple.at), ripple.reach * camera.mark_scale()),
    (pixel, ripple) => ripple.color_at((pixel.uv * 2 - 1).length()),
  )
}

fn Ripples.of_launches(self, airways: Airways, stage: Stage) -> List<Ripple> {
  var found = List<Ripple>()
  for launch in @launches {
    (color, age) = (
      colors.livery(launch.service.airline) * 1.5,
      (stage.seconds - launch.seconds) / launch_seconds,
    )
    for end in [launch.service.route.low, launch.service.route.high] {
      found.push(Ripple { at: airways.atlas.cities[end].at, color, reach: 70, age })
    }
  }

  found
}

fn of_landings(airways: Airways, stage: Stage) -> List<Ripple> {
  Airline.all.flat_map(airline => airways.market.fleet(airline).map(plane => Ripple {
    at: airways.atlas.cities[plane.city].at,
    color: colors.livery(airline) * (0.35 * (1 - stage.spotlight)),
    reach: 34,
    age: (F32(airways.now - plane.landed) + stage.fraction) / landing_minutes,
  }))
}

fn of_festival(at: Vec2, stage: Stage) -> List<Ripple> {
  List.filled_by(4, k => Ripple {
    at,
    color: colors.gold * 1.5,
    reach: 60,
    age: fract(stage.seconds * 0.3 + F32(k) / 4),
  })
}

// `distance` is from the middle, where the ring's reach is 1. The ring slows as it spreads.
fn Ripple.color_at(self, distance: F32) -> Rgba {
  left = 1 - @age
  pixels_off = (distance - 0.95 * (1 - left * left)) * @reach
  @color.with_alpha(exp(-pixels_off * pixels_off * 0.7) * left * left)
}
