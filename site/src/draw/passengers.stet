// The travelers who are on their way right now. Each is a bead in the color of their destination,
// which follows their plane in seat order, or circles the city where they're waiting to change.
import gpu
import graphics { RenderPass }
import math { tau }
import shading { Quad, Rgb, Rgba, Vec2, direction, fract, random, smoothstep }
import ../world/airways { Airways }
import ./arc { Arc }
import ./camera { Camera, coverage }
import ./colors
import ./stage { Emphasis, Shine, Stage }

// One leg of a journey. Its times are in minutes from when the beads were made. `landed` is when
// the leg before it ends, and is the same as `departs` on a first leg.
pub data Bead {
  arc: Arc,
  color: Rgb,
  shine: Shine,
  landed: F32,
  departs: F32,
  arrives: F32,
  seat: F32,
  luck: F32,
}

// The last row is still coming in to land for about this many minutes after its plane.
const stragglers = 30

pub fn beads(airways: Airways, emphasis: Emphasis) -> List<Bead> {
  tints = airways.atlas.cities.map(city => colors.of_hue(city.hue))
  var found = List<Bead>()
  for journey in airways.journal.journeys {
    airline = journey.airline else continue
    for k, hop in journey.hops {
      if hop.arrives + stragglers < airways.now { continue }
      landed = if k == 0 { hop.departs } else { journey.hops[k - 1].arrives }
      found.push(Bead {
        arc: Arc.between(airways.atlas, airline, hop.from, hop.to),
        color: tints[journey.wish.to],
        shine: emphasis.shine(journey),
        landed: F32(landed - airways.now),
        departs: F32(hop.departs - airways.now),
        arrives: F32(hop.arrives - airways.now),
        seat: F32(hop.seat),
        luck: random(journey.id),
      })
    }
  }

  found
}

// `age` is how many of the game's minutes ago the beads were made.
pub fn draw(edit pass: RenderPass, all: gpu.Buffer<Bead>, stage: Stage, age: Int) {
  (camera, minutes) = (stage.camera, F32(age) + stage.fraction)
  radius = 1.7 * camera.mark_scale()
  pass.draw_quads(
    all,
    :alpha,
    bead => match bead.place(camera, minutes) {
      some(at) => Quad.square(at, radius + 2)
      none => Quad.square(Vec2.zero(), 0)
    },
    (pixel, bead) => bead.color_at(radius - (pixel.uv * 2 - 1).length() * (radius + 2), stage),
  )
}

// It's none before the traveler sets out, and after they arrive.
fn Bead.place(self, camera: Camera, minutes: F32) -> Vec2? {
  (arc, size) = (@arc.on_screen(camera), camera.mark_scale())
  if minutes < @landed { return none }
  if minutes < @departs { return arc.from + @orbit(minutes) * size }

  (row, aisle_side) = ((@seat / 2).floor(), fract(@seat / 2) * 4 - 1)
  along = (minutes - @departs) / (@arrives - @departs) - (13 + row * 4) * size / arc.span()
  if not (0 < along < 1) { return none }
  arc.beside(along, aisle_side * 2 * size)
}

// A traveler spirals out from the city as they land, and back in as their next flight boards.
fn Bead.orbit(self, minutes: F32) -> Vec2 {
  distance = 18 + fract(@luck * 53).sqrt() * 16
  waited = minutes - @landed
  out = smoothstep(8, 28, waited) * smoothstep(0, 15, @departs - minutes)
  direction(@luck * tau + waited * 0.7 / distance) * (distance * out)
}

fn Bead.color_at(self, depth: F32, stage: Stage) -> Rgba {
  color = @color * min(@shine.on(stage), 1).sqrt()
  opacity = min(@shine.on(stage) * 6, 1)
  colors.ink.mix(color, coverage(depth)).with_alpha(smoothstep(-1.8, -0.2, depth) * opacity)
}
