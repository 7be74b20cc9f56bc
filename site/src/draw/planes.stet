// The planes that are in the air.
import gpu
import graphics { RenderPass }
import shading { Quad, Rgb, Rgba, Vec2, smoothstep, vec2 }
import ../rules/basics { Airline, Route }
import ../rules/kinds { Kind }
import ../rules/plane { Flight }
import ../world/airways { Airways }
import ../world/traffic { Service }
import ./arc { Arc }
import ./camera { coverage }
import ./colors
import ./stage { Shine, Stage }

// `size` is in pixels, from the middle to the nose.
data Marker { at: Vec2, heading: Vec2, size: F32, color: Rgb, opacity: F32 }

pub fn draw(edit pass: RenderPass, airways: Airways, lit: Set<Service>, stage: Stage) {
  pass.draw_quads(
    gpu.Buffer.of(markers(airways, lit, stage)),
    :alpha,
    marker => marker.quad(),
    (pixel, marker) => marker.color_at((pixel.uv * 2 - 1) * margin),
  )
}

// Under the spotlight, only the planes on the `lit` services stay bright.
fn markers(airways: Airways, lit: Set<Service>, stage: Stage) -> List<Marker> {
  var found = List<Marker>()
  for airline in [Airline.rival, Airline.player] {
    for plane in airways.market.fleet(airline) {
      flight = plane.flights.first() else continue
      if not flight.is_in_the_air(airways.now) { continue }
      is_lit =
        Route.between(flight.from, flight.to) is some(route) and lit.has(Service { airline, route })
      found.push(marker_for(airways, airline, plane.kind, flight, is_lit, stage))
    }
  }

  found
}

// A plane grows as it climbs. One that's only moving to a new route is faint.
fn marker_for(
  airways: Airways,
  airline: Airline,
  kind: Kind,
  flight: Flight,
  is_lit: Bool,
  stage: Stage,
) -> Marker {
  arc = Arc.between(airways.atlas, airline, flight.from, flight.to).on_screen(stage.camera)
  along =
    (F32(airways.now - flight.departs) + stage.fraction) / F32(flight.arrives - flight.departs)
  climb = smoothstep(0, 40, min(along, 1 - along) * arc.span())
  scale: F32 = if kind == :jet { 1.0 } else { 0.62 }
  shine = Shine {
    usual: if flight.seats == 0 { 0.4 } else { 1.0 },
    spotlit: if is_lit { 1.0 } else { 0.15 },
  }

  Marker {
    at: arc.point(along),
    heading: arc.heading(along),
    size: (5 + 5 * climb) * scale * stage.camera.mark_scale(),
    color: colors.livery(airline),
    opacity: shine.on(stage),
  }
}

// The quad is larger than the plane, to leave room for a dark outline.
const margin: F32 = 1.4

fn Marker.quad(self) -> Quad {
  forward = @heading * (@size * margin)
  Quad { center: @at, across: forward, down: forward.perpendicular() }
}

fn Marker.color_at(self, place: Vec2) -> Rgba {
  depth = -distance_to_plane(vec2(place.x, place.y.abs())) * @size
  colors.ink.mix(@color, coverage(depth)).with_alpha(smoothstep(-2.5, -0.3, depth) * @opacity)
}

// The plane points along x, and is the same on both sides.
fn distance_to_plane(place: Vec2) -> F32 {
  body = distance_to_limb(place, vec2(0.8, 0), vec2(-0.8, 0), 0.17, 0.1)
  wing = distance_to_limb(place, vec2(0.15, 0), vec2(-0.33, 0.9), 0.22, 0.06)
  tail = distance_to_limb(place, vec2(-0.7, 0), vec2(-0.92, 0.34), 0.11, 0.05)
  min(body, min(wing, tail))
}

fn distance_to_limb(place: Vec2, root: Vec2, tip: Vec2, root_radius: F32, tip_radius: F32) -> F32 {
  along = shading.saturate((place - root).dot(tip - root) / (tip - root).length_squared())
  (place - root.mix(tip, along)).length() - shading.mix(root_radius, tip_radius, along)
}
