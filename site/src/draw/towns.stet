// Each city is a disc in its own color. The ring around it shows how many of its people fly with
// the player, clockwise from the top, and with the rival, the other way.
import gpu
import graphics { RenderPass }
import math { tau }
import shading { Quad, Rgb, Rgba, Vec2, fract, rgb }
import ../rules/basics { Airline }
import ../rules/market { Tally }
import ../world/atlas { Atlas, City }
import ./camera { Camera, coverage }
import ./colors

data Town { at: Vec2, radius: F32, color: Rgb, player_share: F32, rival_share: F32 }

const ring_width: F32 = 2
const stayed_home = rgb(0.04, 0.06, 0.11)

pub fn radius(city: City, camera: Camera) -> F32 {
  3 + (1.5 + F32(city.population).sqrt() / 9) * camera.mark_scale()
}

// `origins` says what each city's people did.
pub fn draw(edit pass: RenderPass, atlas: Atlas, origins: [Tally], camera: Camera) {
  towns = List.filled_by(origins.size, id => Town {
    at: camera.to_screen(atlas.cities[id].at),
    radius: radius(atlas.cities[id], camera),
    color: colors.of_hue(atlas.cities[id].hue),
    player_share: share(origins[id], :player),
    rival_share: share(origins[id], :rival),
  })

  pass.draw_quads(
    gpu.Buffer.of(towns),
    :alpha,
    town => Quad.square(town.at, town.radius + 3),
    (pixel, town) => town.color_at(pixel.position_2d() - town.at),
  )
}

fn share(tally: Tally, airline: Airline) -> F32 {
  F32(tally.carried_by(airline)) / F32(max(tally.travelers, 1))
}

fn Town.color_at(self, offset: Vec2) -> Rgba {
  depth = @radius - offset.length()
  on_ring = coverage(depth) * coverage(ring_width - depth)
  on_disc = coverage(depth - ring_width - 1.8)
  colors.ink
    .mix(@ring_color(offset), on_ring)
    .mix(@color, on_disc)
    .with_alpha(coverage(depth + 1.2))
}

fn Town.ring_color(self, offset: Vec2) -> Rgb {
  turn = fract(offset.x.atan2(-offset.y) / tau)
  if turn < @player_share { return colors.livery(:player) }
  if 1 - turn < @rival_share { colors.livery(:rival) } else { stayed_home }
}
