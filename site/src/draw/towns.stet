// Each city is a disc in its own color.
import gpu
import graphics { RenderPass }
import shading { Quad, Rgb, Rgba, Vec2 }
import ../world/atlas { Atlas, City }
import ./camera { Camera, coverage }
import ./colors

data Town { at: Vec2, radius: F32, color: Rgb }

pub fn radius(city: City, camera: Camera) -> F32 {
  (2.5 + F32(city.population).sqrt() / 9) * camera.mark_scale()
}

pub fn draw(edit pass: RenderPass, atlas: Atlas, camera: Camera) {
  towns = atlas.cities.map(city => Town {
    at: camera.to_screen(city.at),
    radius: radius(city, camera),
    color: colors.of_hue(city.hue),
  })

  pass.draw_quads(
    gpu.Buffer.of(towns),
    :alpha,
    town => Quad.square(town.at, town.radius + 3),
    (pixel, town) => town.color_at(pixel.position_2d() - town.at),
  )
}

fn Town.color_at(self, offset: Vec2) -> Rgba {
  depth = @radius - offset.length()
  colors.ink.mix(@color, coverage(depth - 3.5)).with_alpha(coverage(depth + 1))
}
