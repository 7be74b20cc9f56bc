// The land and the sea, and the daylight that crosses them.
import gpu
import graphics { Frame, Texture }
import math { tau }
import shading {
  Quad, Rgb, Rgba, Vec2, cos, exp, fract, noise, rgb, saturate, smoothstep, transparent, vec2,
}
import ../world/atlas { Atlas }
import ../world/terrain { Terrain, extent }
import ./camera { Camera, coverage }

// Terrain is slow to paint, so its picture is kept until the view changes. The picture's alpha is
// how brightly the towns light each pixel at night.
pub type Ground { pub readonly picture: Texture, terrain: Terrain, camera: Camera }

data Sprawl { at: Vec2, radius: F32 }

pub fn Ground.new(frame: Frame, atlas: Atlas, camera: Camera) -> Ground {
  sampler = graphics.Sampler { mipmaps: false, repeats: false }
  picture = graphics.create_texture_by_drawing(
    frame.width,
    frame.height,
    transparent,
    (edit pass) => paint(edit pass, atlas, camera),
    sampler: sampler,
  )
  Ground { picture, terrain: atlas.terrain, camera }
}

pub fn Ground.refresh(edit self, frame: Frame, atlas: Atlas, camera: Camera) {
  if (@picture.width, @picture.height) != (frame.width, frame.height) {
    self = Ground.new(frame, atlas, camera)
  } else if @terrain != atlas.terrain or @camera != camera {
    @picture.redraw(transparent, (edit pass) => paint(edit pass, atlas, camera))
    (@terrain, @camera) = (atlas.terrain, camera)
  }
}

fn paint(edit pass: graphics.RenderPass, atlas: Atlas, camera: Camera) {
  land = atlas.terrain
  pass.camera = camera.pixels()
  pass.fill_with_alpha(:replace, pixel => {
    surface(land, camera.to_map(pixel.position_2d()), camera.scale).with_alpha(0)
  })

  towns =
    atlas.cities.map(city => Sprawl { at: city.at, radius: 3 + F32(city.population).sqrt() / 9 })
  pass.draw_quads(
    gpu.Buffer.of(towns),
    :sum,
    town => Quad.square(camera.to_screen(town.at), town.radius * camera.scale),
    (pixel, town) => shading.black.with_alpha(town.light(land, camera.to_map(pixel.position_2d()))),
  )
}

fn surface(land: Terrain, at: Vec2, scale: F32) -> Rgb {
  height = land.height(at)
  slope =
    vec2(land.height(at + vec2(0.15, 0)) - height, land.height(at + vec2(0, 0.15)) - height) / 0.15

  // This turns a difference in height into pixels, so that lines are as thin on a cliff as on a
  // plain.
  to_pixels = scale / max(slope.length(), 0.004)
  shore = exp(-(height * to_pixels).powi(2) * 1.2)
  ground = sea_color(height).mix(land_color(height, slope), coverage(height * to_pixels))
  ground + rgb(0.02, 0.06, 0.075) * shore + rgb(0.002, 0.005, 0.009) * graticule(at, scale)
}

fn sea_color(height: F32) -> Rgb {
  rgb(0.002, 0.006, 0.018) + rgb(0.002, 0.014, 0.028) * exp(min(height, 0) * 16)
}

// Hills are lit from the northwest, and are paler toward their tops.
fn land_color(height: F32, slope: Vec2) -> Rgb {
  highland = smoothstep(0.03, 0.3, height)
  relief = 1 + shading.tanh((slope.x + slope.y) * 14) * (0.2 + highland * 0.4)
  rgb(0.009, 0.027, 0.042).mix(rgb(0.022, 0.036, 0.064), highland) * relief
}

fn graticule(at: Vec2, scale: F32) -> F32 {
  apart = (at / 15).map(x => 0.5 - (fract(x) - 0.5).abs()) * 15 * scale
  saturate(1 - min(apart.x, apart.y))
}

// Streetlights thin out with distance, except along the roads.
fn Sprawl.light(self, land: Terrain, at: Vec2) -> F32 {
  nearness = smoothstep(@radius, 0, (at - @at).length())
  road = smoothstep(0.09, 0, (noise(at * 0.45) - 0.5).abs())
  lamps = smoothstep(0.62, 0.95, noise(at * 4.3) * 0.6 + noise(at.perpendicular() * 7.1) * 0.4)
  (lamps * (road + nearness) + nearness * nearness * 0.05) * nearness
    * smoothstep(0, 0.01, land.height(at))
}

// `days` is the time since the first midnight. Dawn comes from the east.
pub fn lit(texel: Rgba, at: Vec2, days: F32) -> Rgb {
  sun = -cos((days + (at.x + at.y * 0.3 - extent.x * 0.6) / extent.x * 0.12) * tau)
  daylight = smoothstep(-0.35, 0.35, sun)
  twilight = exp(-sun * sun * 60)
  light = rgb(0.42, 0.52, 0.75).mix(rgb(0.8, 1.05, 1.15), daylight) + rgb(1.3, 0, 0.1) * twilight
  texel.rgb() * light + rgb(0.6, 0.3, 0.09) * (texel.a * (1 - daylight * 0.88))
}
