// The soft halo around everything that shines.
import graphics { Frame, Texture }
import shading { Rgb, Vec2, black, exp, transparent, vec2 }

// A blurred copy of the lights, at a quarter of their size.
pub fn of(edit frame: Frame, lights: Texture, size: Vec2) -> Texture {
  across = blur(edit frame, lights, vec2(2.5 / size.x, 0))
  blur(edit frame, across, vec2(0, 2.5 / size.y))
}

fn blur(edit frame: Frame, source: Texture, stride: Vec2) -> Texture {
  frame.render_to_texture(
    frame.width.ceil_div(4),
    frame.height.ceil_div(4),
    transparent,
    (edit pass) => {
      pass.fill(pixel => {
        var sum = black
        for k in 0..13 {
          steps = F32(k) - 6
          sum += pixel.sample(source, pixel.uv + stride * steps).rgb() * exp(-steps * steps / 16)
        }

        sum / 7
      })
    },
  )
}

// Brings light that's too bright for the screen into its range, and keeps its hue.
pub fn soften(light: Rgb) -> Rgb {
  peak = max(max(light.r, light.g), max(light.b, 0.0001))
  light * ((1 - exp(-peak * 1.3)) / peak)
}
