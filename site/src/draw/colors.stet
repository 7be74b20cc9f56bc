// Each destination has a hue, and the two airlines have colors that no destination has.
import math { tau }
import shading { Rgb, black, direction, rgb }
import ../rules/basics { Airline }

pub const ink = rgb(0.003, 0.006, 0.014)
pub const gold = rgb(1, 0.62, 0.16)

pub fn livery(airline: Airline) -> Rgb {
  if airline == :player { rgb(0.92, 0.96, 1) } else { rgb(1, 0.07, 0.06) }
}

// This is CSS's oklch(0.76 0.17 hue), whose hues all look about as bright as each other.
pub fn of_hue(hue: F32) -> Rgb {
  tint = direction(hue * tau) * 0.17
  long = (0.76 + 0.3963 * tint.x + 0.2158 * tint.y).powi(3)
  medium = (0.76 - 0.1056 * tint.x - 0.0639 * tint.y).powi(3)
  short = (0.76 - 0.0895 * tint.x - 1.2915 * tint.y).powi(3)
  rgb(
    4.0767 * long - 3.3077 * medium + 0.2310 * short,
    -1.2684 * long + 2.6098 * medium - 0.3413 * short,
    -0.0042 * long - 0.7034 * medium + 1.7076 * short,
  ).max(black)
}
