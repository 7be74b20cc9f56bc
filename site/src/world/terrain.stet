// The shape of the land. The CPU asks it where cities can stand, and the GPU asks it what to paint.
import shading { Vec2, noise, random, smoothstep, vec2 }

// The map runs from (0, 0) to here.
pub const extent = vec2(150, 110)

// Each map is a different patch of the same endless noise.
pub data Terrain { patch: Vec2 }

pub fn Terrain.new(seed: Int) -> Terrain {
  Terrain { patch: vec2(random(2 *% seed), random(2 *% seed +% 1)) * 200 }
}

// Sea level is 0, and the highest peaks are about 0.4.
pub fn Terrain.height(self, at: Vec2) -> F32 {
  place = at / 24 + @patch
  warp = vec2(noise(place * 0.8 + 31), noise(place * 0.8 + 57)) - 0.5

  // The land sinks toward the map's edges, so that it's always surrounded by sea.
  outward = ((at / extent - 0.5) * 2).map(x => x * x).length()
  rough_noise(place + warp * 0.35) - 0.44 - smoothstep(0.55, 1.25, outward) * 0.4
}

// Each layer is finer and fainter than the last, and is turned so that no grid shows.
fn rough_noise(at: Vec2) -> F32 {
  var place = at
  var sum: F32 = 0, weight: F32 = 0.5
  for _ in 0..6 {
    sum += noise(place) * weight
    place = place.rotate(vec2(0.8, 0.6)) * 2.07
    weight *= 0.52
  }

  sum
}
