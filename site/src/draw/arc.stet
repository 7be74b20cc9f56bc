// The curve that an airline flies between two cities.
import shading { Vec2, saturate }
import ../rules/basics { Airline, CityId }
import ../world/atlas { Atlas }
import ./camera { Camera }

// `bulge` is how far the middle of the arc is from the middle of the straight line.
pub data Arc { from: Vec2, to: Vec2, bulge: Vec2 }

// The player's arcs bow to the north and the rival's to the south, so both show on a shared route.
pub fn Arc.between(atlas: Atlas, airline: Airline, from: CityId, to: CityId) -> Arc {
  Arc.bowed(atlas.cities[from].at, atlas.cities[to].at, airline)
}

pub fn Arc.bowed(from: Vec2, to: Vec2, airline: Airline) -> Arc {
  side = (to - from).perpendicular() * 0.1
  Arc { from, to, bulge: if (side.y < 0) == (airline == :player) { side } else { side * -1 } }
}

pub fn Arc.on_screen(self, camera: Camera) -> Arc {
  Arc { from: camera.to_screen(@from), to: camera.to_screen(@to), bulge: @bulge * camera.scale }
}

// `along` runs from 0 at the start to 1 at the end.
pub fn Arc.point(self, along: F32) -> Vec2 {
  @from.mix(@to, along) + @bulge * (4 * along * (1 - along))
}

pub fn Arc.heading(self, along: F32) -> Vec2 {
  (@to - @from + @bulge * (4 - 8 * along)).normalize_or_zero()
}

// A place that's `offset` to the right of the arc, as its travelers see it.
pub fn Arc.beside(self, along: F32, offset: F32) -> Vec2 {
  @point(along) + @heading(along).perpendicular() * offset
}

// This is measured in a straight line, which is near enough for so shallow a curve.
pub fn Arc.span(self) -> F32 { max((@to - @from).length(), 0.001) }

pub fn Arc.distance_to(self, at: Vec2) -> F32 {
  along = saturate((at - @from).dot(@to - @from) / (@span() * @span()))
  (@point(along) - at).length()
}
