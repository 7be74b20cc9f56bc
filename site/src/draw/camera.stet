// Where the map is in its frame. Everything is drawn in CSS pixels, so that lines and marks keep
// their size as the map is zoomed.
import shading { Camera2d, Vec2, vec2 }
import ../world/terrain { extent }

// The map's corner is at `origin`, and each of its units is `scale` pixels. `size` is the frame's.
pub data Camera { size: Vec2, origin: Vec2, scale: F32 }

// Shows the whole map, in the middle of the frame.
pub fn Camera.fitting(size: Vec2) -> Camera {
  scale = min(size.x / extent.x, size.y / extent.y)
  Camera { size, origin: (size - extent * scale) / 2, scale }
}

pub fn Camera.zoomed(self, shift: Vec2, zoom: F32) -> Camera {
  Camera { size: @size, origin: shift + @origin * zoom, scale: @scale * zoom }
}

pub fn Camera.to_screen(self, at: Vec2) -> Vec2 { @origin + at * @scale }

pub fn Camera.to_map(self, pixel: Vec2) -> Vec2 { (pixel - @origin) / @scale }

// Marks shrink somewhat on a small map and grow on a large one, but far less than the map does.
pub fn Camera.mark_scale(self) -> F32 { (@scale / 7).sqrt().clamp(0.55, 1.6) }

pub fn Camera.pixels(self) -> Camera2d { Camera2d { top_left: vec2(0, 0), size: @size } }

// How much of a pixel a shape covers, given how many pixels inside its edge that one is.
pub fn coverage(depth: F32) -> F32 { shading.saturate(depth + 0.5) }
