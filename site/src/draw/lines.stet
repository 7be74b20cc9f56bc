// Thin lines along arcs, which may be dashed.
import gpu
import graphics { RenderPass }
import shading { Rgb, Vec2, fract, smoothstep, vec2 }
import ./arc { Arc }
import ./camera { coverage }
import ./stage { Shine, Stage }

// The arc is in the map's units, and the rest is in pixels. A `dash` of 0 gives a solid line.
pub data Line { arc: Arc, color: Rgb, shine: Shine = Shine {}, width: F32 = 1, dash: F32 = 0 }

const segments = 32

// Dashes march from the start of a line to its end.
pub fn draw(edit pass: RenderPass, all: [Line], stage: Stage) {
  camera = stage.camera
  lines = gpu.Buffer.of(all)
  pass.draw(
    :triangle_strip,
    2 * (segments + 1),
    all.size,
    :add,
    (corner, k) => {
      line = try lines.items().get(k)
      arc = line.arc.on_screen(camera)
      along = F32(corner / 2) / F32(segments)
      offset = (line.width / 2 + 1) * (F32(corner % 2) * 2 - 1)
      (camera.pixels().project(arc.beside(along, offset)), vec2(along * arc.span(), offset))
    },
    (_, place, k) => {
      line = try lines.items().get(k)
      line.color.with_alpha(line.coverage_at(place, stage.seconds) * line.shine.on(stage))
    },
  )
}

// `place` is how far along the line a pixel is, and how far to its side.
fn Line.coverage_at(self, place: Vec2, seconds: F32) -> F32 {
  solid = coverage(@width / 2 - place.y.abs())
  if @dash == 0 { return solid }
  solid * smoothstep(0.34, 0.22, (fract(place.x / @dash - seconds) - 0.5).abs())
}
