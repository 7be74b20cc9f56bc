// Draws a frame, from the ground up.
import browser
import graphics { Frame }
import ../rules/basics { day }
import ../world/game { Game }
import ./camera { Camera }
import ./colors
import ./ground { Ground }
import ./towns

// What's kept on the GPU from one frame to the next.
pub type Scene { ground: Ground? = none }

pub fn Scene.new() -> Scene { Scene {} }

pub fn Scene.draw(edit self, canvas: HTMLCanvasElement, game: Game, camera: Camera) {
  frame = Frame.new(canvas)
  atlas = game.airways.atlas
  var land = @ground.take() else Ground.new(frame, atlas, camera)
  land.refresh(frame, atlas, camera)

  (picture, days) = (land.picture, F32(game.airways.now % day) / F32(day))
  frame.render_to_screen(colors.ink, (edit pass) => {
    pass.camera = camera.pixels()
    pass.fill(
      pixel => ground.lit(pixel.sample(picture, pixel.uv), camera.to_map(pixel.position_2d()), days)
    )
    towns.draw(edit pass, atlas, camera)
  })

  @ground = land
}
