// Draws the world, from far to near.
import browser
import graphics { Frame }
import shading { Camera2d, black }
import ../world { World }
import ./landscape
import ./stage { Stage }

pub fn draw(canvas: HTMLCanvasElement, world: World, view: Camera2d) {
  frame = Frame.new(canvas)
  stage = Stage { view, pixel: view.size.x / F32(frame.width), time: F32(world.seconds) }
  frame.render_to_screen(black, (edit pass) => {
    pass.camera = view
    pass.fill(pixel => landscape.color_at(pixel.position_2d(), stage))
  })
}
