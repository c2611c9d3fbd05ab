// Draws the tray, which fills the canvas.
import browser
import graphics { Frame }
import shading { Camera2d, Vec2, gray, vec2 }
import ../grid
import ../reports { Report }
import ../tray { Picture }
import ../walls { Walls }
import ./beads { Beads }
import ./rails { Rails }

const camera = Camera2d { top_left: Vec2.zero(), size: vec2(grid.width, grid.height) }

// All that's kept on the GPU. It can be made again from the tray, should the GPU be lost.
pub type Scene { beads: Beads, rails: Rails }

pub fn Scene.new(first: Picture, walls: Walls) -> Scene {
  Scene { beads: Beads(first), rails: Rails(walls) }
}

// Catches up with a tray that has had this many steps, over this many seconds.
pub fn Scene.follow(edit self, reports: [Report], steps: F32, seconds: F32) {
  @beads.follow(reports, steps, seconds)
}

pub fn Scene.draw(self, canvas: HTMLCanvasElement) {
  frame = Frame(canvas)
  pixel_size = camera.size.y / F32(frame.height)
  frame.render_to_screen(gray(0.01), (edit pass) => {
    pass.camera = camera
    @beads.draw(edit pass, pixel_size)
    @rails.draw(edit pass, pixel_size)
  })
}
