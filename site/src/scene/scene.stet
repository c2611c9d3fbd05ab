// Draws the world, whose tray fills the canvas.
import browser
import graphics { Frame }
import shading { Camera2d, Vec2, gray, vec2 }
import ../grid
import ../world { World }
import ./beads { Beads, wake_steps }
import ./outlines { Outline, draw_outlines, outlines_of }
import ./rails { Rails }

const camera = Camera2d { top_left: Vec2.zero(), size: vec2(grid.width, grid.height) }

// All that's kept on the GPU. It can be made again from the world, should the GPU be lost.
pub type Scene {
  beads: Beads,
  filling: Size,
  jumps: Size,
  skip_turns: Size,
  rails: Rails,
  walls_edition: Size,
  tracking: List<Outline> = [],
}

pub fn Scene.new(world: World) -> Scene {
  Scene {
    beads: Beads(world.exhibits[world.first].picture, world.reports),
    filling: world.filling,
    jumps: world.jumps,
    skip_turns: world.skip_turns,
    rails: Rails(world.walls, world.delivery.marks()),
    walls_edition: world.walls_edition,
  }
}

// Catches up with a world that has had this many steps, over this many seconds.
pub fn Scene.follow(edit self, world: World, steps: F32, seconds: F32, is_paused: Bool) {
  if @filling != world.filling { self = Scene(world) }
  if @walls_edition != world.walls_edition {
    (@rails, @walls_edition) = (Rails(world.walls, world.delivery.marks()), world.walls_edition)
  }

  // Beads only glide while steps are being played. A past that's paused is shown exactly.
  has_jumped = replace(edit @jumps, world.jumps) != world.jumps
  if has_jumped { @beads.set_wakes(world.delivery.earlier_reports(wake_steps)) }
  if has_jumped or (is_paused and world.is_looking_back()) {
    @beads.land(world.reports)
  } else {
    @beads.follow(world.reports, steps, seconds)
  }

  // A skip is too quick to glide after, and may end on a page that's paused.
  if replace(edit @skip_turns, world.skip_turns) != world.skip_turns { @beads.land(world.reports) }

  @tracking = if world.tracker is some(tracker) {
    outlines_of(tracker, grid.center(world.delivery.destination_of(tracker.grain)))
  } else {
    []
  }
}

pub fn Scene.draw(self, canvas: HTMLCanvasElement, brush: [Outline], shows_currents: Bool) {
  frame = Frame(canvas)
  pixel_size = camera.size.y / F32(frame.height)
  frame.render_to_screen(gray(0.01), (edit pass) => {
    pass.camera = camera
    @beads.draw(edit pass, pixel_size, shows_currents)
    @rails.draw(edit pass, pixel_size)
    draw_outlines(edit pass, @tracking, pixel_size)
    draw_outlines(edit pass, brush, pixel_size)
  })
}
