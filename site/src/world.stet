// What the viewer watches: which pictures are in play, and how fast the steps come.
import shading { mix, smoothstep }
import ./commands { Command, Tool }
import ./delivery { Delivery }
import ./layouts { Layout }
import ./masonry
import ./pictures/gallery { Exhibit }
import ./walls { Walls }

// The first picture lies still for this many seconds, so that it can be seen.
const opening_pause: F32 = 1.5

// Redrawing this many of the atlas's maps takes two or three milliseconds.
const maps_per_frame = 6

// `clock` counts the seconds since the grains set off, and is negative until they do.
pub type World {
  pub readonly exhibits: List<Exhibit>,
  pub readonly delivery: Delivery,
  pub readonly walls: Walls = Walls(),
  // This goes up whenever the walls change.
  pub readonly walls_edition: Size = 0,
  clock: F32 = -opening_pause,
  steps_owed: F32 = 0,
}

pub fn World.new(take exhibits: List<Exhibit>) -> World {
  require exhibits.size >= 2

  var delivery = Delivery(exhibits[0].picture)
  delivery.send_to(exhibits[1].picture)
  var world = World { exhibits, delivery }
  world.set_walls(Layout.gates.walls())
  world
}

pub fn World.obey(edit self, command: Command) {
  match command {
    :stroke(:wall, from, to) => @change_walls((edit walls) => masonry.build(edit walls, from, to))
    :stroke(:gap, from, to) =>
      @change_walls((edit walls) => masonry.knock_down(edit walls, from, to, Tool.gap.radius))
    :stroke(:smear, from, to) => @delivery.smear_along(from, to)
    :lay_out(layout) => @set_walls(layout.walls())
    :shake => @delivery.shake()
  }
}

fn World.change_walls(edit self, change: fn(edit Walls)) {
  var walls = @walls
  change(edit walls)
  @set_walls(walls)
}

fn World.set_walls(edit self, take walls: Walls) {
  if walls == @walls { return }
  @delivery.set_walls(walls)
  @walls = walls
  @walls_edition += 1
}

// Moves the world on by one frame. Returns how many steps that was worth, which may be a fraction.
pub fn World.advance(edit self, seconds: F32) -> F32 {
  @delivery.survey(maps_per_frame)
  @clock += seconds
  if @clock < 0 { return 0 }

  steps = seconds * @steps_per_second()
  @steps_owed += steps
  while @steps_owed >= 1 {
    if not @delivery.is_finished() { @delivery.step() }
    @steps_owed -= 1
  }

  steps
}

// The steps start slowly, while everything's on the move, and quicken as the traffic thins.
fn World.steps_per_second(self) -> F32 { mix(12, 130, smoothstep(0, 20, @clock)) }
