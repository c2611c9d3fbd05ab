// What the viewer watches: which pictures are in play, and how fast the steps come.
import shading { mix, smoothstep }
import ./delivery { Delivery }
import ./layouts { Layout }
import ./pictures/gallery { Exhibit }
import ./walls { Walls }

// The first picture lies still for this many seconds, so that it can be seen.
const opening_pause: F32 = 1.5

// Redrawing this many of the atlas's maps takes two or three milliseconds.
const maps_per_frame = 6

// `clock` counts the seconds since the grains set off, and is negative until they do.
pub type World {
  pub readonly exhibits: List<Exhibit>,
  pub readonly delivery: Delivery,
  pub readonly walls: Walls,
  clock: F32 = -opening_pause,
  steps_owed: F32 = 0,
}

pub fn World.new(take exhibits: List<Exhibit>) -> World {
  require exhibits.size >= 2

  var delivery = Delivery(exhibits[0].picture)
  delivery.send_to(exhibits[1].picture)
  walls = Layout.gates.walls()
  delivery.set_walls(walls)
  World { exhibits, delivery, walls }
}

// Moves the world on by one frame. Returns how many steps that was worth, which may be a fraction.
pub fn World.advance(edit self, seconds: F32) -> F32 {
  @delivery.survey(maps_per_frame)
  @clock += seconds
  if @clock < 0 { return 0 }

  steps = seconds * @steps_per_second()
  @steps_owed += steps
  while @steps_owed >= 1 {
    if not @delivery.is_finished() { @delivery.step() }
    @steps_owed -= 1
  }

  steps
}

// The steps start slowly, while everything's on the move, and quicken as the traffic thins.
fn World.steps_per_second(self) -> F32 { mix(12, 100, smoothstep(0, 15, @clock)) }
