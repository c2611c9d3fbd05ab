// Gets the grains to their destinations, by planning each of the tray's steps.
import ./atlas { Atlas }
import ./floor { Floor }
import ./grid { cell_count }
import ./matching
import ./plan { Plan }
import ./traffic { Traffic }
import ./tray { Picture, Tray }
import ./walls { Walls }

pub type Delivery {
  pub readonly tray: Tray,
  floor: Floor,
  atlas: Atlas = Atlas(),
  traffic: Traffic = Traffic(),
  // How many of the atlas's maps were drawn before the floor last changed.
  stale_maps: Size = atlas.map_count,
}

pub fn Delivery.new(first: Picture) -> Delivery {
  tray = Tray(first)
  Delivery { floor: Floor(tray.walls), tray }
}

// Sends the grains to their places in another picture, from wherever they are.
pub fn Delivery.send_to(edit self, second: Picture) {
  @tray.address(matching.destinations(@tray.colors, second))
}

pub fn Delivery.set_walls(edit self, take walls: Walls) {
  @tray.walls = walls
  @floor = Floor(@tray.walls)
  @stale_maps = atlas.map_count
}

// Brings up to this many maps up to date.
pub fn Delivery.survey(edit self, most_maps: Size) {
  for _ in 0..min(most_maps, @stale_maps) {
    @atlas.redraw_next(@floor)
    @stale_maps -= 1
  }
}

pub fn Delivery.step(edit self) {
  for cell in 0..cell_count {
    @traffic.set_wish(cell, @atlas.way(@floor, cell, @tray.destination_from(cell)))
  }

  var plan = Plan()
  @traffic.plan_by_distance(@floor, edit plan)
  @tray.step(plan)
}
