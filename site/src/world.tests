import shading { vec2 }
import ./grid { cell_at }
import ./pictures/gallery
import ./reports

fn new_world() -> World { World(gallery.paint_all()) }

fn run_for(edit world: World, seconds: Int) {
  for _ in 0..seconds * 10 { _ = world.advance(0.1) }
}

// How many grains began above the middle of the tray, and are now below it.
fn crossed_count(world: World) -> Int {
  middle = cell_at(0, grid.height / 2)
  world.delivery.reports()[..middle].count(report => reports.cell_in(report) >= middle)
}

test "nothing moves while the first picture is shown" {
  var world = new_world()
  before = world.delivery.reports()
  run_for(edit world, 1)
  expect world.delivery.reports() == before
  run_for(edit world, 1)
  expect world.delivery.reports() != before
}

test "a wall that's drawn holds the grains back, until a gap is opened in it" {
  var world = new_world()
  world.obey(:stroke(:wall, vec2(-1, 60), vec2(200, 60)))
  run_for(edit world, 4)
  expect crossed_count(world) == 0

  world.obey(:stroke(:gap, vec2(70, 50), vec2(70, 70)))
  run_for(edit world, 2)
  expect crossed_count(world) > 50
}
