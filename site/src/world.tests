import shading { vec2 }
import ./grid { cell_at }
import ./pictures/gallery
import ./reports

fn new_world() -> World { World(gallery.paint_all()) }

fn run_for(edit world: World, seconds: Int) {
  for _ in 0..seconds * 10 { _ = world.advance(0.1) }
}

// How many grains began above the middle of the tray, and are now below it.
fn crossed_count(world: World) -> Int {
  middle = cell_at(0, grid.height / 2)
  world.delivery.reports()[..middle].count(report => reports.cell_in(report) >= middle)
}

test "nothing moves while the first picture is shown" {
  var world = new_world()
  before = world.delivery.reports()
  run_for(edit world, 1)
  expect world.delivery.reports() == before
  run_for(edit world, 2)
  expect world.delivery.reports() != before
}

// How many grains began above the middle, and are now just below one of the opening gates' walls.
fn leaked_count(world: World) -> Int {
  List
    .filled_by(10, x => world.delivery.grain_in(cell_at(x, grid.height / 2)))
    .count(grain => { grid.row(grain) < grid.height / 2 })
}

test "the tour's walls hold the grains back, and its gates let them through" {
  var world = new_world()
  expect world.walls == Layout.gates.walls()
  run_for(edit world, 3)
  expect leaked_count(world) == 0 and crossed_count(world) > 50
}

test "a wall that's drawn holds the grains back, until a gap is opened in it" {
  var world = new_world()
  world.obey(:stroke(:wall, vec2(-1, 60), vec2(200, 60)))
  run_for(edit world, 4)
  expect crossed_count(world) == 0

  world.obey(:stroke(:gap, vec2(70, 50), vec2(70, 70)))
  run_for(edit world, 2)
  expect crossed_count(world) > 50
}

// The second picture is the first again, so the tour has nothing to wait for.
fn finished_world() -> World {
  var world = new_world()
  world.obey(:send_to(0))
  for _ in 0..22 { _ = world.advance(0.1) }
  expect world.status().summary == :delivered
  world
}

test "the tour clears its walls, waits, and sends the same grains on through new ones" {
  var world = finished_world()
  run_for(edit world, 5)
  expect world.second == 0 and world.walls == Walls()
  run_for(edit world, 2)
  expect (world.first, world.second, world.filling) == (0, 1, 0)
  expect world.walls == Layout.rings.walls()
}

test "the reports that are drawn are up to date in the frame when the tour moves on" {
  var world = finished_world()
  while world.second == 0 { _ = world.advance(0.1) }
  expect world.reports.count(reports.is_delivered) == world.delivery.tray.delivered_count()
}

test "the tour leaves the viewer's walls alone" {
  var world = finished_world()
  world.obey(:stroke(:wall, vec2(10, 10), vec2(50, 30)))
  drawn = world.walls
  run_for(edit world, 7)
  expect world.second == 1 and world.walls == drawn
}

test "the tour can be stopped" {
  var world = finished_world()
  world.obey(:set_touring(false))
  run_for(edit world, 10)
  expect world.second == 0
}

test "a refilled tray keeps its walls, and never sets out to make its own picture" {
  var world = new_world()
  world.obey(:stroke(:wall, vec2(-1, 60), vec2(200, 60)))
  world.obey(:refill_from(1))
  expect world.status() == Status { first: 1, second: 2, summary: none }
  run_for(edit world, 4)
  expect crossed_count(world) == 0 and world.status().summary is some(:streaming(_))
}

test "left alone, the opening picture is delivered in under forty seconds" {
  set_time_limit(240s)
  var world = new_world()
  world.obey(:set_touring(false))
  run_for(edit world, 40)
  expect world.status().summary == :delivered
}
