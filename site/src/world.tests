// Whole deliveries, as they're watched. See also the tests of tour, travel, skip and distance.
import random
import shading { Vec2, vec2 }
import ./grid { cell_at }
import ./helpers {
  any_action, any_place, checked_frame, finish, finished_world, new_world, rooms_of, run_for,
}

// How many grains began above the middle of the tray, and are now below it.
fn crossed_count(world: World) -> Int {
  middle = cell_at(0, grid.height / 2)
  world.delivery.reports()[..middle].count(report => reports.cell_in(report) >= middle)
}

// How many grains began above the middle, and are now just below one of the opening gates' walls.
fn leaked_count(world: World) -> Int {
  List
    .filled_by(10, x => world.delivery.grain_in(cell_at(x, grid.height / 2)))
    .count(grain => { grid.row(grain) < grid.height / 2 })
}

fn columns() -> List<(Vec2, Vec2)> {
  List.filled_by(grid.width, x => (vec2(F32(x), 0), vec2(F32(x), grid.height)))
}

// ## Setting off

test "nothing moves while the first picture is shown" {
  var world = new_world()
  before = world.delivery.reports()
  run_for(edit world, 1)
  expect world.delivery.reports() == before
  run_for(edit world, 2)
  expect world.delivery.reports() != before
}

test "the tour's walls hold the grains back, and its gates let them through" {
  var world = new_world()
  expect world.walls == Layout.gates.walls()
  run_for(edit world, 3)
  expect leaked_count(world) == 0 and crossed_count(world) > 50
}

test "a wall that's drawn holds the grains back, until a gap is opened in it" {
  var world = new_world()
  world.obey(:stroke(:wall, vec2(-1, 60), vec2(200, 60)))
  run_for(edit world, 4)
  expect crossed_count(world) == 0

  world.obey(:stroke(:gap, vec2(70, 50), vec2(70, 70)))
  run_for(edit world, 2)
  expect crossed_count(world) > 50
}

test "a refilled tray keeps its walls, and never sets out to make its own picture" {
  var world = new_world()
  world.obey(:stroke(:wall, vec2(-1, 60), vec2(200, 60)))
  world.obey(:refill_from(1))
  expect world.status() == Status { first: 1, second: 2, layout: none, summary: none }
  run_for(edit world, 4)
  expect crossed_count(world) == 0 and world.status().summary is some(:streaming(_))
}

test "only a step that moves a grain is counted, and a refill starts again from 0" {
  expect finished_world().status().span == Span {}

  var world = new_world(), moves = 0
  for _ in 0..300 {
    before = copy world.reports
    _ = world.advance(0.01)
    if world.reports != before { moves += 1 }
  }

  expect moves == 12 and world.status().span == Span { oldest: 0, shown: 12, present: 12 }
  world.obey(:send_to(2))
  expect world.status().span.present == 12
  world.obey(:refill_from(3))
  expect world.status().span == Span {}
}

// ## Arriving

test "left alone, the opening picture is delivered in under forty seconds" {
  set_time_limit(240s)
  var world = new_world()
  world.obey(:set_touring(false))
  run_for(edit world, 40)
  expect world.status().summary == :delivered
}

test "every grain is delivered through each ready-made layout" {
  set_time_limit(240s)
  layout = Layout.all[each(0..Layout.all.size)]
  var world = new_world()
  world.obey(:set_touring(false))
  world.obey(:lay_out(layout))
  world.obey(:send_to(1 + Int(layout) % 5))
  expect finish(edit world, 60) == 0
}

test "whatever the viewer does, each grain arrives or is counted as walled off" {
  set_time_limit(480s)
  var world = new_world(), rng = random.new(each(0..8))
  world.obey(:set_touring(false))
  for _ in 0..10 {
    for command in any_action(edit rng) { world.obey(command) }
    rooms = rooms_of(world.walls)
    for _ in 0..rng.below(50) { _ = checked_frame(edit world, rooms) }
  }

  _ = finish(edit world, 120)
}

test "a tray that's scribbled over, or cut into columns or single cells, still comes to rest" {
  set_time_limit(240s)
  var world = new_world(), rng = random.new(1)
  world.obey(:set_touring(false))
  strokes = match each("scribbles", "columns", "cells") {
    "scribbles" => List.filled_by(200, _ => (any_place(edit rng), any_place(edit rng)))
    "columns" => columns()
    else =>
      columns() + List.filled_by(grid.height, y => (vec2(0, F32(y)), vec2(grid.width, F32(y))))
  }

  for (from, to) in strokes { world.obey(:stroke(:wall, from, to)) }
  expect finish(edit world, 30) > 20_000
}
