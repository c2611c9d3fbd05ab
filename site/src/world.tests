import random { Rng }
import shading { Vec2, vec2 }
import ./grid { cell_at, cell_count }
import ./helpers { any_action, any_place, box, doubled_wall, rooms_of, world_after }
import ./pictures/gallery
import ./reports

fn new_world() -> World { World(gallery.paint_all()) }

fn run_for(edit world: World, seconds: Int) {
  for _ in 0..seconds * 10 { _ = world.advance(0.1) }
}

// How many grains began above the middle of the tray, and are now below it.
fn crossed_count(world: World) -> Int {
  middle = cell_at(0, grid.height / 2)
  world.delivery.reports()[..middle].count(report => reports.cell_in(report) >= middle)
}

test "nothing moves while the first picture is shown" {
  var world = new_world()
  before = world.delivery.reports()
  run_for(edit world, 1)
  expect world.delivery.reports() == before
  run_for(edit world, 2)
  expect world.delivery.reports() != before
}

// How many grains began above the middle, and are now just below one of the opening gates' walls.
fn leaked_count(world: World) -> Int {
  List
    .filled_by(10, x => world.delivery.grain_in(cell_at(x, grid.height / 2)))
    .count(grain => { grid.row(grain) < grid.height / 2 })
}

test "the tour's walls hold the grains back, and its gates let them through" {
  var world = new_world()
  expect world.walls == Layout.gates.walls()
  run_for(edit world, 3)
  expect leaked_count(world) == 0 and crossed_count(world) > 50
}

test "a wall that's drawn holds the grains back, until a gap is opened in it" {
  var world = new_world()
  world.obey(:stroke(:wall, vec2(-1, 60), vec2(200, 60)))
  run_for(edit world, 4)
  expect crossed_count(world) == 0

  world.obey(:stroke(:gap, vec2(70, 50), vec2(70, 70)))
  run_for(edit world, 2)
  expect crossed_count(world) > 50
}

// The second picture is the first again, so the tour has nothing to wait for.
fn finished_world() -> World {
  var world = new_world()
  world.obey(:send_to(0))
  for _ in 0..22 { _ = world.advance(0.1) }
  expect world.status().summary == :delivered
  world
}

test "the tour clears its walls, waits, and sends the same grains on through new ones" {
  var world = finished_world()
  run_for(edit world, 5)
  expect world.second == 0 and world.walls == Walls()
  run_for(edit world, 2)
  expect (world.first, world.second, world.filling) == (0, 1, 0)
  expect world.walls == Layout.rings.walls()
}

test "the reports that are drawn are up to date in the frame when the tour moves on" {
  var world = finished_world()
  while world.second == 0 { _ = world.advance(0.1) }
  expect world.reports.count(reports.is_delivered) == world.delivery.tray.delivered_count()
}

test "the tour leaves the viewer's walls alone" {
  var world = finished_world()
  world.obey(:stroke(:wall, vec2(10, 10), vec2(50, 30)))
  drawn = world.walls
  run_for(edit world, 7)
  expect world.second == 1 and world.walls == drawn
}

test "the status names the layout that stands, as the tour changes it" {
  expect new_world().status().layout == :gates
  var world = finished_world()
  expect world.status().layout == :open
  run_for(edit world, 7)
  expect world.status().layout == :rings
}

test "the tour can be stopped" {
  var world = finished_world()
  world.obey(:set_touring(false))
  run_for(edit world, 10)
  expect world.second == 0
}

test "a refilled tray keeps its walls, and never sets out to make its own picture" {
  var world = new_world()
  world.obey(:stroke(:wall, vec2(-1, 60), vec2(200, 60)))
  world.obey(:refill_from(1))
  expect world.status() == Status { first: 1, second: 2, layout: none, summary: none }
  run_for(edit world, 4)
  expect crossed_count(world) == 0 and world.status().summary is some(:streaming(_))
}

test "left alone, the opening picture is delivered in under forty seconds" {
  set_time_limit(240s)
  var world = new_world()
  world.obey(:set_touring(false))
  run_for(edit world, 40)
  expect world.status().summary == :delivered
}

// ## Whole deliveries

// Runs a frame, and checks it against the rooms that the drawn walls make. Returns how many grains
// are walled off.
fn checked_frame(edit world: World, rooms: [Cell]) -> Int {
  before = world.reports
  _ = world.advance(0.1)
  var walled_off = 0, delivered = 0, leaked = 0
  for grain, report in world.reports {
    (cell, destination) = (reports.cell_in(report), world.delivery.destination_of(grain))
    if rooms[cell] != rooms[reports.cell_in(before[grain])] { leaked += 1 }
    if rooms[cell] != rooms[destination] { walled_off += 1 }
    if cell == destination { delivered += 1 }
  }

  expect leaked == 0
  summary = world.status().summary else return walled_off
  expect (summary == :delivered) == (delivered == cell_count)
  if summary is :blocked(count) { expect count == walled_off }
  if summary is :arriving(count) { expect count == delivered }
  walled_off
}

// Every grain that isn't walled off has to arrive in this time. Returns how many are walled off.
fn finish(edit world: World, most_seconds: Int) -> Int {
  rooms = rooms_of(world.walls)
  for _ in 0..most_seconds * 10 {
    walled_off = checked_frame(edit world, rooms)
    if not world.delivery.is_finished() { continue }
    expect world.delivery.tray.delivered_count() == cell_count - walled_off
    expect world.status().summary == if walled_off == 0 { :delivered } else { :blocked(walled_off) }
    return walled_off
  }

  panic("the delivery didn't finish")
}

test "every grain is delivered through each ready-made layout" {
  set_time_limit(240s)
  layout = Layout.all[each(0..Layout.all.size)]
  var world = new_world()
  world.obey(:set_touring(false))
  world.obey(:lay_out(layout))
  world.obey(:send_to(1 + Int(layout) % 5))
  expect finish(edit world, 60) == 0
}

test "whatever the viewer does, each grain arrives or is counted as walled off" {
  set_time_limit(480s)
  var world = new_world(), rng = random.new(each(0..8))
  world.obey(:set_touring(false))
  for _ in 0..10 {
    for command in any_action(edit rng) { world.obey(command) }
    rooms = rooms_of(world.walls)
    for _ in 0..rng.below(50) { _ = checked_frame(edit world, rooms) }
  }

  _ = finish(edit world, 120)
}

test "a tray that's scribbled over, or cut into columns or single cells, still comes to rest" {
  set_time_limit(240s)
  var world = new_world(), rng = random.new(1)
  world.obey(:set_touring(false))
  strokes = match each("scribbles", "columns", "cells") {
    "scribbles" => List.filled_by(200, _ => (any_place(edit rng), any_place(edit rng)))
    "columns" => columns()
    else =>
      columns() + List.filled_by(grid.height, y => (vec2(0, F32(y)), vec2(grid.width, F32(y))))
  }

  for (from, to) in strokes { world.obey(:stroke(:wall, from, to)) }
  expect finish(edit world, 30) > 20_000
}

fn columns() -> List<(Vec2, Vec2)> {
  List.filled_by(grid.width, x => (vec2(F32(x), 0), vec2(F32(x), grid.height)))
}

// ## The tour, when grains are walled off

test "the tour goes on twenty seconds after a wall that was drawn twice has held it up" {
  set_time_limit(240s)
  var world = world_after(doubled_wall())
  drawn = world.walls
  expect finish(edit world, 60) == 106
  run_for(edit world, 19)
  expect world.exhibits[world.second].title == "Owl"
  run_for(edit world, 2)
  expect world.exhibits[world.second].title == "Butterfly"
  expect world.walls == drawn and masonry.pieces(world.walls).size == 268
}

test "with the tour off, a delivery that's held up stays as it is" {
  set_time_limit(240s)
  var world = world_after(doubled_wall() + [Command.set_touring(false)])
  expect finish(edit world, 60) == 106
  run_for(edit world, 120)
  expect world.status().summary == :blocked(106) and world.exhibits[world.second].title == "Owl"
}

// The first picture has been shaken a little, so it doesn't take long to put right.
fn stirred_world() -> World {
  var world = world_after([:send_to(0), :shake])
  run_for(edit world, 3)
  world
}

fn any_box(edit rng: Rng) -> List<Command> {
  (x, y) = (F32(rng.below(150)), F32(rng.below(80)))
  box((x, y), (x + F32(2 + rng.below(40)), y + F32(2 + rng.below(40))))
}

test "however a delivery ends, the tour goes on when it has been left alone for its wait" {
  set_time_limit(240s)
  box_count = each(0..4)
  var world = stirred_world(), rng = random.new(box_count)
  for _ in 0..box_count {
    for command in any_box(edit rng) { world.obey(command) }
  }

  drawn = world.walls
  wait: F32 = if box_count == 0 { 6 } else { 20 }
  var waited: F32 = 0
  var interruptions: List<Command> = [:stop_following, :stroke(:gap, vec2(-9, -9), vec2(-9, -9))]
  for _ in 0..2000 {
    // A frame takes no time while the world is paused.
    seconds = if rng.chance(0.2) { 0 } else { F32(rng.float() * 0.4) }
    _ = world.advance(seconds)
    expect world.walls == drawn
    if world.second != 0 { break }
    if world.delivery.is_finished() or world.status().summary == :delivered { waited += seconds }
    expect waited < wait
    if waited > wait / 2 and interruptions.pop() is some(command) {
      world.obey(command)
      waited = 0
    }
  }

  expect (world.first, world.second, world.filling) == (0, 1, 0)
  expect interruptions.is_empty() and waited > wait - 0.4
}

// ## Counting steps

test "only a step that moves a grain is counted, and a refill starts again from 0" {
  expect finished_world().status().span == Span {}

  var world = new_world(), moves = 0
  for _ in 0..300 {
    before = copy world.reports
    _ = world.advance(0.01)
    if world.reports != before { moves += 1 }
  }

  expect moves == 12 and world.status().span == Span { oldest: 0, shown: 12, present: 12 }
  world.obey(:send_to(2))
  expect world.status().span.present == 12
  world.obey(:refill_from(3))
  expect world.status().span == Span {}
}
