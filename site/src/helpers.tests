// What the tests of the rules share. The page's tests have their own, in page/.
import random { Rng }
import shading { Vec2, vec2 }
import ./commands { Command, Tool }
import ./grid { Cell, Column, PerCell, Row, cell_at, cell_count, width }
import ./layouts { Layout }
import ./pictures/gallery
import ./reports
import ./walls { Walls }
import ./world { World }

// ## Walls

// A wall from the top of the tray to the bottom, on the left of a column. It's open at these rows.
pub fn divider(x: Column, gaps: [Row]) -> Walls {
  var walls = Walls()
  for y in 0..grid.height {
    walls.set_between(cell_at(x - 1, y), cell_at(x, y), not gaps.has(y))
  }

  walls
}

// A plain model of the rooms, which shares no code with them. Each cell gets the number of the
// first cell that it has a way to.
pub fn rooms_of(walls: Walls) -> PerCell<Cell> {
  var rooms = List.filled_by(cell_count, cell => Cell(cell))
  var is_seen = List.filled(cell_count, false)
  for first in 0..cell_count {
    var to_visit: List<Int> = [first]
    while to_visit.pop() is some(cell) {
      if is_seen[cell] { continue }
      (rooms[cell], is_seen[cell]) = (first, true)
      if cell % width < width - 1 and not walls.right_of[cell] { to_visit.push(cell + 1) }
      if cell % width > 0 and not walls.right_of[cell - 1] { to_visit.push(cell - 1) }
      if cell + width < cell_count and not walls.below[cell] { to_visit.push(cell + width) }
      if cell >= width and not walls.below[cell - width] { to_visit.push(cell - width) }
    }
  }

  rooms
}

pub fn room_count(walls: Walls) -> Int { Set.of(rooms_of(walls)).size }

// ## Commands

pub fn line(from: (F32, F32), to: (F32, F32)) -> Command {
  :stroke(:wall, vec2(from.0, from.1), vec2(to.0, to.1))
}

// One slanting wall that's gone over twice, which hides some tiny rooms.
pub fn doubled_wall() -> List<Command> { [line((40, 30), (150, 90)), line((40, 31), (150, 89))] }

// The four sides of a box, from one corner to the opposite one.
pub fn box(a: (F32, F32), b: (F32, F32)) -> List<Command> {
  [line(a, (b.0, a.1)), line((b.0, a.1), b), line(b, (a.0, b.1)), line((a.0, b.1), a)]
}

// A drag can go on beyond the tray's rim.
pub fn any_place(edit rng: Rng) -> Vec2 {
  vec2(F32(rng.float() * 250 - 29), F32(rng.float() * 180 - 30))
}

// One thing that a viewer might do. A drag is a few strokes end to end, which may close in a loop.
pub fn any_action(edit rng: Rng) -> List<Command> {
  tool: Tool = match rng.below(14) {
    0 => return [:shake]
    1 => return [:lay_out(Layout.all[rng.below(Layout.all.size)])]
    2 => return [:send_to(rng.below(6))]
    3 => return [:refill_from(rng.below(6))]
    4 => :follow
    5 | 6 => :smear
    7 | 8 => :gap
    else => :wall
  }

  var places = List.filled_by(2 + rng.below(3), _ => any_place(edit rng))
  if rng.chance(0.5) { places.push(places[0]) }
  List.filled_by(places.size - 1, k => Command.stroke(tool, places[k], places[k + 1]))
}

// ## Worlds

pub fn new_world() -> World { World(gallery.paint_all()) }

// The world as it opens, with No walls chosen, and then these commands.
pub fn world_after(commands: [Command]) -> World {
  var world = new_world()
  world.obey(:lay_out(:open))
  for command in commands { world.obey(command) }
  world
}

// The second picture is the first again, so the tour has nothing to wait for.
pub fn finished_world() -> World {
  var world = new_world()
  world.obey(:send_to(0))
  for _ in 0..22 { _ = world.advance(0.1) }
  expect world.status().summary == :delivered
  world
}

pub fn is_complete(world: World) -> Bool {
  world.status().summary == :delivered and world.reports.all(reports.is_delivered)
}

pub fn shows_exactly(world: World, exhibit: Int) -> Bool {
  world.reports.map(reports.cell_in) == List.filled_by(cell_count, cell => u32(cell))
    and world.first == exhibit
}

// ## Letting time pass

pub fn run_for(edit world: World, seconds: Int) {
  for _ in 0..seconds * 10 { _ = world.advance(0.1) }
}

// Plays until something is so, and returns how many seconds that took.
pub fn play_until(edit world: World, is_done: fn(World) -> Bool) -> F32 {
  for frame in 0..6000 {
    if is_done(world) { return F32(frame) / 50 }
    _ = world.advance(0.02)
  }

  panic("it never happened")
}

// Frames come between the turns, and these are long enough for the tour's wait to end in one.
pub fn skip_to_end(edit world: World) {
  world.obey(:travel(:skip))
  for _ in 0..5000 {
    _ = world.skip_on()
    if not world.status().is_skipping { return }
    _ = world.advance(30)
  }

  panic("the skip didn't end")
}

// Runs a frame, and checks it against the rooms that the drawn walls make. Returns how many grains
// are walled off.
pub fn checked_frame(edit world: World, rooms: [Cell]) -> Int {
  before = world.reports
  _ = world.advance(0.1)
  var walled_off = 0, delivered = 0, leaked = 0
  for grain, report in world.reports {
    (cell, destination) = (reports.cell_in(report), world.delivery.destination_of(grain))
    if rooms[cell] != rooms[reports.cell_in(before[grain])] { leaked += 1 }
    if rooms[cell] != rooms[destination] { walled_off += 1 }
    if cell == destination { delivered += 1 }
  }

  expect leaked == 0
  summary = world.status().summary else return walled_off
  expect (summary == :delivered) == (delivered == cell_count)
  if summary is :walled_off(count) { expect count == walled_off }
  if summary is :arriving(count) { expect count == delivered }
  walled_off
}

// Every grain that isn't walled off has to arrive in this time. Returns how many are walled off.
pub fn finish(edit world: World, most_seconds: Int) -> Int {
  rooms = rooms_of(world.walls)
  for _ in 0..most_seconds * 10 {
    walled_off = checked_frame(edit world, rooms)
    if not world.delivery.is_finished() { continue }
    expect world.delivery.tray.delivered_count() == cell_count - walled_off
    expect world.status().summary
      == if walled_off == 0 { :delivered } else { :walled_off(walled_off) }
    return walled_off
  }

  panic("the delivery didn't finish")
}
