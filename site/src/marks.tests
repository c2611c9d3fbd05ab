import random
import shading { vec2 }
import ./commands { Command }
import ./grid { cell_at }
import ./helpers { box, divider, doubled_wall, line, rooms_of, world_after }
import ./masonry
import ./world { World }

fn marked_count(world: World) -> Int { masonry.pieces(world.delivery.marks().walls).size }

fn gap_at(x: F32, y: F32) -> Command { :stroke(:gap, vec2(x, y), vec2(x, y)) }

test "a wall that's drawn twice is marked round the cells that it hides" {
  world = world_after(doubled_wall())
  rooms = rooms_of(world.walls)
  shut_cells = world.delivery.marks().small_rooms
  expect shut_cells.size == 53 and Set.of(shut_cells.map(cell => rooms[cell])).size == 43
  expect masonry.pieces(world.walls).size == 268 and marked_count(world) == 192
}

test "a single cell's walls are marked until a gap frees its grain" {
  set_time_limit(240s)
  var world = world_after(box((50, 50), (51, 51)))
  expect world.delivery.marks() == Marks { walls: world.walls, small_rooms: [cell_at(50, 50)] }
  expect marked_count(world) == 4
  world.obey(gap_at(50.5, 50.5))
  expect world.delivery.marks() == Marks { walls: Walls(), small_rooms: [] }
  for _ in 0..400 {
    if world.status().summary != :delivered { _ = world.advance(0.1) }
  }

  expect world.status().summary == :delivered
}

test "a wall that has the same room on both sides isn't marked" {
  world =
    world_after([line((96, 0), (96, 120)), line((96, 60), (120, 60)), line((20, 20), (20, 60))])
  expect world.delivery.marks() == Marks { walls: divider(96, []), small_rooms: [] }
}

test "a room inside another is still marked once the outer one is opened" {
  var world = world_after(box((50, 50), (51, 51)) + box((40, 40), (60, 60)))
  expect marked_count(world) == 84
  world.obey(gap_at(60, 50))
  expect world.delivery.marks().walls == world_after(box((50, 50), (51, 51))).walls
}

test "walls round grains that are home aren't marked, until those are sent on" {
  set_time_limit(240s)
  var world = world_after([:set_touring(false)])
  while world.status().summary != :delivered { _ = world.advance(0.1) }
  for command in box((120, 70), (140, 90)) { world.obey(command) }
  expect marked_count(world) == 0
  world.obey(:send_to(2))
  expect marked_count(world) == 80
}

// A tray in which every grain is home, except that each of these pairs has to change places.
fn tray_with(take walls: Walls, pairs: [(Cell, Cell)]) -> Tray {
  var tray = Tray(List.filled(cell_count, 0))
  var destinations = tray.destinations
  for (a, b) in pairs { destinations.swap(a, b) }
  tray.address(destinations)
  tray.walls = walls
  tray
}

// Walls from the top of the tray to the bottom.
fn dividers(columns: [Int]) -> Walls {
  var walls = Walls()
  for x in columns {
    masonry.build(edit walls, vec2(F32(x), 0), vec2(F32(x), grid.height))
  }

  walls
}

test "the room that's left out is the largest that holds a walled-off grain" {
  // The largest of all, on the right, holds none.
  tray = tray_with(dividers([10, 30]), [(5, 20)])
  expect Marks.of(tray).walls == dividers([10])
}

test "of two rooms as large, the one that starts first in reading order is left out" {
  // The later room is the nearer to the middle of the tray, where the search for rooms begins.
  tray = tray_with(dividers([10, 40, 70]), [(20, 50)])
  expect Marks.of(tray).walls == dividers([40, 70])
}

// README.md's rule, in its own words, over the plain model of the rooms.
fn plain_marks(tray: Tray) -> Marks {
  rooms = rooms_of(tray.walls)
  var sizes = Map<Cell, Int>(), holding = Map<Cell, Bool>()
  for cell, room in rooms {
    sizes.get_or_insert(room, 0) += 1
    if room != rooms[tray.destinations[tray.grains[cell]]] { holding[room] = true }
  }

  // The model knows a room by its first cell.
  if holding.keys().min_by(room => (-(sizes.get(room) else 0), room)) is some(largest) {
    _ = holding.swap_remove(largest)
  }

  var marks = Marks { walls: tray.walls, small_rooms: [] }
  for cell, room in rooms {
    if marks.walls.right_of[cell] {
      other = rooms[cell + 1]
      marks.walls.right_of[cell] = other != room and (holding.has(room) or holding.has(other))
    }

    if marks.walls.below[cell] {
      other = rooms[cell + width]
      marks.walls.below[cell] = other != room and (holding.has(room) or holding.has(other))
    }

    if holding.has(room) and (sizes.get(room) else 0) <= 16 { marks.small_rooms.push(cell) }
  }

  marks
}

test "among any walls, the marks are those of a plain model" (seed: u32) {
  set_time_limit(120s)
  var rng = random.new(seed), walls = Walls()

  // Lines on a coarse lattice make rooms of the same size, and scribbles make small ones.
  for _ in 0..rng.below(12) {
    (x, y) = (F32(24 * rng.below(8)), F32(24 * rng.below(5)))
    masonry.build(edit walls, vec2(x, 0), vec2(x, F32(24 * rng.below(9))))
    masonry.build(edit walls, vec2(0, y), vec2(F32(24 * rng.below(14)), y))
  }

  for _ in 0..rng.below(3) * 10 {
    ends = List.filled_by(2, _ => vec2(F32(rng.below(250) - 29), F32(rng.below(180) - 30)))
    masonry.build(edit walls, ends[0], ends[1])
  }

  pair_count = [0, 1, 3, 10_000][rng.below(4)]
  tray = tray_with(
    walls,
    List.filled_by(pair_count, _ => (Cell(rng.below(cell_count)), Cell(rng.below(cell_count)))),
  )
  expect Marks.of(tray) == plain_marks(tray)
}

test "the marks stay as they are through a smear, a shake and the whole of a delivery" {
  set_time_limit(240s)
  var world = world_after(doubled_wall() + box((10, 10), (30, 40)))
  marked = world.delivery.marks()
  expect marked == plain_marks(world.delivery.tray)
  for second in 0..90 {
    if second == 5 { world.obey(:stroke(:smear, vec2(20, 20), vec2(100, 60))) }
    if second == 8 { world.obey(:shake) }
    _ = world.advance(1)
    expect world.delivery.marks() == marked
    if world.delivery.is_finished() { return }
  }

  panic("the delivery didn't finish")
}
