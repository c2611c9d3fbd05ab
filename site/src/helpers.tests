import shading { vec2 }
import ./commands { Command }
import ./grid { Cell, Column, PerCell, Row, cell_at, cell_count, width }
import ./pictures/gallery
import ./walls { Walls }
import ./world { World }

// A wall from the top of the tray to the bottom, on the left of a column. It's open at these rows.
pub fn divider(x: Column, gaps: [Row]) -> Walls {
  var walls = Walls()
  for y in 0..grid.height {
    walls.set_between(cell_at(x - 1, y), cell_at(x, y), not gaps.has(y))
  }

  walls
}

// A plain model of the chambers, which shares no code with them. Each cell gets the number of the
// first cell that it has a way to.
pub fn rooms_of(walls: Walls) -> PerCell<Cell> {
  var rooms = List.filled_by(cell_count, cell => Cell(cell))
  var is_seen = List.filled(cell_count, false)
  for first in 0..cell_count {
    var to_visit: List<Int> = [first]
    while to_visit.pop() is some(cell) {
      if is_seen[cell] { continue }
      (rooms[cell], is_seen[cell]) = (first, true)
      if cell % width < width - 1 and not walls.right_of[cell] { to_visit.push(cell + 1) }
      if cell % width > 0 and not walls.right_of[cell - 1] { to_visit.push(cell - 1) }
      if cell + width < cell_count and not walls.below[cell] { to_visit.push(cell + width) }
      if cell >= width and not walls.below[cell - width] { to_visit.push(cell - width) }
    }
  }

  rooms
}

pub fn chamber_count(walls: Walls) -> Int { Set.of(rooms_of(walls)).size }

pub fn line(from: (F32, F32), to: (F32, F32)) -> Command {
  :stroke(:wall, vec2(from.0, from.1), vec2(to.0, to.1))
}

// One slanting wall that's gone over twice, which shuts in some cells that it hides.
pub fn doubled_wall() -> List<Command> { [line((40, 30), (150, 90)), line((40, 31), (150, 89))] }

// The four sides of a box, from one corner to the opposite one.
pub fn box(a: (F32, F32), b: (F32, F32)) -> List<Command> {
  [line(a, (b.0, a.1)), line((b.0, a.1), b), line(b, (a.0, b.1)), line((a.0, b.1), a)]
}

// The world as it opens, with No walls chosen, and then these commands.
pub fn world_after(commands: [Command]) -> World {
  var world = World(gallery.paint_all())
  world.obey(:lay_out(:open))
  for command in commands { world.obey(command) }
  world
}
