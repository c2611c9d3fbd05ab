// Finds the walls that are to blame when grains are walled off. A room is what chambers.stet calls
// a chamber.
import ./chambers { Chambers }
import ./floor { Floor }
import ./grid { Cell, PerCell, cell_count, column, width }
import ./tray { Tray }
import ./walls { Walls }

// A room with more cells than this is at least five cells across, so its walls are easy to find.
const small_room_cells = 16

// `walls` has just the pieces that are marked. `small_rooms` has each cell of each shut room
// that's too small to be found by its walls alone.
pub data Blame { walls: Walls, small_rooms: List<Cell> }

pub fn Blame.of(tray: Tray) -> Blame {
  rooms = Chambers.of(Floor(tray.walls)).hearts
  sizes = sizes_of(rooms)
  is_shut = find_shut(tray, rooms, sizes)
  Blame {
    walls: walls_round(is_shut, rooms),
    small_rooms: List
      .filled_by(cell_count, cell => Cell(cell))
      .filter(cell => is_shut[cell] and sizes[rooms[cell]] <= small_room_cells),
  }
}

// How many cells each room has, listed by its heart.
fn sizes_of(rooms: PerCell<Cell>) -> PerCell<Int> {
  var sizes = List.filled(cell_count, 0)
  for room in rooms { sizes[room] += 1 }
  sizes
}

// Whether each cell is in a shut room.
fn find_shut(tray: Tray, rooms: PerCell<Cell>, sizes: PerCell<Int>) -> PerCell<Bool> {
  var holds_stray = List.filled(cell_count, false)
  for cell, room in rooms {
    if rooms[tray.destination_from(cell)] != room { holds_stray[room] = true }
  }

  // The cells come in reading order, so the first room wins a tie.
  var largest: Cell? = none
  for room in rooms {
    if holds_stray[room] and (largest.map(best => sizes[room] > sizes[best]) else true) {
      largest = room
    }
  }

  rooms.map(room => holds_stray[room] and room != largest)
}

// The pieces that stand between a shut room and another room.
fn walls_round(is_shut: PerCell<Bool>, rooms: PerCell<Cell>) -> Walls {
  Walls {
    right_of: List.filled_by(
      cell_count,
      cell => column(cell) < width - 1 and is_blamed(cell, cell + 1, is_shut, rooms),
    ),
    below: List.filled_by(
      cell_count,
      cell => cell + width < cell_count and is_blamed(cell, cell + width, is_shut, rooms),
    ),
  }
}

fn is_blamed(a: Cell, b: Cell, is_shut: PerCell<Bool>, rooms: PerCell<Cell>) -> Bool {
  rooms[a] != rooms[b] and (is_shut[a] or is_shut[b])
}
