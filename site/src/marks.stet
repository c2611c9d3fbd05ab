// Finds the walls to mark when grains are walled off, so that the viewer can see where to open a
// gap.
import ./floor { Floor }
import ./grid { Cell, PerCell, are_neighbors, cell_count, column, width }
import ./rooms { Rooms }
import ./tray { Tray, is_one_step }
import ./walls { Walls }

part proofs/marks

// A room with more cells than this is at least five cells across, so its walls are easy to find.
const small_room_cells = 16

// `walls` has just the pieces that are marked. `small_rooms` has each cell of each shut room
// that's too small to be found by its walls alone.
pub data Marks { walls: Walls, small_rooms: List<Cell> }

// The number of cells in the room that this one is in.
spec fn room_size(walls: Walls, cell: Cell) -> Int {
  opaque
  grid.all_cells().count(other => not walls.cut_off(cell, other))
}

// Whether one cell's room has more cells than another's, or as many and an earlier first cell.
spec fn outranks(walls: Walls, rival: Cell, cell: Cell) -> Bool {
  room_size(walls, rival) > room_size(walls, cell)
    or (room_size(walls, rival) == room_size(walls, cell)
      and every earlier in 0..=rival { walls.cut_off(cell, earlier) })
}

// Whether this cell's room holds a walled-off grain.
spec fn holds_walled_off(tray: Tray, cell: Cell) -> Bool {
  opaque
  any other: Cell {
    not tray.walls.cut_off(cell, other) and tray.walls.cut_off(other, tray.destination_from(other))
  }
}

// Whether this cell's room holds a walled-off grain, and isn't the largest that does.
spec fn is_in_shut_room(tray: Tray, cell: Cell) -> Bool {
  opaque
  holds_walled_off(tray, cell) and any rival: Cell {
    holds_walled_off(tray, rival) and outranks(tray.walls, rival, cell)
  }
}

// The marks depend on this and the walls, and on nothing else.
pub spec fn shut_cells(tray: Tray) -> List<Bool> {
  opaque
  grid.all_cells().map(cell => is_in_shut_room(tray, cell))
}

pub fn Marks.of(tray: Tray) -> Marks {
  // A piece is marked just when it's between a shut room and another room.
  claim every a: Cell, b: Cell {
    result.walls.separate(a, b)
      == (are_neighbors(a, b)
        and tray.walls.cut_off(a, b)
        and (is_in_shut_room(tray, a) or is_in_shut_room(tray, b)))
  }

  claim every cell: Cell {
    result.small_rooms.has(cell)
      == (is_in_shut_room(tray, cell) and room_size(tray.walls, cell) <= small_room_cells)
  }

  // No mark is on open ground, and a viewer who's told to open a gap is always shown where.
  claim every a: Cell, b: Cell {
    if result.walls.separate(a, b) { tray.walls.separate(a, b) }
  }

  claim (any a: Cell, b: Cell { result.walls.separate(a, b) }) == (tray.walled_off_count() > 0)

  rooms = Rooms.of(Floor(tray.walls)).hearts
  sizes = sizes_of(rooms)
  proof sizes_are_counts(tray.walls, rooms)
  is_shut = find_shut(tray, rooms, sizes)
  proof marks_just_when_walled_off(tray, rooms)
  Marks {
    walls: walls_round(is_shut, rooms),
    small_rooms: grid.cells_in_order()
      .filter(cell => is_shut[cell] and sizes[rooms[cell]] <= small_room_cells),
  }
}

// How many cells each room has, listed by its heart.
fn sizes_of(rooms: PerCell<Cell>) -> PerCell<Int> {
  claim every room: Cell { result[room] == rooms.count_of(room) }

  var sizes = List.filled(cell_count, 0)
  for room in rooms { sizes[room] += 1 }
  sizes
}

// Whether each cell is in a shut room.
fn find_shut(tray: Tray, rooms: PerCell<Cell>, sizes: PerCell<Int>) -> PerCell<Bool> {
  proved require are_rooms(rooms, tray.walls)
  proved require every cell: Cell { sizes[rooms[cell]] == room_size(tray.walls, cell) }
  claim every cell: Cell { result[cell] == is_in_shut_room(tray, cell) }

  is_holding = find_holding(tray, rooms)
  largest = first_largest(rooms, is_holding, sizes) else return List.filled(cell_count, false)
  proof all_but_one_are_shut(tray, rooms, largest)
  rooms.map(room => is_holding[room] and room != rooms[largest])
}

// Whether each room holds a walled-off grain, listed by its heart.
fn find_holding(tray: Tray, rooms: PerCell<Cell>) -> PerCell<Bool> {
  proved require are_rooms(rooms, tray.walls)
  claim every cell: Cell { result[rooms[cell]] == holds_walled_off(tray, cell) }

  var is_holding = List.filled(cell_count, false)
  for cell, room in rooms {
    invariant every any_room: Cell {
      is_holding[any_room] == any done in 0..cell {
        rooms[done] == any_room and rooms[tray.destination_from(done)] != any_room
      }
    }

    if rooms[tray.destination_from(cell)] != room { is_holding[room] = true }
  }

  is_holding
}

// The first cell, in reading order, of all those whose rooms are the largest that are holding.
fn first_largest(rooms: PerCell<Cell>, is_holding: PerCell<Bool>, sizes: PerCell<Int>) -> Cell? {
  claim is_first_largest(result, cell_count, rooms, is_holding, sizes)

  var largest: Cell? = none
  for cell, room in rooms {
    // A later cell only takes over if its room is larger, so the first wins a tie.
    invariant is_first_largest(largest, cell, rooms, is_holding, sizes)

    if not is_holding[room] { continue }
    if largest is some(best) and sizes[rooms[best]] >= sizes[room] { continue }
    largest = cell
  }

  largest
}

// The pieces that stand between a shut room and another room.
fn walls_round(is_shut: PerCell<Bool>, rooms: PerCell<Cell>) -> Walls {
  claim every a: Cell, b: Cell {
    result.separate(a, b) == (are_neighbors(a, b) and is_marked(a, b, is_shut, rooms))
  }

  Walls {
    right_of: List.filled_by(
      cell_count,
      cell => column(cell) < width - 1 and is_marked(cell, cell + 1, is_shut, rooms),
    ),
    below: List.filled_by(
      cell_count,
      cell => cell + width < cell_count and is_marked(cell, cell + width, is_shut, rooms),
    ),
  }
}

fn is_marked(a: Cell, b: Cell, is_shut: PerCell<Bool>, rooms: PerCell<Cell>) -> Bool {
  rooms[a] != rooms[b] and (is_shut[a] or is_shut[b])
}
