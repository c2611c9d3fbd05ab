// Why the marks follow the rule, why there's always one to show, and why no step changes them.
part of marks

spec fn are_rooms(rooms: PerCell<Cell>, walls: Walls) -> Bool {
  every a: Cell, b: Cell { (rooms[a] != rooms[b]) == walls.cut_off(a, b) }
}

proof fn sizes_are_counts(walls: Walls, rooms: PerCell<Cell>) {
  require are_rooms(rooms, walls)
  claim every cell: Cell { room_size(walls, cell) == rooms.count_of(rooms[cell]) } by {
    prove grid.all_cells().map(other => rooms[other]) == rooms
  }
}

// This only looks at the cells before `end`.
spec fn is_first_largest(
  largest: Cell?,
  end: Int,
  rooms: PerCell<Cell>,
  is_holding: PerCell<Bool>,
  sizes: PerCell<Int>,
) -> Bool {
  best = largest else return every cell: Cell { cell >= end or not is_holding[rooms[cell]] }
  best < end and is_holding[rooms[best]] and every cell: Cell {
    if cell < end and is_holding[rooms[cell]] {
      sizes[rooms[cell]] < sizes[rooms[best]]
        or (sizes[rooms[cell]] == sizes[rooms[best]] and best <= cell)
    }
  }
}

proof fn all_but_one_are_shut(tray: Tray, rooms: PerCell<Cell>, largest: Cell) {
  require are_rooms(rooms, tray.walls), holds_walled_off(tray, largest)
  require every cell: Cell {
    if holds_walled_off(tray, cell) {
      room_size(tray.walls, cell) < room_size(tray.walls, largest)
        or (room_size(tray.walls, cell) == room_size(tray.walls, largest) and largest <= cell)
    }
  }

  claim every cell: Cell {
    is_in_shut_room(tray, cell) == (holds_walled_off(tray, cell) and rooms[cell] != rooms[largest])
  } by {
    sizes_are_counts(tray.walls, rooms)
    prove every a: Cell, b: Cell {
      if rooms[a] == rooms[b] { holds_walled_off(tray, a) == holds_walled_off(tray, b) }
    }

    if holds_walled_off(tray, cell) and rooms[cell] != rooms[largest] {
      prove outranks(tray.walls, largest, cell)
    }
  }
}

// A room that a grain can't get into has as many cells as grains, so it holds one that's bound
// elsewhere.
proof fn has_one_too_many(tray: Tray, rooms: PerCell<Cell>, outsider: Cell) {
  require are_rooms(rooms, tray.walls), rooms[outsider] != rooms[tray.destination_from(outsider)]
  claim holds_walled_off(tray, tray.destination_from(outsider))

  room = rooms[tray.destination_from(outsider)]
  if not holds_walled_off(tray, tray.destination_from(outsider)) {
    inside = grid.all_cells().filter(cell => rooms[cell] == room)
    prove every cell: Cell { inside.has(cell) == (rooms[cell] == room) }
    prove grid.are_distinct(inside)
    pigeonhole(inside + [outsider], cell => tray.destination_from(cell), inside)
  }
}

// The grid is in one piece, so a room that has no edge has every cell or none.
proof fn has_no_edge(rooms: PerCell<Cell>, room: Cell, cell: Cell) {
  require every a: Cell, b: Cell {
    if are_neighbors(a, b) { (rooms[a] == room) == (rooms[b] == room) }
  }

  decreases cell
  claim (rooms[cell] == room) == (rooms[0] == room)

  if cell > 0 {
    earlier = if cell >= width { cell - width } else { cell - 1 }
    has_no_edge(rooms, room, earlier)
  }
}

spec fn has_mark(tray: Tray, rooms: PerCell<Cell>) -> Bool {
  any a: Cell, b: Cell {
    are_neighbors(a, b) and rooms[a] != rooms[b] and is_in_shut_room(tray, a)
  }
}

// Of two rooms that hold walled-off grains, one outranks the other, which is then shut.
proof fn marks_one_of_two(tray: Tray, rooms: PerCell<Cell>, shut: Cell, rival: Cell) {
  require are_rooms(rooms, tray.walls), rooms[shut] != rooms[rival]
  require holds_walled_off(tray, shut), holds_walled_off(tray, rival)
  claim any cell: Cell {
    is_in_shut_room(tray, cell) and (rooms[cell] == rooms[shut] or rooms[cell] == rooms[rival])
  }

  prove every a: Cell, b: Cell {
    if rooms[a] == rooms[b] { holds_walled_off(tray, a) == holds_walled_off(tray, b) }
  }

  first = rooms.find(rooms[shut]) else shut
  second = rooms.find(rooms[rival]) else rival
  prove outranks(tray.walls, first, second) or outranks(tray.walls, second, first)
}

proof fn marks_for(tray: Tray, rooms: PerCell<Cell>, outsider: Cell) {
  require are_rooms(rooms, tray.walls), rooms[outsider] != rooms[tray.destination_from(outsider)]
  claim has_mark(tray, rooms)

  home = tray.destination_from(outsider)
  has_one_too_many(tray, rooms, outsider)
  marks_one_of_two(tray, rooms, outsider, home)
  prove every a: Cell, b: Cell {
    if rooms[a] == rooms[b] { is_in_shut_room(tray, a) == is_in_shut_room(tray, b) }
  } by {
    if rooms[a] == rooms[b] { share_a_room(tray, rooms, a, b) }
  }

  if not has_mark(tray, rooms) {
    room = if is_in_shut_room(tray, home) { rooms[home] } else { rooms[outsider] }
    has_no_edge(rooms, room, home)
    has_no_edge(rooms, room, outsider)
  }
}

proof fn share_a_room(tray: Tray, rooms: PerCell<Cell>, a: Cell, b: Cell) {
  require are_rooms(rooms, tray.walls), rooms[a] == rooms[b]
  claim is_in_shut_room(tray, a) == is_in_shut_room(tray, b)

  sizes_are_counts(tray.walls, rooms)
  prove holds_walled_off(tray, a) == holds_walled_off(tray, b)
  prove every rival: Cell {
    outranks(tray.walls, rival, a) == outranks(tray.walls, rival, b)
  }
}

proof fn marks_just_when_walled_off(tray: Tray, rooms: PerCell<Cell>) {
  require are_rooms(rooms, tray.walls)
  claim has_mark(tray, rooms) == (tray.walled_off_count() > 0)

  prove every cell: Cell {
    tray.is_walled_off(tray.grains[cell]) == (rooms[cell] != rooms[tray.destination_from(cell)])
  }

  prove every cell: Cell {
    if rooms[cell] != rooms[tray.destination_from(cell)] { has_mark(tray, rooms) }
  } by {
    marks_for(tray, rooms, cell)
  }

  prove every cell: Cell {
    if holds_walled_off(tray, cell) { tray.walled_off_count() > 0 }
  }
}

// A step keeps each grain in its room, so it changes no mark.
pub proof fn stay_shut(before: Tray, after: Tray) {
  require before.walls == after.walls, before.destinations == after.destinations
  require is_one_step(before.grains, after.grains, before.walls)
  claim shut_cells(after) == shut_cells(before)

  prove every cell: Cell {
    holds_walled_off(after, cell) == holds_walled_off(before, cell)
  } by {
    // A step that's run backward is a step too.
    if holds_walled_off(before, cell) { goes_on_holding(before, after, cell) }
    if holds_walled_off(after, cell) { goes_on_holding(after, before, cell) }
  }

  prove every cell: Cell {
    is_in_shut_room(after, cell) == is_in_shut_room(before, cell)
  }
}

proof fn goes_on_holding(before: Tray, after: Tray, cell: Cell) {
  require before.walls == after.walls, before.destinations == after.destinations
  require is_one_step(before.grains, after.grains, before.walls), holds_walled_off(before, cell)
  claim holds_walled_off(after, cell)

  grid.covers_all(after.grains)
  prove every from: Cell, to: Cell, other: Cell {
    if after.grains[to] == before.grains[from] {
      before.walls.cut_off(from, other) == before.walls.cut_off(to, other)
        and before.walls.cut_off(other, from) == before.walls.cut_off(other, to)
    }
  }
}
