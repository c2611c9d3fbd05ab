// Walls stand on the lines between cells, so building one never buries a grain.
import ./grid { Cell, PerCell, are_neighbors, cell_count, column, row, width }

// Each cell records whether there's a wall to its right, and whether there's one below it.
pub data Walls { right_of: PerCell<Bool>, below: PerCell<Bool> }

pub fn Walls.new() -> Walls {
  claim every a: Cell, b: Cell { not result.separate(a, b) }

  Walls { right_of: List.filled(cell_count, false), below: List.filled(cell_count, false) }
}

// Whether a wall stands on a side that the two cells share.
pub spec fn Walls.separate(self, a: Cell, b: Cell) -> Bool {
  are_neighbors(a, b) and (if row(a) == row(b) { @right_of[min(a, b)] } else { @below[min(a, b)] })
}

// Whether there's a wall all the way round a set of cells, apart from where it meets the rim.
pub spec fn Walls.enclose(self, is_inside: PerCell<Bool>) -> Bool {
  every a: Cell, b: Cell {
    if are_neighbors(a, b) and is_inside[a] != is_inside[b] { @separate(a, b) }
  }
}

// Whether one cell is inside some enclosure, and the other is outside it.
pub spec fn Walls.cut_off(self, a: Cell, b: Cell) -> Bool {
  any is_inside: PerCell<Bool> { @enclose(is_inside) and is_inside[a] != is_inside[b] }
}

pub fn Walls.allow_swap(self, a: Cell, b: Cell) -> Bool {
  claim result == (are_neighbors(a, b) and not @separate(a, b))

  (first, second) = (min(a, b), max(a, b))
  if second == first + width { return not @below[first] }
  second == first + 1 and column(second) != 0 and not @right_of[first]
}

// Builds or removes the wall between two neighbors.
pub fn Walls.set_between(edit self, a: Cell, b: Cell, is_wall: Bool) {
  proved require are_neighbors(a, b)
  claim @separate(a, b) == is_wall
  claim every c: Cell, d: Cell {
    (c, d) == (a, b) or (c, d) == (b, a) or @separate(c, d) == (old self).separate(c, d)
  }

  if row(a) == row(b) { @right_of[min(a, b)] = is_wall } else { @below[min(a, b)] = is_wall }
}
