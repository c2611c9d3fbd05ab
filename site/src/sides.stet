// A set of the sides that cells share, in two bits for each cell. Both a moment's walls and a
// step's swaps are such a set, and this form is small enough to keep thousands of them.
import ./grid { Cell, PerCell, cell_count, width }
import ./tray { Grain, is_one_step }
import ./walls { Walls }

// Each byte is for four cells. Its low bits are their right sides, and its high bits their bottoms.
pub type Sides { bytes: List<u8> } where bytes.size == cell_count / 4

fn Sides.of(has_right: fn(Cell) -> Bool, has_bottom: fn(Cell) -> Bool) -> Sides {
  Sides {
    bytes: List.filled_by(
      cell_count / 4,
      k => four_bits(4 * k, has_right) + 16 * four_bits(4 * k, has_bottom),
    ),
  }
}

fn four_bits(first: Cell, has: fn(Cell) -> Bool) -> u8 {
  bit(has(first)) + 2 * bit(has(first + 1)) + 4 * bit(has(first + 2)) + 8 * bit(has(first + 3))
}

fn bit(is_set: Bool) -> u8 {
  if is_set { 1 } else { 0 }
}

fn Sides.has_right(self, cell: Cell) -> Bool { (@bytes[cell / 4] >> (cell % 4)) & 1 == 1 }
fn Sides.has_bottom(self, cell: Cell) -> Bool { (@bytes[cell / 4] >> (cell % 4 + 4)) & 1 == 1 }

// The sides that have a wall.
pub fn Sides.walled(walls: Walls) -> Sides {
  claim result.walls() == walls

  Sides.of(cell => walls.right_of[cell], cell => walls.below[cell])
}

pub fn Sides.walls(self) -> Walls {
  Walls {
    right_of: List.filled_by(cell_count, cell => @has_right(cell)),
    below: List.filled_by(cell_count, cell => @has_bottom(cell)),
  }
}

// The sides that grains crossed in a step.
pub fn Sides.crossed(before: PerCell<Grain>, after: PerCell<Grain>) -> Sides {
  Sides.of(
    cell => cell + 1 < cell_count and after[cell] == before[cell + 1],
    cell => cell + width < cell_count and after[cell] == before[cell + width],
  )
}

// Swaps the grains across each side. That makes a step again, or else undoes it.
pub fn Sides.swapped(self, grains: PerCell<Grain>) -> PerCell<Grain> {
  List.filled_by(cell_count, cell => grains[@across_from(cell)])
}

fn Sides.across_from(self, cell: Cell) -> Cell {
  if cell + 1 < cell_count and @has_right(cell) { return cell + 1 }
  if cell + width < cell_count and @has_bottom(cell) { return cell + width }
  if cell >= 1 and @has_right(cell - 1) { return cell - 1 }
  if cell >= width and @has_bottom(cell - width) { return cell - width }
  cell
}
