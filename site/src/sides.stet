// A set of the sides that cells share, in two bits for each cell. Both a moment's walls and a
// step's swaps are such a set, and this form is small enough to keep thousands of them.
import ./grid { Cell, PerCell, are_distinct, cell_count, width }
import ./tray { Grain, Tray, is_one_step }
import ./walls { Walls }

// Each byte is for four cells. Its low bits are their right sides, and its high bits their bottoms.
pub type Sides { bytes: List<u8> } where bytes.size == cell_count / 4

fn Sides.of(has_right: fn(Cell) -> Bool, has_bottom: fn(Cell) -> Bool) -> Sides {
  claim every cell: Cell {
    result.has_right(cell) == has_right(cell) and result.has_bottom(cell) == has_bottom(cell)
  }

  bytes = List.filled_by(
    cell_count / 4,
    k => byte_of(four_from(4 * k, has_right), four_from(4 * k, has_bottom)),
  )
  Sides { bytes }
}

fn four_from(first: Cell, has: fn(Cell) -> Bool) -> [Bool; 4] {
  [has(first), has(first + 1), has(first + 2), has(first + 3)]
}

fn byte_of(low: [Bool; 4], high: [Bool; 4]) -> u8 {
  claim every k in 0..4 {
    is_set(result, k) == low[k] and is_set(result, k + 4) == high[k]
  }

  nibble_of(low) + 16 * nibble_of(high)
}

fn nibble_of(bits: [Bool; 4]) -> u8 {
  bit(bits[0]) + 2 * bit(bits[1]) + 4 * bit(bits[2]) + 8 * bit(bits[3])
}

fn bit(is_one: Bool) -> u8 {
  if is_one { 1 } else { 0 }
}

fn is_set(byte: u8, place: Int) -> Bool { (byte >> place) & 1 == 1 }

fn Sides.has_right(self, cell: Cell) -> Bool { is_set(@bytes[cell / 4], cell % 4) }
fn Sides.has_bottom(self, cell: Cell) -> Bool { is_set(@bytes[cell / 4], cell % 4 + 4) }

pub spec fn Sides.are_those_of(self, walls: Walls) -> Bool {
  opaque
  every cell: Cell {
    @has_right(cell) == walls.right_of[cell] and @has_bottom(cell) == walls.below[cell]
  }
}

// The sides that have a wall.
pub fn Sides.walled(walls: Walls) -> Sides {
  claim result.are_those_of(walls)

  Sides.of(cell => walls.right_of[cell], cell => walls.below[cell])
}

pub fn Sides.walls(self) -> Walls {
  claim every walls: Walls {
    if @are_those_of(walls) { result == walls }
  }

  Walls {
    right_of: List.filled_by(cell_count, cell => @has_right(cell)),
    below: List.filled_by(cell_count, cell => @has_bottom(cell)),
  }
}

// Whether swapping the grains across these sides turns one arrangement into the other.
pub spec fn Sides.turn(self, from: PerCell<Grain>, to: PerCell<Grain>) -> Bool {
  opaque
  every cell: Cell { to[cell] == from[@across_from(cell)] }
}

// The sides that grains crossed in a step.
pub fn Sides.crossed(before: PerCell<Grain>, after: Tray) -> Sides {
  proved require are_distinct(before) and is_one_step(before, after.grains, after.walls)
  claim result.turn(before, after.grains) and result.turn(after.grains, before)

  proof grid.covers_all(before)
  Sides.of(
    cell => cell + 1 < cell_count and after.grains[cell] == before[cell + 1],
    cell => cell + width < cell_count and after.grains[cell] == before[cell + width],
  )
}

// Swaps the grains across each side. That makes a step again, or else undoes it.
pub fn Sides.swapped(self, grains: PerCell<Grain>) -> PerCell<Grain> {
  claim every other: PerCell<Grain> {
    if @turn(grains, other) { result == other }
  }

  List.filled_by(cell_count, cell => grains[@across_from(cell)])
}

fn Sides.across_from(self, cell: Cell) -> Cell {
  if cell + 1 < cell_count and @has_right(cell) { return cell + 1 }
  if cell + width < cell_count and @has_bottom(cell) { return cell + width }
  if cell >= 1 and @has_right(cell - 1) { return cell - 1 }
  if cell >= width and @has_bottom(cell - width) { return cell - width }
  cell
}
