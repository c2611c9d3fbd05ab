// The rectangle of cells that the grains lie in. Cells are numbered in rows from the top left.
import shading { Vec2, vec2 }

pub const width = 192
pub const height = 120
pub const cell_count = width * height

pub type Cell = Int where 0 <= it < cell_count
pub type Column = Int where 0 <= it < width
pub type Row = Int where 0 <= it < height

// A list that has one item for each cell.
pub type PerCell<T> = List<T> where it.size == cell_count

pub fn cell_at(x: Column, y: Row) -> Cell { y * width + x }
pub fn column(cell: Cell) -> Column { cell % width }
pub fn row(cell: Cell) -> Row { cell / width }

// Two cells are neighbors if they share a side.
pub spec fn are_neighbors(a: Cell, b: Cell) -> Bool {
  (column(a) - column(b)).abs() + (row(a) - row(b)).abs() == 1
}

// The straight line between two cells, in whole tenths of a cell.
pub fn tenths_apart(a: Cell, b: Cell) -> Int {
  spec columns = column(a) - column(b)
  spec rows = row(a) - row(b)
  spec square = columns * columns + rows * rows
  claim 0 <= result and result * result <= 100 * square < (result + 1) * (result + 1)

  (across, down) = (10 * (column(a) - column(b)), 10 * (row(a) - row(b)))
  (across * across + down * down).isqrt()
}

pub spec fn are_distinct(cells: [Cell]) -> Bool {
  every i in 0..cells.size, j in 0..i { cells[i] != cells[j] }
}

// Claims use this, so that they share nothing with the code, which uses `cells_in_order`.
pub spec fn all_cells() -> List<Cell> { range_list(0, cell_count).map(cell => Cell(cell)) }

// A list with a place for each cell, and none twice, leaves none out.
pub proof fn covers_all(cells: PerCell<Cell>) {
  require are_distinct(cells)
  claim every cell: Cell {
    any i in 0..cell_count { cells[i] == cell }
  }

  pigeonhole_in_range(cells, cell => cell, 0, cell_count)
}

// All the cells, in reading order.
pub fn cells_in_order() -> PerCell<Cell> {
  claim result == all_cells()

  List.filled_by(cell_count, cell => Cell(cell))
}

pub fn cells_where(is_wanted: fn(Cell) -> Bool) -> List<Cell> {
  var cells = List<Cell>()
  for cell in 0..cell_count {
    if is_wanted(cell) { cells.push(cell) }
  }

  cells
}

// All the cells, from the least key to the greatest.
pub fn cells_by(key: fn(Cell) -> Int) -> PerCell<Cell> {
  claim are_distinct(result) and is_permutation(result, all_cells())
  claim every i in 0..cell_count, j in 0..i { key(result[j]) <= key(result[i]) }

  keys = List.filled_by(cell_count, cell => key(cell))
  cells_in_order().sorted_by(cell => keys[cell])
}

// Places are measured in cells, from the grid's top left corner.
pub fn center(cell: Cell) -> Vec2 { vec2(F32(column(cell)) + 0.5, F32(row(cell)) + 0.5) }

// The cell that a place is in, or the nearest one if the place is outside the grid.
pub fn cell_near(place: Vec2) -> Cell {
  cell_at(
    place.x.floor().to_int_clamped(0, width - 1),
    place.y.floor().to_int_clamped(0, height - 1),
  )
}

expect tenths_apart(cell_at(7, 1), cell_at(4, 5)) == 50 and tenths_apart(0, cell_at(1, 1)) == 14
expect center(cell_at(3, 2)) == vec2(3.5, 2.5)
expect cell_near(vec2(3.9, 2.9)) == cell_at(3, 2)
expect cell_near(vec2(-5, 500)) == cell_at(0, height - 1)
