// Gives each grain of the first picture a destination of similar brightness in the second.
//
// Both pictures' cells are put in order from dark to light, and paired off. So the darkest grains
// go to the darkest places, however dark those are.
import ./grid { Cell, PerCell, are_distinct, cell_count, cells_by }
import ./tray { Color, Picture }

// Cells whose ranks are in the same band count as equally bright.
const band_size = cell_count / 48

// From 0 for black to 255 for white.
pub fn brightness(color: Color) -> Int {
  (77 * red(color) + 150 * green(color) + 29 * blue(color)) / 256
}

fn red(color: Color) -> Int { (color >> 16) & 255 }
fn green(color: Color) -> Int { (color >> 8) & 255 }
fn blue(color: Color) -> Int { color & 255 }

// The destination of each grain.
pub fn destinations(first: Picture, second: Picture) -> PerCell<Cell> {
  claim are_distinct(result)

  places = in_order(second)
  ranks_in(in_order(first)).map(rank => places[rank])
}

// Within a band, cells go from cool to warm, so that a blue sky gets the bluest grains that it can.
// Those of one hue go from left to right, so that neighbors travel together.
fn in_order(picture: Picture) -> PerCell<Cell> {
  claim are_distinct(result)

  ranks = ranks_in(cells_by(cell => brightness(picture[cell])))
  cells_by(cell => {
    warmth = red(picture[cell]) - blue(picture[cell])
    ranks[cell] / band_size * 1000 + warmth + grid.column(cell)
  })
}

// Where each cell comes in an order.
fn ranks_in(order: PerCell<Cell>) -> PerCell<Cell> { cells_by(rank => order[rank]) }
