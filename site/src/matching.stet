// Gives each grain of the first picture a destination of similar brightness in the second.
//
// Both pictures' cells are put in order from dark to light, and paired off. So the darkest grains
// go to the darkest places, however dark those are.
import ./grid { Cell, PerCell, are_distinct, cell_count, cells_by }
import ./tray { Color, Picture }

part proofs/matching

// Cells whose ranks are in the same band count as equally bright.
const band_size = cell_count / 48

// From 0 for black to 255 for white.
pub fn brightness(color: Color) -> Int {
  // It's within two levels of the luma that television uses (BT.601).
  spec luma = 299 * (color / 65_536 % 256) + 587 * (color / 256 % 256) + 114 * (color % 256)
  claim (1000 * result - luma).abs() < 2000

  (77 * red(color) + 150 * green(color) + 29 * blue(color)) / 256
}

fn red(color: Color) -> Int { (color >> 16) & 255 }
fn green(color: Color) -> Int { (color >> 8) & 255 }
fn blue(color: Color) -> Int { color & 255 }

// Put a picture's cells in order from dark to light, and count from 0. Cells that are equally
// bright may come in any order, so this says whether the cell could have that rank.
pub spec fn may_rank(picture: Picture, cell: Cell, rank: Int) -> Bool {
  level = brightness(picture[cell])
  picture.count(color => brightness(color) < level)
    <= rank
    < picture.count(color => brightness(color) <= level)
}

// Each grain's rank in the first picture is less than 480 from its destination's in the second.
pub spec fn are_in_rank(destinations: PerCell<Cell>, first: Picture, second: Picture) -> Bool {
  every grain, place in destinations {
    any own: Cell, theirs: Cell {
      may_rank(first, grain, own) and may_rank(second, place, theirs) and (own - theirs).abs() < 480
    }
  }
}

// If the darker of two grains has the lighter destination, then both the grains and their
// destinations are less than 16 levels apart. So no exchange would make the picture much truer.
pub spec fn keep_contrast(destinations: PerCell<Cell>, first: Picture, second: Picture) -> Bool {
  every a: Cell, b: Cell {
    grain_gap = brightness(first[b]) - brightness(first[a])
    place_gap = brightness(second[destinations[a]]) - brightness(second[destinations[b]])
    if grain_gap > 0 and place_gap > 0 { grain_gap < 16 and place_gap < 16 }
  }
}

pub proof fn is_in_rank_with_itself(picture: Picture, destinations: PerCell<Cell>) {
  require every cell: Cell { destinations[cell] == cell }
  claim are_in_rank(destinations, picture, picture)

  prove every cell: Cell {
    any rank: Cell { may_rank(picture, cell, rank) }
  }
}

// The destination of each grain.
pub fn destinations(first: Picture, second: Picture) -> PerCell<Cell> {
  claim are_distinct(result)
  claim are_in_rank(result, first, second)
  claim keep_contrast(result, first, second)

  places = in_order(second)
  ranks_in(in_order(first)).map(rank => places[rank])
}

// Within a band, cells go from cool to warm, so that a blue sky gets the bluest grains that it can.
// Those of one hue go from left to right, so that neighbors travel together.
fn in_order(picture: Picture) -> PerCell<Cell> {
  claim are_distinct(result)
  claim every position, cell in result {
    any rank: Cell {
      may_rank(picture, cell, rank) and rank / band_size == position / band_size
    }
  }

  dark_to_light = cells_by(cell => brightness(picture[cell]))
  ranks = ranks_in(dark_to_light)
  order = cells_by(cell => {
    warmth = red(picture[cell]) - blue(picture[cell])
    ranks[cell] / band_size * 1000 + warmth + grid.column(cell)
  })

  prove every rank in 0..cell_count { may_rank(picture, dark_to_light[rank], rank) } by {
    position_is_a_rank(picture, dark_to_light, rank)
  }

  prove every position in 0..cell_count {
    ranks[order[position]] / band_size == position / band_size
  } by {
    stays_in_band(order.map(cell => ranks[cell]), position)
  }

  order
}

// Where each cell comes in an order.
fn ranks_in(order: PerCell<Cell>) -> PerCell<Cell> {
  proved require are_distinct(order)
  claim every cell: Cell { order[result[cell]] == cell }

  ranks = cells_by(rank => order[rank])
  proof counts_up(ranks.map(rank => order[rank]))
  ranks
}
