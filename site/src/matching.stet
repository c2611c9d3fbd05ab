// Gives each grain of the first picture a destination of similar brightness in the second.
//
// Both pictures' cells are put in order from dark to light, and paired off. So the darkest grains
// go to the darkest places, however dark those are.
import ./grid { Cell, PerCell, are_distinct, cell_count, cells_by }
import ./tray { Color, Picture }

part proofs/matching

// Cells whose ranks are in the same band count as equally bright. A band has up to this many ranks,
// and spans up to this many levels of brightness in each picture.
const band_size = cell_count / 48
const band_levels = 16

// From 0 for black to 255 for white.
pub fn brightness(color: Color) -> Int {
  // It's within two levels of the luma that television uses (BT.601).
  spec luma = 299 * (color / 65_536 % 256) + 587 * (color / 256 % 256) + 114 * (color % 256)
  claim (1000 * result - luma).abs() < 2000

  (77 * red(color) + 150 * green(color) + 29 * blue(color)) / 256
}

fn red(color: Color) -> Int { (color >> 16) & 255 }
fn green(color: Color) -> Int { (color >> 8) & 255 }
fn blue(color: Color) -> Int { color & 255 }

// Put a picture's cells in order from dark to light, and count from 0. Cells that are equally
// bright may come in any order, so this says whether the cell could have that rank.
pub spec fn may_rank(picture: Picture, cell: Cell, rank: Int) -> Bool {
  level = brightness(picture[cell])
  picture.count(color => brightness(color) < level)
    <= rank
    < picture.count(color => brightness(color) <= level)
}

// Each grain's rank in the first picture is less than 480 from its destination's in the second.
pub spec fn are_in_rank(destinations: PerCell<Cell>, first: Picture, second: Picture) -> Bool {
  every grain, place in destinations {
    any own: Cell, theirs: Cell {
      may_rank(first, grain, own) and may_rank(second, place, theirs) and (own - theirs).abs() < 480
    }
  }
}

// If the darker of two grains has the lighter destination, then both the grains and their
// destinations are less than 16 levels apart. So no exchange would make the picture much truer.
pub spec fn keep_contrast(destinations: PerCell<Cell>, first: Picture, second: Picture) -> Bool {
  every a: Cell, b: Cell {
    grain_gap = brightness(first[b]) - brightness(first[a])
    place_gap = brightness(second[destinations[a]]) - brightness(second[destinations[b]])
    if grain_gap > 0 and place_gap > 0 { grain_gap < 16 and place_gap < 16 }
  }
}

pub proof fn is_in_rank_with_itself(picture: Picture, destinations: PerCell<Cell>) {
  require every cell: Cell { destinations[cell] == cell }
  claim are_in_rank(destinations, picture, picture)

  prove every cell: Cell {
    any rank: Cell { may_rank(picture, cell, rank) }
  }
}

// The destination of each grain.
pub fn destinations(first: Picture, second: Picture) -> PerCell<Cell> {
  claim are_distinct(result)
  claim are_in_rank(result, first, second)
  claim keep_contrast(result, first, second)

  (grains, places) = (dark_to_light(first), dark_to_light(second))
  grain_levels: PerCell<Int> = grains.map(grain => brightness(first[grain]))
  place_levels: PerCell<Int> = places.map(place => brightness(second[place]))
  bands = bands_of(grain_levels, place_levels)

  // Each rank in the first picture is paired with one of its own band in the second.
  place_ranks = ranks_by_hue(second, places, bands)
  partners = ranks_in(ranks_by_hue(first, grains, bands)).map(position => place_ranks[position])
  prove every rank: Cell { bands[partners[rank]] == bands[rank] }

  // A grain of a higher band is no darker, and nor is its place. So only those of one band cross.
  prove every a: Cell, b: Cell {
    if grain_levels[a] < grain_levels[b] and place_levels[partners[a]] > place_levels[partners[b]] {
      bands[a] == bands[b]
    }
  }

  ranks_in(grains).map(rank => places[partners[rank]])
}

fn dark_to_light(picture: Picture) -> PerCell<Cell> {
  claim are_distinct(result) and never_falls(result.map(cell => brightness(picture[cell])))
  claim every rank, cell in result { may_rank(picture, cell, rank) }

  order = cells_by(cell => brightness(picture[cell]))
  prove every rank in 0..cell_count { may_rank(picture, order[rank], rank) } by {
    position_is_a_rank(picture, order, rank)
  }

  order
}

// The band of each rank, given its brightness in each picture. A band ends early at a change of
// brightness, or a little ink would be mixed in with the paper that fills the rest of it.
fn bands_of(first_levels: PerCell<Int>, second_levels: PerCell<Int>) -> PerCell<Int> {
  proved require never_falls(first_levels) and never_falls(second_levels)
  claim never_falls(result)
  claim every a: Cell, b: Cell {
    if result[a] == result[b] {
      a - b < band_size
        and first_levels[a] - first_levels[b] < band_levels
        and second_levels[a] - second_levels[b] < band_levels
    }
  }

  List.filled_by(cell_count, rank => {
    rank / band_size
      + first_levels[rank].floor_div(band_levels)
      + second_levels[rank].floor_div(band_levels)
  })
}

// Within a band, cells go from cool to warm, so that a blue sky gets the bluest grains that it can.
// Those of one hue go from left to right, so that neighbors travel together.
fn ranks_by_hue(picture: Picture, cells: PerCell<Cell>, bands: PerCell<Int>) -> PerCell<Cell> {
  proved require never_falls(bands)
  claim are_distinct(result)
  claim every position, rank in result { bands[rank] == bands[position] }

  ranks = cells_by(rank => {
    cell = cells[rank]
    bands[rank] * 1000 + red(picture[cell]) - blue(picture[cell]) + grid.column(cell)
  })

  prove every position in 0..cell_count { bands[ranks[position]] == bands[position] } by {
    stays_in_band(ranks, bands, position)
  }

  ranks
}

// Where each cell comes in an order.
fn ranks_in(order: PerCell<Cell>) -> PerCell<Cell> {
  proved require are_distinct(order)
  claim every cell: Cell { order[result[cell]] == cell }

  ranks = cells_by(rank => order[rank])
  proof counts_up(ranks.map(rank => order[rank]))
  ranks
}
