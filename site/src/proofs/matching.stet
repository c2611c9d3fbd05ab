// The counting arguments behind the matching's claims.
part of matching

// The only way to list all the cells in rising order is 0, 1, 2 and so on.
proof fn counts_up(cells: [Cell]) {
  require cells.size == cell_count, every i in 1..cell_count { cells[i - 1] < cells[i] }
  claim every i in 0..cell_count { cells[i] == i }
}

// Once the cells are sorted from dark to light, each one's position is a rank that it may have.
proof fn position_is_a_rank(picture: Picture, order: PerCell<Cell>, position: Cell) {
  require is_permutation(order, grid.all_cells())
  require every i in 0..cell_count, j in 0..i {
    brightness(picture[order[j]]) <= brightness(picture[order[i]])
  }

  claim may_rank(picture, order[position], position)

  sorted = order.map(cell => picture[cell])
  level = brightness(sorted[position])
  prove is_permutation(sorted, picture) by {
    permutation_map(order, grid.all_cells(), cell => picture[cell])
    prove grid.all_cells().map(cell => picture[cell]) == picture
  }

  (earlier, later) = (sorted[..position], sorted[position..])
  count_join(earlier, later, color => brightness(color) < level)
  prove later.count(color => brightness(color) < level) == 0
  prove sorted.count(color => brightness(color) < level) <= position
  (so_far, rest) = (sorted[..position + 1], sorted[position + 1..])
  count_join(so_far, rest, color => brightness(color) <= level)
  prove so_far.count(color => brightness(color) <= level) == position + 1
  prove position < sorted.count(color => brightness(color) <= level)
}

// A band has just enough ranks to fill its positions, so sorting by band keeps each in its own.
proof fn stays_in_band(ranks: [Cell], position: Cell) {
  require ranks.size == cell_count, are_distinct(ranks)
  require every i in 0..cell_count, j in 0..i { ranks[j] / band_size <= ranks[i] / band_size }
  claim ranks[position] / band_size == position / band_size

  start = ranks[position] / band_size * band_size
  pigeonhole_in_range(ranks[..position + 1], rank => rank, 0, start + band_size)
  pigeonhole_in_range(ranks[position..], rank => rank, start, cell_count)
}
