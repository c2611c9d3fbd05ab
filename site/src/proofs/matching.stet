// The counting arguments behind the matching's claims.
part of matching

spec fn never_falls(numbers: [Int]) -> Bool {
  every i in 0..numbers.size, j in 0..i { numbers[j] <= numbers[i] }
}

// The only way to list all the cells in rising order is 0, 1, 2 and so on.
proof fn counts_up(cells: [Cell]) {
  require cells.size == cell_count, every i in 1..cell_count { cells[i - 1] < cells[i] }
  claim every i in 0..cell_count { cells[i] == i }
}

// Once the cells are sorted from dark to light, each one's position is a rank that it may have.
proof fn position_is_a_rank(picture: Picture, order: PerCell<Cell>, position: Cell) {
  require is_permutation(order, grid.all_cells())
  require every i in 0..cell_count, j in 0..i {
    brightness(picture[order[j]]) <= brightness(picture[order[i]])
  }

  claim may_rank(picture, order[position], position)

  sorted = order.map(cell => picture[cell])
  level = brightness(sorted[position])
  prove is_permutation(sorted, picture) by {
    permutation_map(order, grid.all_cells(), cell => picture[cell])
    prove grid.all_cells().map(cell => picture[cell]) == picture
  }

  (earlier, later) = (sorted[..position], sorted[position..])
  count_join(earlier, later, color => brightness(color) < level)
  prove later.count(color => brightness(color) < level) == 0
  prove sorted.count(color => brightness(color) < level) <= position
  (so_far, rest) = (sorted[..position + 1], sorted[position + 1..])
  count_join(so_far, rest, color => brightness(color) <= level)
  prove so_far.count(color => brightness(color) <= level) == position + 1
  prove position < sorted.count(color => brightness(color) <= level)
}

// A band has just enough ranks to fill its positions, so sorting by band keeps each in its own.
proof fn stays_in_band(ranks: PerCell<Cell>, bands: PerCell<Int>, position: Cell) {
  require are_distinct(ranks), never_falls(bands)
  require every i in 0..cell_count, j in 0..i { bands[ranks[j]] <= bands[ranks[i]] }
  claim bands[ranks[position]] == bands[position]

  if bands[ranks[position]] < bands[position] {
    pigeonhole_in_range(ranks[..position + 1], rank => rank, 0, position)
  }

  if bands[ranks[position]] > bands[position] {
    pigeonhole_in_range(ranks[position..], rank => rank, position + 1, cell_count)
  }
}
