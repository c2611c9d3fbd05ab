// What holds partway through a flood.
part of floor

// No cell is reached twice, and each but the first is joined to one that was reached before it.
spec fn Floor.spreads(self, reached: [Cell]) -> Bool {
  are_distinct(reached) and every i in 1..reached.size {
    any j in 0..i { @joins(reached[i], reached[j]) }
  }
}

spec fn Floor.has_gone_on_from(self, reached: [Cell], done: Int) -> Bool {
  every i in 0..min(done, reached.size), other: Cell {
    if @joins(reached[i], other) { reached.has(other) }
  }
}

spec fn only_fills(reached: [Cell], before: PerCell<F32>, distances: PerCell<F32>) -> Bool {
  (every cell in reached { before[cell] == unreachable }) and every cell: Cell {
    reached.has(cell) or identical(distances[cell], before[cell])
  }
}

// This bound is loose. It only has to show that no distance can be mistaken for `unreachable`.
spec fn farthest(done: Int) -> F64 {
  opaque

  claim if 0 <= done <= cell_count + 1 { 5e8 <= result <= 6e8 }

  5e8 + 2000 * F64(done.clamp(0, cell_count + 1))
}

proof fn leaves_room(done: Int, nearer: F32, next: F32) {
  require 0 <= done <= cell_count
  claim farthest(done) <= farthest(done + 1)
  claim if 0 <= nearer and F64(nearer) <= farthest(done) and F64(next) <= F64(nearer) + 1000 {
    F64(next) <= farthest(done + 1)
  }
}

proof fn are_not_unreachable(reached: [Cell], distances: PerCell<F32>, done: Int) {
  require 0 <= done <= cell_count + 1, are_measured(reached, distances, done)
  claim every cell in reached { 0 <= distances[cell] < unreachable }
}

spec fn are_measured(reached: [Cell], distances: PerCell<F32>, done: Int) -> Bool {
  every cell in reached {
    0 <= distances[cell] and F64(distances[cell]) <= farthest(done)
  }
}

proof fn has_measured_neighbor(
  floor: Floor,
  reached: [Cell],
  done: Int,
  before: PerCell<F32>,
  distances: PerCell<F32>,
  across: F32,
  along: F32,
) {
  require 0 < done < reached.size <= cell_count,
    floor.spreads(reached),
    floor.is_between_floods(before)
  require only_fills(reached, before, distances), are_measured(reached, distances, done)
  require identical(
    across,
    min(distances[floor.next(reached[done], left)], distances[floor.next(reached[done], right)]),
  )
  require identical(
    along,
    min(distances[floor.next(reached[done], up)], distances[floor.next(reached[done], down)]),
  )
  claim 0 <= across <= unreachable and 0 <= along <= unreachable
  claim F64(min(across, along)) <= farthest(done)

  cell = reached[done]
  are_not_unreachable(reached, distances, done)
  prove every side: Side { before[floor.next(cell, side)] == unreachable }
  prove every side: Side { 0 <= distances[floor.next(cell, side)] <= unreachable }
  prove any side: Side { reached.has(floor.next(cell, side)) }
}

proof fn stays_inside(floor: Floor, reached: [Cell], is_inside: PerCell<Bool>) {
  require floor.spreads(reached), floor.encloses(is_inside)
  claim every i in 0..reached.size { is_inside[reached[i]] == is_inside[reached[0]] }
}
