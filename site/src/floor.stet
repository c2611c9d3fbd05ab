// Which cells a grain can step between, in a form that's quick to search.
import ./grid { Cell, PerCell, are_distinct, are_neighbors, cell_count, width }
import ./walls { Walls }

part proofs/floor

// A cell's sides are numbered clockwise.
pub type Side = Int where 0 <= it < 4
pub const right: Side = 0
pub const down: Side = 1
pub const left: Side = 2
pub const up: Side = 3

pub fn opposite(side: Side) -> Side { (side + 2) % 4 }

// The distance to a cell that there's no way to.
pub const unreachable: F32 = 1e9

// A cell has a link for each of its sides. One that's blocked leads back to the cell itself.
pub type Floor { links: List<u16> } where links.size == 4 * cell_count
  claim every link in @links { link < cell_count }
  // Each link has another that leads back. This doesn't call `opposite`, so that it checks it.
  claim every cell: Cell, side: Side {
    other = @links[cell * 4 + side]
    other == cell or @links[other * 4 + (side + 2) % 4] == cell
  }

// Whether a grain can step from one cell to another.
pub spec fn Floor.joins(self, a: Cell, b: Cell) -> Bool {
  a != b
    and (@links[a * 4] == b
      or @links[a * 4 + 1] == b
      or @links[a * 4 + 2] == b
      or @links[a * 4 + 3] == b)
}

pub spec fn Floor.isolates(self, cell: Cell) -> Bool {
  every other: Cell { not @joins(cell, other) }
}

// Whether these walls are all that's in the way.
pub spec fn Floor.matches(self, walls: Walls) -> Bool {
  every a: Cell, b: Cell {
    @joins(a, b) == (are_neighbors(a, b) and not walls.separate(a, b))
  }
}

// Whether no link leads out of a set of cells.
pub spec fn Floor.encloses(self, is_inside: PerCell<Bool>) -> Bool {
  every a: Cell, b: Cell {
    if @joins(a, b) { is_inside[a] == is_inside[b] }
  }
}

pub fn Floor.new(walls: Walls) -> Floor {
  claim result.matches(walls)

  offsets = [1, width, -1, -width]
  links = List.filled_by(4 * cell_count, link => {
    cell = Cell(link / 4)
    other = Cell.of(cell + offsets[link % 4]) else cell
    u16(if walls.allow_swap(cell, other) { other } else { cell })
  })

  Floor { links }
}

// The neighbor on that side, or the same cell if the way is blocked.
pub fn Floor.next(self, cell: Cell, side: Side) -> Cell { Cell(@links[cell * 4 + side]) }

pub fn Floor.is_closed(self, cell: Cell) -> Bool {
  claim result == @isolates(cell)

  for side in 0..4 {
    if @next(cell, side) != cell { return false }
  }

  true
}

// Cuts a cell off from its neighbors.
pub fn Floor.close(edit self, cell: Cell) {
  claim @isolates(cell)
  claim every a: Cell, b: Cell {
    @joins(a, b) == ((old self).joins(a, b) and a != cell and b != cell)
  }

  for side in 0..4 {
    invariant every a: Cell, any_side: Side {
      was = (old @links)[a * 4 + any_side]
      is_cut = (a == cell and any_side < side) or (was == cell and opposite(any_side) < side)
      @links[a * 4 + any_side] == if is_cut { a } else { was }
    }

    neighbor = @next(cell, side)
    if neighbor == cell { continue }
    @links[neighbor * 4 + opposite(side)] = u16(neighbor)
    @links[cell * 4 + side] = u16(cell)
  }
}

// This floor, without the links that lead from one part to another.
pub fn Floor.divided(self, parts: PerCell<Cell>) -> Floor {
  links = List.filled_by(4 * cell_count, link => {
    cell = Cell(link / 4)
    if parts[@links[link]] == parts[cell] { @links[link] } else { u16(cell) }
  })

  Floor { links }
}

// The cells in the order that they're reached, and for each of them, the seed that's fewest steps
// away. A cell that no seed reaches has 0.
pub data Growth { outward: List<Cell>, seeds: PerCell<Cell> }

pub fn Floor.grow_from(self, starts: [Cell]) -> Growth {
  var outward: List<Cell> = starts
  var seeds = List.filled(cell_count, Cell(0))
  var is_reached = List.filled(cell_count, false)
  for start in starts { (seeds[start], is_reached[start]) = (start, true) }

  var done = 0
  while done < outward.size {
    cell = outward[done]
    for side in 0..4 {
      neighbor = @next(cell, side)
      if is_reached[neighbor] { continue }
      (seeds[neighbor], is_reached[neighbor]) = (seeds[cell], true)
      outward.push(neighbor)
    }

    done += 1
  }

  Growth { outward, seeds }
}

// A flood fills a whole room, so two cells that are joined have both been reached, or neither
// has.
pub spec fn Floor.is_between_floods(self, distances: PerCell<F32>) -> Bool {
  every a: Cell, b: Cell {
    if @joins(a, b) {
      (distances[a] == unreachable) == (distances[b] == unreachable)
    }
  }
}

// Fills in how far each cell is from `start`, going round walls, and returns the cells that it
// reached. They must all begin as `unreachable`. Each but the start then has a nearer neighbor.
pub fn Floor.flood(self, start: Cell, edit distances: PerCell<F32>) -> List<Cell> {
  spec before = old distances
  proved require before[start] == unreachable and @is_between_floods(before)
  claim @is_between_floods(distances) and result.has(start)
  claim every cell: Cell {
    result.has(cell) == (before[cell] == unreachable and distances[cell] != unreachable)
  }

  claim every cell: Cell {
    before[cell] == unreachable or identical(distances[cell], before[cell])
  }

  // It never leaves the start's room.
  claim every is_inside: PerCell<Bool> {
    if @encloses(is_inside) {
      every cell in result { is_inside[cell] == is_inside[start] }
    }
  }

  queued = unreachable / 2
  var reached: List<Cell> = [start]
  var done = 0
  while done < reached.size {
    invariant 0 <= done <= reached.size and reached[0] == start
    invariant @spreads(reached)
      and @has_gone_on_from(reached, done)
      and only_fills(reached, before, distances)
    invariant if done == 0 { reached.size == 1 } else { are_measured(reached, distances, done) }

    proof pigeonhole_in_range(reached, cell => cell, 0, cell_count)
    cell = reached[done]
    across = min(distances[@next(cell, left)], distances[@next(cell, right)])
    along = min(distances[@next(cell, up)], distances[@next(cell, down)])
    proof if done > 0 {
      has_measured_neighbor(self, reached, done, before, distances, across, along)
    }

    distances[cell] = if done == 0 { 0 } else { arrival(across, along) }
    proof leaves_room(done, min(across, along), distances[cell])
    for side in 0..4 {
      invariant @spreads(reached)
        and @has_gone_on_from(reached, done)
        and only_fills(reached, before, distances)
      invariant are_measured(reached, distances, done + 1)
      invariant every passed in 0..side { reached.has(@next(cell, passed)) }

      proof are_not_unreachable(reached, distances, done + 1)
      neighbor = @next(cell, side)
      if distances[neighbor] == unreachable {
        distances[neighbor] = queued
        reached.push(neighbor)
      }
    }

    done += 1
  }

  proof are_not_unreachable(reached, distances, done)
  prove every is_inside: PerCell<Bool> {
    if @encloses(is_inside) {
      every cell in reached { is_inside[cell] == is_inside[start] }
    }
  } by {
    stays_inside(self, reached, is_inside)
  }

  reached
}

// When a ripple gets to a cell, given when it got to the nearer neighbor in its row and in its
// column. Counting steps would make ripples diamonds, and grains would travel in stiff diagonals.
fn arrival(across: F32, along: F32) -> F32 {
  claim if 0 <= across <= unreachable and 0 <= along <= unreachable {
    0 <= result and F64(result) <= F64(min(across, along)) + 1000
  }

  gap = across - along
  if gap.abs() >= 1 {
    min(across, along) + 1
  } else {
    (across + along + (2 - gap * gap).sqrt()) / 2
  }
}
