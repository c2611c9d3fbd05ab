// The tray of grains, which keeps the world's rules. Other modules can only move a grain by calling
// `step`, or rebuild a tray that there has been, so the claims here hold whatever they do.
import ./grid { Cell, PerCell, are_distinct, are_neighbors, cell_count }
import ./plan { Plan }
import ./walls { Walls }

// A color as CSS writes it, 0xrrggbb.
pub type Color = u32
pub type Picture = PerCell<Color>

// A grain is known by the cell that it had in the first picture.
pub type Grain = Cell

// `grains` says which grain is in each cell. `colors` and `destinations` are listed by grain.
pub type Tray {
  pub readonly grains: PerCell<Grain>,
  pub readonly colors: Picture,
  pub readonly destinations: PerCell<Cell>,
  pub walls: Walls,
}
  // No grain is in two cells.
  claim are_distinct(@grains)
  // The tray shows exactly as many grains of each color as the first picture had.
  claim is_permutation(@grains.map(grain => @colors[grain]), @colors)
  // No two grains share a destination.
  claim are_distinct(@destinations)

// Fills a tray with a picture. Each grain's destination is where it already is.
pub fn Tray.new(first: Picture) -> Tray {
  claim result.colors == first and result.picture() == first
  claim every cell: Cell {
    result.grains[cell] == cell and result.destinations[cell] == cell
  }

  cells = grid.cells_in_order()
  Tray { grains: cells, colors: first, destinations: cells, walls: Walls() }
}

// Rebuilds another tray of the same colors from its parts.
pub fn Tray.rearranged(
  self,
  take grains: PerCell<Grain>,
  take destinations: PerCell<Cell>,
  take walls: Walls,
  other: ProofOnly<Tray>,
) -> Tray {
  proved require (other.grains, other.colors) == (grains, @colors)
  proved require (other.destinations, other.walls) == (destinations, walls)
  claim result == other

  Tray { grains, colors: @colors, destinations, walls }
}

// The color that each cell shows now.
pub fn Tray.picture(self) -> Picture {
  claim every color: Color { result.count_of(color) == @colors.count_of(color) }

  @grains.map(grain => @colors[grain])
}

// The destination of the grain that's in this cell.
pub fn Tray.destination_from(self, cell: Cell) -> Cell { @destinations[@grains[cell]] }

pub fn Tray.delivered_count(self) -> Int {
  claim result == grid.all_cells().count(cell => @destination_from(cell) == cell)
  claim (result == cell_count) == every cell: Cell { @destination_from(cell) == cell }

  var count = 0
  for cell in 0..cell_count {
    invariant count == grid.all_cells()[..cell].count(done => @destination_from(done) == done)
    invariant (count == cell) == every done in 0..cell { @destination_from(done) == done }

    if @destination_from(cell) == cell { count += 1 }
  }

  count
}

// How far the grains are from their destinations on average, in straight lines and to the nearest
// cell.
pub fn Tray.mean_distance(self) -> Int {
  spec total = grid.all_cells().sum(cell => grid.tenths_apart(cell, @destination_from(cell)))
  claim (10 * result * cell_count - total).abs() <= 5 * cell_count

  var tenths = 0
  for cell in 0..cell_count {
    invariant tenths
      == grid.all_cells()[..cell].sum(done => grid.tenths_apart(done, @destination_from(done)))

    tenths += grid.tenths_apart(cell, @destination_from(cell))
  }

  (tenths + 5 * cell_count) / (10 * cell_count)
}

// Whether the walls cut a grain off from its destination, so that no steps could get it there.
pub spec fn Tray.is_walled_off(self, grain: Grain) -> Bool {
  opaque
  any cell: Cell {
    @grains[cell] == grain and @walls.cut_off(cell, @destinations[grain])
  }
}

pub spec fn Tray.walled_off_count(self) -> Int { @grains.count(grain => @is_walled_off(grain)) }

// A step can't free a grain, or wall one off.
pub proof fn stay_walled_off(before: Tray, after: Tray) {
  require before.walls == after.walls, before.destinations == after.destinations
  require is_one_step(before.grains, after.grains, before.walls),
    is_permutation(after.grains, before.grains)
  claim every grain: Grain { after.is_walled_off(grain) == before.is_walled_off(grain) }
  claim after.walled_off_count() == before.walled_off_count()

  prove every from: Cell, to: Cell, goal: Cell {
    if after.grains[to] == before.grains[from] {
      before.walls.cut_off(from, goal) == before.walls.cut_off(to, goal)
    }
  }
}

pub fn Tray.address(edit self, take destinations: PerCell<Cell>) {
  proved require are_distinct(destinations)
  claim identical(self, Tray { ..old self, destinations })

  @destinations = destinations
}

// The cell that this one swaps with, or else itself. A swap goes ahead if each of the two cells
// names the other, and they're neighbors with no wall between them.
spec fn partner(cell: Cell, plan: Plan, walls: Walls) -> Cell {
  claim result == cell or (plan.partners[cell] == result and plan.partners[result] == cell)

  other = plan.partners[cell]
  is_agreed = plan.partners[other] == cell
  if is_agreed and are_neighbors(cell, other) and not walls.separate(cell, other) {
    other
  } else {
    cell
  }
}

// If a grain has moved, it has gone to a neighbor, through no wall, and in exchange for the grain
// that was there. So it has taken part in just one swap.
pub spec fn is_one_step(before: PerCell<Grain>, after: PerCell<Grain>, walls: Walls) -> Bool {
  every from: Cell, to: Cell {
    if from != to and after[to] == before[from] {
      are_neighbors(from, to) and not walls.separate(from, to) and after[from] == before[to]
    }
  }
}

// Where the grains were before each of some steps, and after the last.
pub spec data Journey { stops: List<PerCell<Grain>> }

pub spec fn Journey.leads(
  self,
  before: PerCell<Grain>,
  after: PerCell<Grain>,
  walls: Walls,
) -> Bool {
  @stops.size > 0
    and @stops[0] == before
    and @stops[@stops.size - 1] == after
    and (every stop in @stops { are_distinct(stop) })
    and every k in 1..@stops.size { is_one_step(@stops[k - 1], @stops[k], walls) }
}

// However many steps there are, no grain gets into or out of a part of the tray that's walled off.
pub proof fn nothing_leaks(
  journey: Journey,
  before: PerCell<Grain>,
  after: PerCell<Grain>,
  walls: Walls,
  is_inside: PerCell<Bool>,
) {
  require journey.leads(before, after, walls), walls.enclose(is_inside)
  decreases journey.stops.size
  claim every from: Cell, to: Cell {
    if after[to] == before[from] { is_inside[from] == is_inside[to] }
  }

  if journey.stops.size > 1 {
    previous = journey.stops[journey.stops.size - 2]
    nothing_leaks(
      Journey { stops: journey.stops[..journey.stops.size - 1] },
      before,
      previous,
      walls,
      is_inside,
    )
    grid.covers_all(previous)
  }
}

// Makes the plan's legal swaps, all at once.
pub fn Tray.step(edit self, plan: Plan) {
  spec before = old @grains
  claim identical(self, Tray { ..old self, grains: @grains })
  claim every cell: Cell { @grains[cell] == before[partner(cell, plan, @walls)] }
  claim is_one_step(before, @grains, @walls) and is_permutation(@grains, before)

  for cell in 0..cell_count {
    invariant is_permutation(@grains, before)

    // A pair has swapped once the loop has passed the first of its two cells.
    invariant every any_cell: Cell {
      mate = partner(any_cell, plan, @walls)
      @grains[any_cell] == before[if min(any_cell, mate) < cell { mate } else { any_cell }]
    }

    other = plan.partners[cell]
    if cell < other and plan.partners[other] == cell and @walls.allow_swap(cell, other) {
      prove partner(cell, plan, @walls) == other and partner(other, plan, @walls) == cell
      @grains.swap(cell, other)
    }
  }
}
