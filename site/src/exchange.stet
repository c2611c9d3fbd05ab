// Gets every grain into the right half of its part of the floor.
//
// Grains that are bound for the same half can stand in for each other, so none needs a route of its
// own. Each link owes a number of far-bound grains, and pays one whenever it can swap one forward
// for a near-bound grain. The debts lead from the far-bound grains that are in a near half to the
// cells that they should fill, so somewhere along them there's always a swap to make.
import ./floor { Floor, Side, down, left, opposite, right, up }
import ./grid { Cell, PerCell, cell_count, cells_where }
import ./plan { Plan }

// A link takes on no more debt than this, so a crowd is routed through the whole width of a gap.
const most_owed: i32 = 32

// The routes are found a bit at a time, while the first grains are already moving.
const searches_per_step = 3

// Debts also build up in eddies, which the last few grains would go round and round to pay off. So
// they're all drawn up afresh once this many times fewer grains are misplaced.
const fresh_start_ratio = 50

pub type Exchange {
  // No link of this leads from one part to another.
  parts: Floor,
  is_far: PerCell<Bool>,
  // For each cell, whether the grain that's in it belongs in the far half.
  is_far_bound: PerCell<Bool>,
  // How many far-bound grains are in a near half, and how many were when there were no debts.
  misplaced: Int,
  misplaced_at_first: Int,
  // What each link owes. The link that leads back has the same amount, negated.
  debts: List<i32> = List.filled(4 * cell_count, 0),
  // How many far-bound grains too many each cell would have, once the debts were paid.
  surplus: PerCell<i32>,
  // The top left cell of each four that a grain could go round.
  squares: List<Cell>,
}

// Each part has to have as many far-bound grains as its far half has cells.
pub fn Exchange.new(
  take parts: Floor,
  take is_far: PerCell<Bool>,
  take is_far_bound: PerCell<Bool>,
) -> Exchange {
  surplus = List.filled_by(cell_count, cell => one_if(is_far_bound[cell]) - one_if(is_far[cell]))
  squares = cells_where(cell => {
    diagonal = cell + grid.width + 1
    parts.next(parts.next(cell, right), down) == diagonal
      and parts.next(parts.next(cell, down), right) == diagonal
  })

  misplaced = surplus.count(extra => extra > 0)
  Exchange {
    parts,
    is_far,
    is_far_bound,
    misplaced,
    misplaced_at_first: misplaced,
    surplus,
    squares,
  }
}

fn one_if(is_so: Bool) -> i32 {
  if is_so { 1 } else { 0 }
}

pub fn Exchange.is_done(self) -> Bool { @misplaced == 0 }

// Plans a step, and counts on its being made.
pub fn Exchange.plan(edit self, floor: Floor, edit plan: Plan) {
  claim if (old plan).keeps_to(floor) { plan.keeps_to(floor) }

  if @misplaced * fresh_start_ratio < @misplaced_at_first {
    self = Exchange(@parts, @is_far, @is_far_bound)
  }

  for _ in 0..searches_per_step { @route_surplus() }
  @even_out()
  for cell in 0..cell_count {
    if not @is_far_bound[cell] or not plan.is_free(cell) { continue }
    var best: Side = 0, best_debt: i32 = 0
    for side in 0..4 {
      invariant best_debt == 0 or plan.is_free(floor.next(cell, best))

      (neighbor, debt) = (floor.next(cell, side), @debt(cell, side))
      if debt > best_debt and not @is_far_bound[neighbor] and plan.is_free(neighbor) {
        (best, best_debt) = (side, debt)
      }
    }

    if best_debt == 0 { continue }
    partner = floor.next(cell, best)
    plan.pair(cell, partner)
    @is_far_bound.swap(cell, partner)
    @add_debt(cell, best, -1)
    @misplaced += one_if(@is_far[cell]) - one_if(@is_far[partner])
  }
}

fn Exchange.debt(self, cell: Cell, side: Side) -> i32 { @debts[4 * cell + side] }

fn Exchange.add_debt(edit self, cell: Cell, side: Side, amount: i32) {
  @debts[4 * cell + side] += amount
  @debts[4 * @parts.next(cell, side) + opposite(side)] -= amount
}

// Passes each surplus toward the nearest cell that's short, for as far as the links have room.
fn Exchange.route_surplus(edit self) {
  var outward = cells_where(cell => @surplus[cell] < 0)
  if outward.is_empty() { return }
  var distances: PerCell<i32> = List.filled(cell_count, cell_count)
  for cell in outward { distances[cell] = 0 }

  var done = 0
  while done < outward.size {
    cell = outward[done]
    for side in 0..4 {
      farther = @parts.next(cell, side)
      if distances[farther] < cell_count or -@debt(cell, side) >= most_owed { continue }
      distances[farther] = distances[cell] + 1
      outward.push(farther)
    }

    done += 1
  }

  for cell in reverse outward {
    if @surplus[cell] <= 0 { continue }
    for side in 0..4 {
      nearer = @parts.next(cell, side)
      amount = min(@surplus[cell], most_owed - @debt(cell, side))
      if distances[nearer] >= distances[cell] or amount <= 0 { continue }
      @add_debt(cell, side, amount)
      @surplus[cell] -= amount
      @surplus[nearer] += amount
    }
  }
}

// Shifts debt round each square, from its busier way to the other, which changes no surplus. A
// quarter of the total would level one square, but nearly half levels a wide stream far sooner.
fn Exchange.even_out(edit self) {
  for k in 0..@squares.size {
    (corner, below) = (@squares[k], @squares[k] + grid.width)
    clockwise = [(corner, right), (corner + 1, down), (below + 1, left), (below, up)]
    var total: i32 = 0
    for (cell, side) in clockwise { total += @debt(cell, side) }
    shift = total * 15 / 32
    if shift == 0 { continue }
    for (cell, side) in clockwise { @add_debt(cell, side, -shift) }
  }
}
