// Proposes a step's swaps. The cells take turns in a shuffled order, and each one's grain picks the
// free neighbor that it would do best to swap with.
import random
import shading { Vec2, vec2 }
import ./floor { Floor, Side, opposite }
import ./grid { Cell, PerCell, cell_count }
import ./plan { Plan }

// Luck adds up to this much to a swap's score, or takes it off, which shakes jams loose.
const luck: F32 = 0.3
const right_of_way: F32 = 0.8

// For each cell, the way that its grain wants to go. The two axes have a list each, since in a
// browser that's much quicker than a list of vectors.
pub type Traffic { wish_x: PerCell<F32>, wish_y: PerCell<F32>, turns: PerCell<Cell>, dice: u32 = 1 }

pub fn Traffic.new() -> Traffic {
  var turns = grid.cells_in_order()
  var rng = random.new(1)
  rng.shuffle(edit turns)
  still = List.filled(cell_count, F32(0))
  Traffic { wish_x: still, wish_y: still, turns }
}

pub fn Traffic.set_wish(edit self, cell: Cell, way: Vec2) {
  (@wish_x[cell], @wish_y[cell]) = (way.x, way.y)
}

pub fn Traffic.clear_wishes(edit self) {
  for cell in 0..cell_count { @set_wish(cell, Vec2.zero()) }
}

// What one step would do for a grain. `progress` is 1 if it's straight toward where the grain wants
// to be, and -1 if it's straight away.
data Move { cell: Cell, distance: F32, progress: F32 }

const step_x: [F32; 4] = [1, 0, -1, 0]
const step_y: [F32; 4] = [0, 1, 0, -1]

fn Traffic.move(self, cell: Cell, side: Side) -> Move {
  wish = vec2(@wish_x[cell], @wish_y[cell])
  distance = wish.length()
  Move { cell, distance, progress: distance - (wish - vec2(step_x[side], step_y[side])).length() }
}

// A grain with far to go counts for more, so it can push past one that's nearly there. That keeps
// the streams moving, but it leaves the grains a few cells short, in eddies that never unwind.
pub fn Traffic.plan_by_distance(edit self, floor: Floor, edit plan: Plan) {
  @plan_by(floor, edit plan, (mine, theirs) => {
    mine.progress + theirs.progress * (theirs.distance + 0.5) / (mine.distance + 0.5)
  })
}

// A senior grain can push past a junior one, which sweeps the eddies toward the most junior.
pub fn Traffic.plan_by_seniority(
  edit self,
  floor: Floor,
  edit plan: Plan,
  seniority: fn(Cell) -> F32,
) {
  claim if (old plan).keeps_to(floor) { plan.keeps_to(floor) }

  @plan_by(floor, edit plan, (mine, theirs) => {
    is_senior = seniority(mine.cell) > seniority(theirs.cell)
    mine.progress + theirs.progress + (if is_senior { right_of_way } else { -right_of_way })
  })
}

fn Traffic.plan_by(edit self, floor: Floor, edit plan: Plan, score: fn(Move, Move) -> F32) {
  claim if (old plan).keeps_to(floor) { plan.keeps_to(floor) }

  first_turn = Int(@roll() % cell_count)
  for turn in first_turn..first_turn + cell_count {
    cell = @turns[turn % cell_count]
    if not plan.is_free(cell) or (@wish_x[cell] == 0 and @wish_y[cell] == 0) { continue }

    var best = cell, best_score: F32 = 0
    for side in 0..4 {
      invariant best == cell or (floor.joins(cell, best) and plan.is_free(best))

      neighbor = floor.next(cell, side)
      is_onward = @wish_x[cell] * step_x[side] + @wish_y[cell] * step_y[side] > 0.5
      if not is_onward or neighbor == cell or not plan.is_free(neighbor) { continue }
      total = score(@move(cell, side), @move(neighbor, opposite(side))) + @draw_luck()
      if total > best_score { (best, best_score) = (neighbor, total) }
    }

    plan.pair(cell, best)
  }
}

fn Traffic.draw_luck(edit self) -> F32 { (F32(@roll()) / 32_768 - 1) * luck }

// Sixteen random bits. The library's generator has 64-bit state, which is slow in a browser.
fn Traffic.roll(edit self) -> u32 {
  @dice = @dice *% 1_664_525 +% 1_013_904_223
  @dice >> 16
}
