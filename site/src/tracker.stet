// Keeps an eye on one grain, for a viewer who wants to see how it gets home.
import ./grid { Cell, cell_at }
import ./tray { Grain }
import ./walls { Walls }

// The trail is the cells that the grain has come by, and ends with the one that it's in.
pub type Tracker { pub readonly grain: Grain, pub readonly trail: List<Cell> } where trail.size > 0

pub fn Tracker.new(grain: Grain, cell: Cell) -> Tracker { Tracker { grain, trail: [cell] } }

pub fn Tracker.cell(self) -> Cell { @trail[@trail.size - 1] }

spec fn Tracker.keeps_to(self, walls: Walls) -> Bool {
  every k in 1..@trail.size { walls.allow_swap(@trail[k - 1], @trail[k]) }
}

// Call this after every step. A grain is jostled back and forth, so whenever it comes back to its
// trail, the loop is cut off.
pub fn Tracker.update(edit self, cell: Cell, walls: Walls) {
  claim @trail[0] == old @trail[0] and @cell() == cell
  claim if (old self).keeps_to(walls) { @keeps_to(walls) }

  rejoined = @trail.find_where(passed => passed == cell or walls.allow_swap(passed, cell))
    else panic("a step takes a grain no farther than a neighbor")
  @trail.truncate(rejoined + 1)
  if @cell() != cell { @trail.push(cell) }
}

test "a trail leaves out jostling and dead ends" {
  var tracker = Tracker(0, 0)
  for cell in [1, 0, 1, 2, 3, 4, 5, 6, 7, 6, 5] { tracker.update(cell, Walls()) }
  expect tracker.trail == [0, 1, 2, 3, 4, 5]
}

test "a trail is cut short across open ground, but not across a wall" {
  is_wall = each(false, true)
  var tracker = Tracker(0, 0), walls = Walls()
  walls.set_between(0, cell_at(0, 1), is_wall)
  for cell in [1, cell_at(1, 1), cell_at(0, 1)] { tracker.update(cell, walls) }
  expect tracker.trail.size == if is_wall { 4 } else { 2 }
}
