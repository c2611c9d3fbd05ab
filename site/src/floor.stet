// Which cells a grain can step between, in a form that's quick to search.
import ./grid { Cell, PerCell, cell_count, width }
import ./walls { Walls }

// A cell's sides are numbered clockwise.
pub type Side = Int where 0 <= it < 4
pub const right: Side = 0
pub const down: Side = 1
pub const left: Side = 2
pub const up: Side = 3

// The distance to a cell that there's no way to.
pub const unreachable: F32 = 1e9

// A cell has a link for each of its sides. One that's blocked leads back to the cell itself.
pub type Floor { links: List<u16> } where links.size == 4 * cell_count

pub fn Floor.new(walls: Walls) -> Floor {
  offsets = [1, width, -1, -width]
  links = List.filled_by(4 * cell_count, link => {
    cell = Cell(link / 4)
    other = Cell.of(cell + offsets[link % 4]) else cell
    u16(if walls.allow_swap(cell, other) { other } else { cell })
  })

  Floor { links }
}

// The neighbor on that side, or the same cell if the way is blocked.
pub fn Floor.next(self, cell: Cell, side: Side) -> Cell { Cell(@links[cell * 4 + side]) }

pub fn Floor.is_closed(self, cell: Cell) -> Bool {
  for side in 0..4 {
    if @next(cell, side) != cell { return false }
  }

  true
}

// Cuts a cell off from its neighbors.
pub fn Floor.close(edit self, cell: Cell) {
  for side in 0..4 {
    neighbor = @next(cell, side)
    if neighbor == cell { continue }
    @links[neighbor * 4 + (side + 2) % 4] = u16(neighbor)
    @links[cell * 4 + side] = u16(cell)
  }
}

// Fills in how far each cell is from `start`, going round walls, and returns the cells that it
// reached. They must all begin as `unreachable`. Each but the start then has a nearer neighbor.
pub fn Floor.flood(self, start: Cell, edit distances: PerCell<F32>) -> List<Cell> {
  queued = unreachable / 2
  var reached: List<Cell> = [start]
  var done = 0
  while done < reached.size {
    cell = reached[done]
    across = min(distances[@next(cell, left)], distances[@next(cell, right)])
    along = min(distances[@next(cell, up)], distances[@next(cell, down)])
    distances[cell] = if done == 0 { 0 } else { arrival(across, along) }
    for side in 0..4 {
      neighbor = @next(cell, side)
      if distances[neighbor] == unreachable {
        distances[neighbor] = queued
        reached.push(neighbor)
      }
    }

    done += 1
  }

  reached
}

// When a ripple gets to a cell, given when it got to the nearer neighbor in its row and in its
// column. Counting steps would make ripples diamonds, and grains would travel in stiff diagonals.
fn arrival(across: F32, along: F32) -> F32 {
  gap = across - along
  if gap.abs() >= 1 {
    min(across, along) + 1
  } else {
    (across + along + (2 - gap * gap).sqrt()) / 2
  }
}
