// Finishes a picture, which traffic by itself never quite does.
//
// A front closes in on the heart of each room. Each cell on it sends for its own grain, and is
// closed once that has come, so that nothing disturbs it again. A cell only closes after all of its
// deeper neighbors, so the open cells stay connected. The deepest of them has the first claim on
// each step, so its grain always gets nearer. That's why the work ends, whatever the walls.
import ./floor { Floor }
import ./grid { Cell, PerCell, cell_count }
import ./plan { Plan }
import ./rooms { Rooms }

// Only the deepest cell searches more cells than this for its grain, which bounds a step's work.
const short_search = 2000

pub type Front {
  // The cells that aren't closed yet, deepest first.
  open: List<Cell>,
  depths: PerCell<F32>,
  // The number of the latest search, and of the last one that reached each cell.
  search: Size = 0,
  last_searched: PerCell<Size> = List.filled(cell_count, 0),
}

pub fn Front.new(take rooms: Rooms) -> Front {
  claim every cell: Cell { result.open_cells().has(cell) }

  open = grid.cells_in_order().sorted_by(cell => -rooms.depths[cell])
  Front { open, depths: rooms.depths }
}

pub fn Front.open_cells(self) -> [Cell] { @open }

// The front reaches a deeper cell sooner.
pub fn Front.depth(self, cell: Cell) -> F32 { @depths[cell] }

// Closes the cells that are ready, and plans a swap for each grain that the front is waiting for.
// `goal_from` gives the goal of the grain that's in a cell.
pub fn Front.advance(edit self, goal_from: fn(Cell) -> Cell, edit floor: Floor, edit plan: Plan) {
  proved require plan.keeps_to(floor)
  claim plan.keeps_to(floor)

  // A cell is only closed once it has its own grain, and then it stays closed.
  claim every cell in old @open {
    @open.has(cell) or (floor.isolates(cell) and goal_from(cell) == cell)
  }

  claim every cell: Cell {
    if (old floor).isolates(cell) { floor.isolates(cell) }
  }

  var still_open = List<Cell>()
  for cell in replace(edit @open, []) {
    if @is_on_front(cell, floor) {
      if goal_from(cell) != cell {
        most_cells = if still_open.is_empty() { cell_count } else { short_search }
        @send_for(cell, goal_from, floor, most_cells, edit plan)
      } else if plan.is_free(cell) {
        floor.close(cell)
        continue
      }
    }

    still_open.push(cell)
  }

  @open = still_open
}

fn Front.is_on_front(self, cell: Cell, floor: Floor) -> Bool {
  for side in 0..4 {
    if @depths[floor.next(cell, side)] > @depths[cell] { return false }
  }

  true
}

// Searches outward from a cell for its grain, and plans that grain's first step back.
fn Front.send_for(
  edit self,
  cell: Cell,
  goal_from: fn(Cell) -> Cell,
  floor: Floor,
  most_cells: Size,
  edit plan: Plan,
) {
  proved require plan.keeps_to(floor)
  claim plan.keeps_to(floor)

  @search += 1
  @last_searched[cell] = @search
  var reached: List<Cell> = [cell]
  var done = 0
  while done < min(reached.size, most_cells) {
    nearer = reached[done]
    for side in 0..4 {
      farther = floor.next(nearer, side)
      if @last_searched[farther] == @search { continue }
      if goal_from(farther) == cell {
        if plan.is_free(nearer) and plan.is_free(farther) { plan.pair(nearer, farther) }
        return
      }

      @last_searched[farther] = @search
      reached.push(farther)
    }

    done += 1
  }
}
