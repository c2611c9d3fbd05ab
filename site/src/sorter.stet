// Delivers the grains in a hurry, with none of the lanes and eddies that a viewer would watch.
//
// It halves the floor, gets each grain into the half that has its destination, and then does the
// same within each half, until the parts are single cells. Streams stall when neighbors all want to
// go the same way, but this takes about as long whatever the pictures are.
import ./exchange { Exchange }
import ./floor { Floor }
import ./grid { Cell, PerCell, cell_count, cells_where }
import ./plan { Plan }
import ./rooms { Rooms }
import ./tray { Tray }

// Each half is known by the cell that it was grown from, which is its seed. A sorter is only good
// for as long as nothing else moves a grain, or changes the floor or the destinations.
pub type Sorter { seeds: PerCell<Cell>, exchange: Exchange }

// It never finishes if a grain is walled off.
pub fn Sorter.new(floor: Floor, tray: Tray) -> Sorter {
  halving(Rooms.of(floor).hearts, floor, tray)
}

pub fn Sorter.plan(edit self, floor: Floor, tray: Tray, edit plan: Plan) {
  claim if (old plan).keeps_to(floor) { plan.keeps_to(floor) }

  if @exchange.is_done() { self = halving(@seeds, floor, tray) }
  @exchange.plan(floor, edit plan)
}

// Each cell goes with the nearer end of its part, and so does its whole way there. That keeps each
// half in one piece, whatever the walls.
fn halving(part_seeds: PerCell<Cell>, floor: Floor, tray: Tray) -> Sorter {
  parts = floor.divided(part_seeds)
  near_ends = farthest_from(cells_where(cell => part_seeds[cell] == cell), parts)
  far_ends = farthest_from(near_ends, parts)
  seeds = parts.grow_from(near_ends + far_ends).seeds

  var is_far_end = List.filled(cell_count, false)
  for end in far_ends { is_far_end[end] = true }
  is_far: PerCell<Bool> = seeds.map(seed => is_far_end[seed])
  is_far_bound = List.filled_by(cell_count, cell => is_far[tray.destination_from(cell)])
  Sorter { seeds, exchange: Exchange(parts, is_far, is_far_bound) }
}

// Given a cell of each part, finds the farthest one from it in that part.
fn farthest_from(starts: [Cell], parts: Floor) -> List<Cell> {
  growth = parts.grow_from(starts)
  var last = List.filled(cell_count, Cell(0))
  for cell in growth.outward { last[growth.seeds[cell]] = cell }
  starts.map(start => last[start])
}
