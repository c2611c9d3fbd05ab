// The swaps that are proposed for one step. A plan can be as clever or as wrong as it likes, since
// the tray checks each swap before making it.
import ./floor { Floor }
import ./grid { Cell, PerCell, cell_count }

// Each cell names the cell that it would swap with, or itself if it has no swap yet.
pub type Plan { pub readonly partners: PerCell<Cell> }

pub fn Plan.new() -> Plan {
  claim every cell: Cell { result.is_free(cell) }

  Plan { partners: grid.cells_in_order() }
}

pub fn Plan.is_free(self, cell: Cell) -> Bool { @partners[cell] == cell }

// Each swap is agreed by both of its cells, and the floor joins them. So it leaves closed cells
// alone.
pub spec fn Plan.keeps_to(self, floor: Floor) -> Bool {
  every cell, other in @partners {
    other == cell or (floor.joins(cell, other) and @partners[other] == cell)
  }
}

pub fn Plan.pair(edit self, a: Cell, b: Cell) {
  @partners[a] = b
  @partners[b] = a
}
