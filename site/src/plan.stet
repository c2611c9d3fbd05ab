// The swaps that are proposed for one step. A plan can be as clever or as wrong as it likes, since
// the tray checks each swap before making it.
import ./grid { Cell, PerCell, cell_count }

// Each cell names the cell that it would swap with, or itself if it has no swap yet.
pub type Plan { pub readonly partners: PerCell<Cell> }

pub fn Plan.new() -> Plan {
  Plan { partners: List.filled_by(cell_count, cell => Cell(cell)) }
}

pub fn Plan.is_free(self, cell: Cell) -> Bool { @partners[cell] == cell }

pub fn Plan.pair(edit self, a: Cell, b: Cell) {
  @partners[a] = b
  @partners[b] = a
}
