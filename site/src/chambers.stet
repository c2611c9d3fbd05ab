// Walls can split the tray into chambers, and no grain can get from one to another.
import shading { vec2 }
import ./floor { Floor, unreachable }
import ./grid { Cell, PerCell, cell_count, center }
import ./matching { brightness }
import ./tray { Grain, Tray }

// A chamber is known by its heart, which is its nearest cell to the middle of the tray. A cell's
// depth is its distance from that heart, going round walls.
pub data Chambers { hearts: PerCell<Cell>, depths: PerCell<F32> }

pub fn Chambers.of(floor: Floor) -> Chambers {
  // Two cells that are joined are in one chamber, and no chamber is in two pieces.
  claim every a: Cell, b: Cell {
    if floor.joins(a, b) { result.hearts[a] == result.hearts[b] }
  }

  claim every is_inside: PerCell<Bool>, cell: Cell {
    if floor.encloses(is_inside) { is_inside[cell] == is_inside[result.hearts[cell]] }
  }

  var hearts = List.filled(cell_count, Cell(0))
  var depths: PerCell<F32> = List.filled(cell_count, unreachable)
  middle = vec2(grid.width, grid.height) / 2
  outward = grid.cells_by(cell => (center(cell) - middle).length().to_int_clamped())
  for k, heart in outward {
    invariant floor.is_between_floods(depths)
      and every j in 0..k { depths[outward[j]] != unreachable }
    invariant every a: Cell, b: Cell {
      if floor.joins(a, b) and depths[a] != unreachable { hearts[a] == hearts[b] }
    }

    invariant every is_inside: PerCell<Bool>, cell: Cell {
      if floor.encloses(is_inside) and depths[cell] != unreachable {
        is_inside[cell] == is_inside[hearts[cell]]
      }
    }

    if depths[heart] != unreachable { continue }
    spec earlier = hearts
    chamber = floor.flood(heart, edit depths)
    for at, cell in chamber {
      invariant every any_cell: Cell {
        hearts[any_cell] == if chamber[..at].has(any_cell) { heart } else { earlier[any_cell] }
      }

      hearts[cell] = heart
    }
  }

  proof grid.covers_all(outward)

  Chambers { hearts, depths }
}

// A grain that's in one chamber, while its destination is in another.
pub data Stranded { grain: Grain, is_in: Cell, belongs_in: Cell, brightness: Int }

pub fn Chambers.stranded(self, tray: Tray) -> List<Stranded> {
  var found = List<Stranded>()
  for cell, grain in tray.grains {
    (is_in, belongs_in) = (@hearts[cell], @hearts[tray.destinations[grain]])
    if is_in == belongs_in { continue }
    found.push(Stranded { grain, is_in, belongs_in, brightness: brightness(tray.colors[grain]) })
  }

  found
}

// Where each grain should go for now. That's its destination, unless it's stranded. A chamber has
// just as many cells whose own grains are shut out as it has stranded grains, so each of those
// borrows one, of as like a brightness as it can.
pub fn Chambers.goals(self, tray: Tray) -> PerCell<Cell> {
  // A grain's number settles ties, so that the answer stays the same as the grains move about.
  stranded = @stranded(tray)
  borrowers = stranded.sorted_by(one => (one.is_in, one.brightness, one.grain))
  lenders = stranded.sorted_by(one => (one.belongs_in, one.brightness, one.grain))
  var goals = tray.destinations
  for k, borrower in borrowers { goals[borrower.grain] = tray.destinations[lenders[k].grain] }
  goals
}
