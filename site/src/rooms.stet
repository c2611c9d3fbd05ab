// Walls can split the tray into rooms, and no grain can get from one to another.
import shading { vec2 }
import ./floor { Floor, unreachable }
import ./grid { Cell, PerCell, cell_count, center }
import ./matching { brightness }
import ./tray { Grain, Tray }
import ./walls { Walls }

// A room is known by its heart, which is its nearest cell to the middle of the tray. A cell's
// depth is its distance from that heart, going round walls.
pub data Rooms { hearts: PerCell<Cell>, depths: PerCell<F32> }

pub fn Rooms.of(floor: Floor) -> Rooms {
  claim every walls: Walls {
    if floor.matches(walls) { result.follow(walls) }
  }

  var hearts = List.filled(cell_count, Cell(0))
  var depths: PerCell<F32> = List.filled(cell_count, unreachable)
  middle = vec2(grid.width, grid.height) / 2
  outward = grid.cells_by(cell => (center(cell) - middle).length().to_int_clamped())
  for k, heart in outward {
    invariant floor.is_between_floods(depths)
      and every j in 0..k { depths[outward[j]] != unreachable }

    // Among the cells that have been flooded, a heart is shared across every link, and is inside
    // any enclosure that its cell is in.
    invariant every a: Cell, b: Cell {
      if floor.joins(a, b) and depths[a] != unreachable { hearts[a] == hearts[b] }
    }

    invariant every is_inside: PerCell<Bool>, cell: Cell {
      if floor.encloses(is_inside) and depths[cell] != unreachable {
        is_inside[cell] == is_inside[hearts[cell]]
      }
    }

    if depths[heart] != unreachable { continue }
    spec earlier = hearts
    room = floor.flood(heart, edit depths)
    for at, cell in room {
      invariant every any_cell: Cell {
        hearts[any_cell] == if room[..at].has(any_cell) { heart } else { earlier[any_cell] }
      }

      hearts[cell] = heart
    }
  }

  proof grid.covers_all(outward)

  prove every walls: Walls {
    if floor.matches(walls) { Rooms { hearts, depths }.follow(walls) }
  } by {
    follow_the_walls(Rooms { hearts, depths }, floor, walls)
  }

  Rooms { hearts, depths }
}

// Whether two cells are in different rooms just when the walls cut one off from the other.
pub spec fn Rooms.follow(self, walls: Walls) -> Bool {
  every a: Cell, b: Cell { (@hearts[a] != @hearts[b]) == walls.cut_off(a, b) }
}

proof fn follow_the_walls(rooms: Rooms, floor: Floor, walls: Walls) {
  require floor.matches(walls)
  require every a: Cell, b: Cell {
    if floor.joins(a, b) { rooms.hearts[a] == rooms.hearts[b] }
  }

  require every is_inside: PerCell<Bool>, cell: Cell {
    if floor.encloses(is_inside) { is_inside[cell] == is_inside[rooms.hearts[cell]] }
  }

  claim rooms.follow(walls)

  prove every is_inside: PerCell<Bool> { walls.enclose(is_inside) == floor.encloses(is_inside) }
  prove every a: Cell, b: Cell {
    if rooms.hearts[a] != rooms.hearts[b] { walls.cut_off(a, b) }
  } by {
    is_inside: PerCell<Bool> = rooms.hearts.map(heart => heart == rooms.hearts[a])
    prove walls.enclose(is_inside) and is_inside[a] != is_inside[b]
  }
}

// A walled-off grain is in one room, while its destination is in another.
pub data WalledOff { grain: Grain, is_in: Cell, belongs_in: Cell, brightness: Int }

pub fn Rooms.walled_off(self, tray: Tray) -> List<WalledOff> {
  proved require @follow(tray.walls)
  claim result.size == tray.walled_off_count()
  claim every one in result { tray.is_walled_off(one.grain) }

  var found = List<WalledOff>()
  for cell, grain in tray.grains {
    invariant found.size == tray.grains[..cell].count(passed => tray.is_walled_off(passed))

    prove tray.is_walled_off(grain) == tray.walls.cut_off(cell, tray.destinations[grain])
    (is_in, belongs_in) = (@hearts[cell], @hearts[tray.destinations[grain]])
    if is_in == belongs_in { continue }
    found.push(WalledOff { grain, is_in, belongs_in, brightness: brightness(tray.colors[grain]) })
  }

  found
}

// Where each grain should go for now. That's its destination, unless it's walled off. A room has
// just as many cells whose own grains are walled off elsewhere as it has walled-off grains, so each
// of those borrows one, of as like a brightness as it can.
pub fn Rooms.goals(self, tray: Tray) -> PerCell<Cell> {
  proved require @follow(tray.walls)
  claim every grain: Grain {
    tray.is_walled_off(grain) or result[grain] == tray.destinations[grain]
  }

  // A grain's number settles ties, so that the answer stays the same as the grains move about.
  walled_off = @walled_off(tray)
  borrowers = walled_off.sorted_by(one => (one.is_in, one.brightness, one.grain))
  lenders = walled_off.sorted_by(one => (one.belongs_in, one.brightness, one.grain))
  var goals = tray.destinations
  for k, borrower in borrowers { goals[borrower.grain] = tray.destinations[lenders[k].grain] }
  goals
}
