import ./chambers { Chambers }
import ./floor { Floor }
import ./grid { Column, Row, cell_at }
import ./walls { Walls }

// A wall from the top of the tray to the bottom, on the left of a column. It's open at these rows.
pub fn divider(x: Column, gaps: [Row]) -> Walls {
  var walls = Walls()
  for y in 0..grid.height {
    walls.set_between(cell_at(x - 1, y), cell_at(x, y), not gaps.has(y))
  }

  walls
}

pub fn chamber_count(walls: Walls) -> Int { Set.of(Chambers.of(Floor(walls)).hearts).size }
