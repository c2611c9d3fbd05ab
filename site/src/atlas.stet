// Tells a grain which way to go to get round the walls.
//
// A map to every destination would take too long to make. So the tray is split into districts, each
// with a map of the distances to a hub in its middle. A grain follows the map of its destination's
// district, and goes straight for the last few cells.
import shading { Vec2, vec2 }
import ./floor { Floor, down, left, right, unreachable, up }
import ./grid { Cell, PerCell, cell_at, cell_count, center }

// There's a hub in each square block of this many cells to a side.
const block_size = 12
const blocks_across = grid.width / block_size
pub const map_count = blocks_across * (grid.height / block_size)

// A grain goes straight once it's within this many cells of being as near the hub as its
// destination is.
const last_stretch: F32 = 8

type District = Int where 0 <= it < map_count

// The maps are redrawn one at a time, so that a new wall never holds up a frame. Until its turn
// comes, an old map may lead grains into the wall, where they wait.
pub type Atlas {
  maps: List<PerCell<F32>>,
  districts: PerCell<District>,
  next_to_redraw: District = 0,
}

// Its maps are blank, so at first all grains go straight.
pub fn Atlas.new() -> Atlas {
  Atlas {
    maps: List.filled(map_count, List.filled(cell_count, unreachable)),
    districts: List.filled(cell_count, 0),
  }
}

pub fn Atlas.redraw_next(edit self, floor: Floor) {
  district = @next_to_redraw
  @next_to_redraw = (district + 1) % map_count
  if district % blocks_across == 0 { @districts = districts_of(floor) }

  edit map = @maps[district]
  map.fill(unreachable)
  if hub_of(district, floor) is some(hub) { _ = floor.flood(hub, edit map) }
}

// The open cell that's nearest to the middle of a block.
fn hub_of(district: District, floor: Floor) -> Cell? {
  corner = cell_at(district % blocks_across * block_size, district / blocks_across * block_size)
  for offset in middle_first {
    if not floor.is_closed(corner + offset) { return corner + offset }
  }

  none
}

// The cells of the top left block.
const middle_first: List<Cell> = List
  .filled_by(block_size * block_size, k => cell_at(k % block_size, k / block_size))
  .sorted_by(
    cell => (grid.column(cell) - block_size / 2).pow(2) + (grid.row(cell) - block_size / 2).pow(2)
  )

// Each cell belongs to the hub that's fewest steps away, which keeps it on the same side of a wall.
// In a pocket that has no hub, the district makes no difference, since no map reaches there.
fn districts_of(floor: Floor) -> PerCell<District> {
  hubs = List.filled_by(map_count, district => hub_of(district, floor)).filter_map(hub => hub)
  floor.grow_from(hubs).seeds.map(hub => {
    District(grid.row(hub) / block_size * blocks_across + grid.column(hub) / block_size)
  })
}

// Points the way that a grain should set off, and is as long as its journey. If the map shows no
// way, the grain goes straight, and so presses against whatever has walled it off.
pub fn Atlas.way(self, floor: Floor, from: Cell, to: Cell) -> Vec2 {
  map = @maps[@districts[to]]
  here = map[from]
  if here == unreachable or here < map[to] + last_stretch { return center(to) - center(from) }

  downhill = vec2(
    slope(here, map[floor.next(from, left)], map[floor.next(from, right)]),
    slope(here, map[floor.next(from, up)], map[floor.next(from, down)]),
  )

  downhill.normalize_or_zero() * here
}

// How steeply the map falls along one axis. It's negative if it falls toward `before`.
fn slope(here: F32, before: F32, after: F32) -> F32 {
  if before < after { min(before - here, 0) } else { max(here - after, 0) }
}
