import ./helpers { divider }

fn atlas_of(floor: Floor) -> Atlas {
  var atlas = Atlas()
  for _ in 0..map_count { atlas.redraw_next(floor) }
  atlas
}

test "a grain makes for the gap, though its destination is just across the wall" {
  floor = Floor(divider(100, [90]))
  way = atlas_of(floor).way(floor, cell_at(99, 10), cell_at(100, 10))
  expect way.x == 0 and 150 < way.y < 170
}

test "a grain goes straight when it's nearly there, or is walled off" {
  floor = Floor(divider(100, []))
  atlas = atlas_of(floor)
  expect atlas.way(floor, cell_at(20, 20), cell_at(23, 18)) == vec2(3, -2)
  expect atlas.way(floor, cell_at(20, 20), cell_at(150, 30)) == vec2(130, 10)
}
