import ./helpers { chamber_count, divider }

test "an upright stroke builds a wall between two columns" {
  var walls = Walls()
  build(edit walls, vec2(40.2, 500), vec2(39.9, -3))
  expect walls == divider(40, [])
}

test "a level stroke builds a wall between two rows" {
  var walls = Walls()
  build(edit walls, vec2(10, 5), vec2(11, 5))
  expect not walls.allow_swap(cell_at(10, 4), cell_at(10, 5))
  expect pieces(walls) == [(Post { x: 10, y: 5 }, Post { x: 11, y: 5 })]
}

test "a stroke from the top to the bottom leaks nowhere, whatever its slant" {
  var walls = Walls()
  bend = vec2(each(2, 96, 190), each(1, 60))
  build(edit walls, vec2(each(5, 100), 0), bend)
  build(edit walls, bend, vec2(150, height))
  expect chamber_count(walls) >= 2
}

test "a stroke along the rim builds nothing" {
  var walls = Walls()
  build(edit walls, vec2(-9, 0), vec2(0, 900))
  build(edit walls, vec2(0, height), vec2(width, height))
  expect walls == Walls()
}

test "knocking down opens a gap as wide as the brush" {
  var walls = divider(40, [])
  knock_down(edit walls, vec2(10, 20), vec2(60, 20), 2)
  expect walls == divider(40, [18, 19, 20, 21])
}
