import ./grid { cell_at }
import ./helpers { divider }

fn distances_from(start: Cell, floor: Floor) -> PerCell<F32> {
  var distances: PerCell<F32> = List.filled(cell_count, unreachable)
  _ = floor.flood(start, edit distances)
  distances
}

test "in the open, distances are within two cells of a straight line's" {
  start = cell_at(40, 30)
  for cell, distance in distances_from(start, Floor(Walls())) {
    expect (distance - (grid.center(cell) - grid.center(start)).length()).abs() < 2
  }
}

test "the way to the other side of a wall is through its gap" {
  distances = distances_from(cell_at(95, 10), Floor(divider(96, [50])))
  expect distances[cell_at(96, 10)] == 81
}

test "a flood stops at a wall that has no gap" {
  distances = distances_from(0, Floor(divider(96, [])))
  expect distances.count(distance => distance == unreachable) == cell_count / 2
}

test "closing the cell in a gap blocks it both ways" {
  var floor = Floor(divider(96, [50]))
  floor.close(cell_at(96, 50))
  expect floor.is_closed(cell_at(96, 50)) and not floor.is_closed(cell_at(95, 50))
  expect distances_from(0, floor)[cell_at(97, 50)] == unreachable
}
