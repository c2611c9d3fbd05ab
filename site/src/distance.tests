// The distance that the headline gives while the grains are on their way.
import shading { vec2 }
import ./grid { cell_count, center }
import ./helpers { line, new_world, skip_to_end, world_after }
import ./reports
import ./world { World }

// Measures from the beads that are drawn.
fn straight_mean(world: World) -> F64 {
  var total = 0.0
  for grain, report in world.reports {
    total += F64((reports.place_in(report) - center(world.delivery.destination_of(grain))).length())
  }

  total / cell_count
}

// Returns the distance, if the headline gives one.
fn checked_distance(world: World) -> Int? {
  some(:streaming(distance)) = world.status().summary else return none
  expect (F64(distance) - straight_mean(world)).abs() <= 2
  distance
}

test "a wall that's drawn on a nearly finished picture leaves the count as it was" {
  set_time_limit(240s)
  var world = new_world()
  world.obey(:set_touring(false))
  while world.delivery.delivered_count() <= 21_000 { _ = world.advance(0.1) }
  count = world.delivery.delivered_count()
  expect world.status().summary == :arriving(count)
  world.obey(line((5, 5), (9, 5)))
  _ = world.advance(0)
  expect world.status().summary == :arriving(count)
}

test "a gap that's opened on a paused page gives the distance that the grains really have to go" {
  set_time_limit(240s)
  var world = world_after([:set_touring(false), line((-1, 60), (200, 60))])
  skip_to_end(edit world)
  expect world.status().summary is some(:walled_off(_))
  world.obey(:stroke(:gap, vec2(20, 60), vec2(20, 60)))
  _ = world.advance(0)
  expect checked_distance(world) == 49
}

test "after a shake, the distance rises as the picture scatters, and falls as it heals" {
  set_time_limit(240s)
  var world = world_after([:set_touring(false)]), distances = List<Int>()
  skip_to_end(edit world)
  world.obey(:shake)
  while not world.delivery.is_finished() {
    world.obey(:travel(:forward))
    if checked_distance(world) is some(distance) { distances.push(distance) }
  }

  expect distances.first() == 2 and distances.max() is some(20..=24)
  expect distances.last() is some(2..=4)
}
