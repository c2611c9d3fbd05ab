// The tour, as the world runs it.
import random { Rng }
import shading { vec2 }
import ./commands { Command }
import ./helpers {
  box, doubled_wall, finish, finished_world, new_world, play_until, run_for, shows_exactly,
  skip_to_end, world_after,
}
import ./masonry
import ./reports
import ./walls { Walls }
import ./world { World }

// The first picture has been shaken a little, so it doesn't take long to put right.
fn stirred_world() -> World {
  var world = world_after([:send_to(0), :shake])
  run_for(edit world, 3)
  world
}

fn any_box(edit rng: Rng) -> List<Command> {
  (x, y) = (F32(rng.below(150)), F32(rng.below(80)))
  box((x, y), (x + F32(2 + rng.below(40)), y + F32(2 + rng.below(40))))
}

// ## Going on

test "the tour clears its walls, waits, and sends the same grains on through new ones" {
  var world = finished_world()
  run_for(edit world, 5)
  expect world.second == 0 and world.walls == Walls()
  run_for(edit world, 2)
  expect (world.first, world.second, world.filling) == (0, 1, 0)
  expect world.walls == Layout.rings.walls()
}

test "the reports that are drawn are up to date in the frame when the tour moves on" {
  var world = finished_world()
  while world.second == 0 { _ = world.advance(0.1) }
  expect world.reports.count(reports.is_delivered) == world.delivery.tray.delivered_count()
}

test "the tour can be stopped" {
  var world = finished_world()
  world.obey(:set_touring(false))
  run_for(edit world, 10)
  expect world.second == 0
}

test "once the tour has gone through all six pictures, every grain is in the cell that it began in" {
  set_time_limit(480s)
  var world = new_world()
  for second in [1, 2, 3, 4, 5, 0] {
    _ = play_until(edit world, now => now.second == second)
    skip_to_end(edit world)
  }

  expect shows_exactly(world, 0)
}

// ## Its walls

test "the tour leaves the viewer's walls alone" {
  var world = finished_world()
  world.obey(:stroke(:wall, vec2(10, 10), vec2(50, 30)))
  drawn = world.walls
  run_for(edit world, 7)
  expect world.second == 1 and world.walls == drawn
}

test "the status names the layout that stands, as the tour changes it" {
  expect new_world().status().layout == :gates
  var world = finished_world()
  expect world.status().layout == :open
  run_for(edit world, 7)
  expect world.status().layout == :rings
}

// ## Its waits

test "the tour goes on twenty seconds after a wall that was drawn twice has held it up" {
  set_time_limit(240s)
  var world = world_after(doubled_wall())
  drawn = world.walls
  expect finish(edit world, 60) == 106
  run_for(edit world, 19)
  expect world.exhibits[world.second].title == "Owl"
  run_for(edit world, 2)
  expect world.exhibits[world.second].title == "Butterfly"
  expect world.walls == drawn and masonry.pieces(world.walls).size == 268
}

test "with the tour off, a delivery that's held up stays as it is" {
  set_time_limit(240s)
  var world = world_after(doubled_wall() + [Command.set_touring(false)])
  expect finish(edit world, 60) == 106
  run_for(edit world, 120)
  expect world.status().summary == :walled_off(106) and world.exhibits[world.second].title == "Owl"
}

test "however a delivery ends, the tour goes on when it has been left alone for its wait" {
  set_time_limit(240s)
  box_count = each(0..4)
  var world = stirred_world(), rng = random.new(box_count)
  for _ in 0..box_count {
    for command in any_box(edit rng) { world.obey(command) }
  }

  drawn = world.walls
  wait: F32 = if box_count == 0 { 6 } else { 20 }
  var waited: F32 = 0
  var interruptions: List<Command> = [:stop_following, :stroke(:gap, vec2(-9, -9), vec2(-9, -9))]
  for _ in 0..2000 {
    // A frame takes no time while the world is paused.
    seconds = if rng.chance(0.2) { 0 } else { F32(rng.float() * 0.4) }
    _ = world.advance(seconds)
    expect world.walls == drawn
    if world.second != 0 { break }
    if world.delivery.is_finished() or world.status().summary == :delivered { waited += seconds }
    expect waited < wait
    if waited > wait / 2 and interruptions.pop() is some(command) {
      world.obey(command)
      waited = 0
    }
  }

  expect (world.first, world.second, world.filling) == (0, 1, 0)
  expect interruptions.is_empty() and waited > wait - 0.4
}
