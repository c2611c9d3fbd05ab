// Skipping to the end.
import math { tau }
import random { Rng }
import shading { Vec2, direction, vec2 }
import ./commands { Command }
import ./grid { cell_count }
import ./helpers {
  any_action, doubled_wall, is_complete, line, new_world, play_until, rooms_of, skip_to_end,
  world_after,
}
import ./history { Span }
import ./layouts { Layout }
import ./pictures/gallery { Exhibit }
import ./reports
import ./world { World }

fn is_about(seconds: F32, wanted: F32) -> Bool { (seconds - wanted).abs() < 0.05 }

// The usual pace is twelve steps in the first second.
fn sets_off_as_usual(edit world: World) -> Bool {
  start = world.status().span.present
  for _ in 0..50 { _ = world.advance(0.02) }
  12 <= world.status().span.present - start <= 13
}

fn partly_skipped_world() -> World {
  var world = world_after([:set_touring(false), :travel(:skip)])
  for _ in 0..50 { _ = world.skip_on() }
  world
}

// That's ten seconds, at 2 ms each.
const most_steps = 5000

// A gray photo, whose level at each (x, y) is from 0 to 255.
fn photo(level: fn(Int, Int) -> Int) -> Exhibit {
  picture =
    List.filled_by(cell_count, cell => u32(level(grid.column(cell), grid.row(cell))) * 0x010101)
  Exhibit { title: "Photo", picture }
}

// It's dark at the top and light at the bottom, or the other way up.
fn upright_fade(is_flipped: Bool) -> Exhibit {
  photo((_, y) => if is_flipped { 238 - 2 * y } else { 2 * y })
}

// A fade, stripes, rings or a sweep round a point, at any angle and about any place.
fn any_photo(edit rng: Rng) -> Exhibit {
  (kind, heading) = (rng.below(6), direction(F32(rng.float()) * tau))
  middle = vec2(F32(rng.below(grid.width)), F32(rng.below(grid.height)))
  photo((x, y) => {
    offset: Vec2 = vec2(F32(x), F32(y)) - middle
    level = match kind {
      0 => offset.length()
      1 => 128 + 127 * offset.normalize_or_zero().dot(heading)
      2 => 128 + 127 * (offset.dot(heading) / 20).sin()
      else => 128 + offset.dot(heading) / 2
    }

    level.to_int_clamped(0, 255)
  })
}

fn world_of(layout: Layout, first: Exhibit, second: Exhibit) -> World {
  world_after([:add(first), :add(second), :lay_out(layout), :refill_from(6), :send_to(7)])
}

// ## Where a skip ends

test "a skip ends as a world that's left alone does, and the tour waits and goes on" {
  set_time_limit(240s)
  var world = new_world(), untouched = new_world()
  _ = play_until(edit untouched, is_complete)
  skip_to_end(edit world)
  expect is_complete(world) and world.status().second == 1
  expect world.delivery.tray.picture() == untouched.delivery.tray.picture()
  expect is_about(play_until(edit world, now => now.second == 2), 6)
  expect world.status().layout == :rings and sets_off_as_usual(edit world)
}

test "a skip keeps the chosen walls, and a second one moves no grain" {
  set_time_limit(240s)
  var world = world_after([:set_touring(false), :lay_out(:maze)])
  skip_to_end(edit world)
  expect is_complete(world) and world.status().layout == :maze
  (status, before) = (world.status(), copy world.reports)
  world.obey(:travel(:skip))
  expect world.skip_on() == 0 and world.status() == status and world.reports == before
}

test "a skip from the past ends the present's delivery, and drops no step" {
  set_time_limit(240s)
  var world = new_world()
  _ = play_until(edit world, now => now.second == 2 and now.status().summary is some(:streaming(_)))
  (present, left) = (world.status().span.present, copy world.reports)
  world.obey(:travel(:to(100)))
  expect world.status().second == 1
  skip_to_end(edit world)
  expect is_complete(world) and (world.status().first, world.status().second) == (0, 2)
  world.obey(:travel(:to(present)))
  expect world.reports == left
}

test "a skip straight after a shake or a smear ends on the healed picture" {
  set_time_limit(240s)
  var world = world_after([:set_touring(false), :lay_out(:gates)])
  skip_to_end(edit world)
  whole = copy world.reports
  for command in [Command.shake, :stroke(:smear, vec2(60, 40), vec2(120, 40))] {
    start = world.status().span.present
    world.obey(command)
    skip_to_end(edit world)
    expect world.reports == whole and world.status().span.present > start + 200

    // Nothing of it is left to come.
    _ = world.advance(2)
    expect world.reports == whole
  }
}

test "with grains walled off, a skip ends on their count, and the tour makes its longer wait" {
  set_time_limit(240s)
  var world = world_after(doubled_wall()), untouched = world_after(doubled_wall())
  _ = play_until(edit untouched, now => now.delivery.is_finished())
  skip_to_end(edit world)
  expect world.status().summary == :walled_off(106) and world.reports == untouched.reports
  expect world.reports.count(reports.is_delivered) == cell_count - 106
  expect is_about(play_until(edit world, now => now.second == 2), 20)
}

test "a followed grain is followed all the way to its destination" {
  set_time_limit(240s)
  var world = new_world()
  world.obey(:stroke(:follow, vec2(60, 80), vec2(60, 80)))
  skip_to_end(edit world)
  tracker = world.tracker else panic("no grain is followed")
  expect tracker.grain == grid.cell_at(60, 80) and tracker.trail[0] == tracker.grain
  expect tracker.cell() == world.delivery.destination_of(tracker.grain)
}

test "the steps that were skipped can be watched, at the usual pace" {
  set_time_limit(240s)
  var world = world_after([:set_touring(false)])
  skip_to_end(edit world)
  world.obey(:travel(:to(0)))
  expect world.delivery.shown().picture() == world.exhibits[0].picture

  // A delivery through the maze lasts long enough to make as many steps, after lying still for two
  // seconds.
  var watched = world_after([:lay_out(:maze)])
  steps = world.status().span.present
  usual = play_until(edit watched, now => now.status().span.present >= steps) - 2
  expect (play_until(edit world, is_complete) - usual).abs() < 0.1
}

test "whatever the viewer has done, a skip delivers all that it can, and no grain leaves its room" {
  set_time_limit(480s)
  var world = new_world(), rng = random.new(each(0..4))
  for _ in 0..8 {
    if rng.chance(0.5) { world.obey(:travel(:skip)) }
    for _ in 0..rng.below(10) { _ = (world.skip_on(), world.advance(0.1)) }
    for command in any_action(edit rng) { world.obey(command) }
  }

  (before, walls, second) = (copy world.reports, copy world.walls, world.second)
  world.obey(:travel(:to(rng.below(400))))
  skip_to_end(edit world)
  expect world.walls == walls and world.status().second == second
  rooms = rooms_of(walls)
  for grain, report in world.reports {
    (cell, destination) = (reports.cell_in(report), world.delivery.destination_of(grain))
    expect rooms[cell] == rooms[reports.cell_in(before[grain])]
    expect cell == destination or rooms[cell] != rooms[destination]
  }
}

// ## A delivery that has already ended

test "a skip stops a rewind, and starts the tour's wait again if the delivery had ended" {
  set_time_limit(120s)
  var world = world_after([:send_to(0), :stroke(:smear, vec2(90, 60), vec2(94, 60))])
  _ = play_until(edit world, now => now.delivery.is_finished())
  world.obey(:stop_following)
  _ = world.advance(5.9)
  span = world.status().span
  world.obey(:travel(:rewind))
  _ = world.advance(each(F32(0), 0.5))
  skip_to_end(edit world)
  expect world.status().span == span and not world.status().is_rewinding
  expect is_about(play_until(edit world, now => now.second == 1), 6)
}

test "a skip moves no grain once the picture is complete, though the tour has cleared its walls" {
  set_time_limit(120s)
  var world = new_world()
  for command in [Command.send_to(0), :stroke(:smear, vec2(90, 50), vec2(94, 50))] {
    world.obey(command)
  }

  skip_to_end(edit world)
  _ = world.advance(0)
  (status, whole) = (world.status(), copy world.reports)
  expect status.layout == :open and status.span.present > 0 and not world.delivery.is_finished()
  skip_to_end(edit world)
  expect world.status() == status and world.reports == whole
}

// ## Calling it off

test "the listed commands call a skip off, and no others" {
  set_time_limit(120s)
  callers_off: List<Command> = [
    :travel(:stay),
    :travel(:rewind),
    :travel(:back),
    :travel(:forward),
    :travel(:to(3)),
    line((9, 9), (30, 9)),
    :stroke(:gap, vec2(10, 60), vec2(10, 60)),
    :stroke(:smear, vec2(9, 9), vec2(30, 9)),
    :shake,
    :lay_out(:gates),
    :send_to(1),
    :refill_from(0),
  ]

  // These strokes change no wall.
  others: List<Command> = [
    line((5, 60), (20, 60)), :stroke(:gap, vec2(9, 9), vec2(9, 9)),
    :stroke(:follow, vec2(9, 9), vec2(9, 9)), :stop_following, :set_touring(false), :travel(:skip),
  ]

  for command in callers_off + others {
    var world = new_world()
    world.obey(:travel(:skip))
    _ = world.skip_on()
    world.obey(command)
    expect world.status().is_skipping == others.has(command)
    expect (world.skip_on() > 0) == others.has(command)
  }
}

test "a refill calls a skip off, and its grains lie still and then set off as usual" {
  var world = new_world()
  world.obey(:travel(:skip))
  expect world.skip_on() > 0
  world.obey(:refill_from(3))
  expect world.skip_on() == 0 and not world.status().is_skipping
  for _ in 0..100 { _ = world.advance(0.02) }
  expect world.delivery.tray.picture() == world.exhibits[3].picture
  expect world.status().span == Span {} and sets_off_as_usual(edit world)
}

test "a delivery can be watched to its end after a skip has been called off" {
  set_time_limit(240s)
  var world = partly_skipped_world()
  world.obey(:travel(:stay))
  expect 10 < play_until(edit world, is_complete) < 40
}

// ## How quick it is

// A test's clock can't time the work, so this counts it. A step takes under 2 ms in a browser.
// Unhurried, the fades take over 11,000 through the funnel, and the second pair 5,000 in the maze.
test "through each layout, a skip takes under 3,500 steps, even if every grain has to cross over" {
  set_time_limit(480s)
  layout = Layout.all[each(0..Layout.all.size)]
  for (first, second) in [(0, 1), (4, 2), (6, 7)] {
    var world = world_after([:add(upright_fade(false)), :add(upright_fade(true)), :lay_out(layout)])
    for command in [Command.refill_from(first), :send_to(second)] { world.obey(command) }
    skip_to_end(edit world)
    expect is_complete(world) and world.status().span.present < 3500
  }
}

test "a skip is quick between fades that are a quarter turn apart" {
  set_time_limit(240s)
  var world = if each(Layout.pinwheel, Layout.maze) == :pinwheel {
    world_of(:pinwheel, photo((x, _) => x * 255 / 191), photo((_, y) => 238 - 2 * y))
  } else {
    world_of(
      :maze,
      photo((x, y) => (x + y) * 255 / 310),
      photo((x, y) => (191 - x + y) * 255 / 310),
    )
  }

  skip_to_end(edit world)
  expect is_complete(world)
  expect world.status().span.present < most_steps
}

test "a skip isn't held up by two grains that are going round an eddy" {
  set_time_limit(240s)
  var world = world_of(
    :funnel,
    photo((_, y) => 255 - y * 255 / 119),
    photo((x, y) => (x + 2 * y) * 255 / 429),
  )
  skip_to_end(edit world)
  expect is_complete(world) and world.status().span.present < 3500
}

test "a skip is quick with any photos, through each layout, however long they've been watched" {
  set_time_limit(480s)
  layout = Layout.all[each(0..Layout.all.size)]
  var rng = random.new(Int(layout))
  for seconds in [0, 0, rng.below(40)] {
    var world = world_of(layout, any_photo(edit rng), any_photo(edit rng))
    world.obey(:set_touring(false))
    for _ in 0..seconds * 10 { _ = world.advance(0.1) }
    watched = world.status().span.present
    skip_to_end(edit world)
    expect is_complete(world)
    expect world.status().span.present - watched < most_steps
  }
}

test "a second skip is as quick, whatever has happened since the first was called off" {
  set_time_limit(240s)
  var world = partly_skipped_world()
  match each(0..5) {
    0 => world.obey(:travel(:stay))
    1 => for _ in 0..50 { world.obey(:travel(:forward)) }
    2 => world.obey(:lay_out(:gates))
    3 => world.obey(:send_to(2))
    else => for command in [Command.travel(:to(30)), :lay_out(:open)] { world.obey(command) }
  }

  skip_to_end(edit world)
  expect is_complete(world) and world.status().span.present < 3500
}
