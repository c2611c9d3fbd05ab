// Going back in time.
import random { Rng }
import shading { vec2 }
import ./commands { Command, Tool, Travel }
import ./grid { cell_at, cell_count }
import ./helpers {
  any_action, any_place, is_complete, line, new_world, play_until, rooms_of, shows_exactly,
  world_after,
}
import ./history { Span }
import ./layouts { Layout }
import ./masonry
import ./reports
import ./tracker { Tracker }
import ./walls { Walls }
import ./world { World }

fn go_to(edit world: World, step: Int) { world.obey(:travel(:to(step))) }

// A paused page still has frames, which take no time.
fn step_on_to(edit world: World, step: Int) {
  while world.status().span.shown < step {
    _ = world.advance(0)
    world.obey(:travel(:forward))
  }
}

fn count(world: World) -> (Int, Int) { (world.status().span.shown, world.status().span.present) }

fn scenery(world: World) -> (Text, Text?) {
  (
    world.exhibits[world.status().second].title,
    world.status().layout.map(layout => Text(layout.title)),
  )
}

fn walled_at_300() -> World {
  var world = world_after([])
  step_on_to(edit world, 300)
  world.obey(line((96, 0), (96, 120)))
  step_on_to(edit world, 600)
  world
}

fn are_left(world: World) -> List<Bool> {
  world.reports.map(report => reports.place_in(report).x < 96)
}

fn followed(world: World) -> Tracker { world.tracker else panic("no grain is followed") }

// ## Stepping and looking back

test "steps are made by hand, taken back, and made again" {
  var world = new_world(), seen = List<List<u32>>()
  world.obey(:travel(:back))
  expect count(world) == (0, 0) and world.status().summary is none
  for _ in 0..3 {
    world.obey(:travel(:forward))
    seen.push(world.reports)
  }

  expect count(world) == (3, 3)
  for _ in 0..3 { world.obey(:travel(:back)) }
  expect count(world) == (0, 3) and shows_exactly(world, 0)
  expect world.status().summary == :looking_back(2)
  for reports_then in seen {
    world.obey(:travel(:forward))
    expect world.reports == reports_then
  }

  world.obey(:travel(:forward))
  expect count(world) == (4, 4)
}

test "Step forward passes over steps that move nothing, and makes none once all is delivered" {
  set_time_limit(120s)
  var world = world_after([:set_touring(false), :send_to(0), :travel(:forward)])
  expect count(world) == (0, 0) and world.delivery.is_finished()
  world.obey(:stroke(:smear, vec2(90, 60), vec2(94, 60)))
  while not world.delivery.is_finished() {
    (before, steps) = (copy world.reports, count(world).1)
    world.obey(:travel(:forward))
    made = count(world).1 - steps
    expect made == (if world.reports == before { 0 } else { 1 })
    expect made == 1 or world.delivery.is_finished()
  }

  expect count(world).1 > 0 and is_complete(world)
}

test "a moment has the walls that its next step kept to" {
  set_time_limit(240s)
  var world = walled_at_300()
  go_to(edit world, 299)
  expect world.walls == Walls() and world.status().layout == :open
  go_to(edit world, 300)
  expect masonry.pieces(world.walls).size == 120 and world.delivery.marks().walls == world.walls
  expect world.status().layout is none
  left = are_left(world)
  for step in 301..=600 {
    go_to(edit world, step)
    expect are_left(world) == left
  }
}

test "a followed grain's trail starts afresh at a jump or a step back, and grows again" {
  set_time_limit(240s)
  var world = new_world()
  step_on_to(edit world, 500)
  world.obey(:stroke(:follow, vec2(60, 80), vec2(60, 80)))
  grain = followed(world).grain
  target = world.delivery.destination_of(grain)
  expect followed(world).trail == [cell_at(60, 80)]
  go_to(edit world, 0)
  expect followed(world).trail == [grain] and world.delivery.destination_of(grain) == target

  _ = play_until(edit world, now => count(now).0 >= 490)
  trail = followed(world).trail
  expect trail[0] == grain and trail.size > 20
  for k in 1..trail.size { expect world.walls.allow_swap(trail[k - 1], trail[k]) }
  world.obey(:travel(:back))
  expect followed(world).trail == [Int(reports.cell_in(world.reports[grain]))]
}

test "the present and the 10,000 moments before it are kept" {
  set_time_limit(480s)
  var world = new_world()
  _ = play_until(edit world, now => count(now).1 > 1900)
  while count(world).1 < 2000 { _ = world.advance(0.005) }
  at_2000 = copy world.reports
  while count(world).1 < 11_980 { _ = world.advance(0.1) }
  while count(world).1 < 12_000 { _ = world.advance(0.005) }
  go_to(edit world, 0)
  world.obey(:travel(:back))
  expect world.status().span == Span { oldest: 2000, shown: 2000, present: 12_000 }
  expect world.reports == at_2000
  world.obey(:refill_from(3))
  expect world.status().span == Span {} and shows_exactly(world, 3)
}

test "the tour's wait stands still in the past, whatever is done there short of taking over" {
  set_time_limit(120s)
  var world = world_after([:send_to(0), :stroke(:smear, vec2(90, 60), vec2(94, 60))])
  _ = play_until(edit world, now => now.delivery.is_finished())
  world.obey(:stop_following)
  _ = world.advance(4)
  world.obey(:travel(:rewind))
  for _ in 0..60 { _ = world.advance(1) }
  for command in [Command.stop_following, line((9, 9), (9, 9)), :set_touring(true)] {
    world.obey(command)
  }

  go_to(edit world, count(world).1)
  expect (play_until(edit world, now => now.second == 1) - 2).abs() < 0.05
}

test "a world that's looked back on goes on just as one that isn't" {
  set_time_limit(240s)
  var visited = new_world(), untouched = new_world(), rng = random.new(each(0..2))
  for _ in 0..12 {
    for command in any_action(edit rng) {
      visited.obey(command)
      untouched.obey(command)
    }

    for _ in 0..25 { _ = (visited.advance(0.1), untouched.advance(0.1)) }
    present = count(visited).1
    for _ in 0..5 {
      go_to(edit visited, rng.below(present + 1))
      visited.obey(:travel(:rewind))
      _ = visited.advance(0.5)
      if visited.is_looking_back() {
        visited.obey(:stroke(:follow, vec2(0, 0), any_place(edit rng)))
      }
    }

    go_to(edit visited, present)
    expect sight_of(visited) == sight_of(untouched) and visited.status() == untouched.status()
  }
}

// ## Playing and rewinding

test "a whole delivery is rewound and played again, in the time that it first took" {
  set_time_limit(240s)
  var world = world_after([:set_touring(false)])
  first_took = play_until(edit world, is_complete) - 2
  total = count(world).1
  expect 1600 < total < 1800
  for _ in 0..600 { _ = world.advance(0.1) }
  world.obey(:travel(:forward))
  expect count(world) == (total, total)

  world.obey(:travel(:rewind))
  rewound_in = play_until(edit world, now => count(now).0 == 0)
  _ = world.advance(1)
  expect count(world) == (0, total) and shows_exactly(world, 0)
  world.obey(:travel(:stay))
  replayed_in = play_until(edit world, is_complete)
  expect count(world) == (total, total)
  expect (rewound_in - first_took).abs() < 0.1 and (replayed_in - first_took).abs() < 0.1
}

test "a replay changes the walls and pictures without a wait, and carries on live at the present" {
  set_time_limit(240s)
  var world = new_world()
  _ = play_until(edit world, is_complete)
  last_of_owl = count(world).1
  _ = play_until(edit world, now => count(now).1 >= last_of_owl + 5)
  go_to(edit world, last_of_owl - 1)
  expect scenery(world) == ("Owl", "Gates")
  expect play_until(edit world, now => count(now).0 >= last_of_owl) < 0.03
  expect scenery(world) == ("Butterfly", "Rings")
  expect play_until(edit world, now => count(now).1 > last_of_owl + 5) < 0.6
  expect not world.is_looking_back()
}

// ## Taking over

test "a shake takes over, and a stroke that changes nothing doesn't" {
  set_time_limit(240s)
  var world = walled_at_300()
  go_to(edit world, 299)
  before = copy world.reports
  for tool in [Tool.gap, :wall, :follow] { world.obey(:stroke(tool, vec2(20, 20), vec2(20, 20))) }

  expect count(world) == (299, 600)
  world.obey(:shake)
  expect count(world) == (299, 299) and world.walls == Walls() and world.reports == before
  _ = play_until(edit world, is_complete)
  expect world.status().second == 1
  _ = play_until(edit world, now => now.status().second == 2)
  expect world.walls == Walls()
}

test "a shake that was under way is forgotten by taking over" {
  set_time_limit(120s)
  var world = world_after([:set_touring(false), :send_to(0), :shake])
  step_on_to(edit world, 20)
  go_to(edit world, 1)
  world.obey(:lay_out(:open))

  // One step from home, the grains need few to get back. A shake goes on for 220.
  _ = play_until(edit world, is_complete)
  expect world.status().span.present < 50
}

test "the tour waits while an earlier picture is shown, and goes on from one taken over" {
  set_time_limit(240s)
  var world = new_world()
  _ = play_until(edit world, now => now.second == 2 and now.status().summary is some(:streaming(_)))
  (present, left) = (world.status().span.present, copy world.reports)
  go_to(edit world, 100)
  expect scenery(world) == ("Owl", "Gates")
  go_to(edit world, present)
  expect scenery(world) == ("Butterfly", "Rings") and world.reports == left

  go_to(edit world, 100)
  world.obey(:shake)
  _ = play_until(edit world, now => {
    expect is_complete(now) or scenery(now) == ("Owl", "Gates")
    is_complete(now)
  })

  _ = play_until(edit world, now => now.status().second != 1)
  expect scenery(world) == ("Butterfly", "Rings")
}

test "walls that were chosen in the dropped steps still stop the tour from changing them" {
  set_time_limit(120s)
  var world = new_world()
  step_on_to(edit world, 5)
  world.obey(:lay_out(:maze))
  step_on_to(edit world, 10)
  go_to(edit world, 2)
  world.obey(:send_to(0))
  expect count(world) == (2, 2) and scenery(world) == ("Sunset", "Gates")
  _ = play_until(edit world, now => now.status().second == 1)
  expect scenery(world) == ("Owl", "Gates")
}

test "taking over or refilling during a rewind plays forward, even before it has left the present" {
  command: Command =
    each(:shake, :lay_out(:maze), :send_to(3), :refill_from(2), line((1, 1), (9, 9)))
  var world = new_world()
  step_on_to(edit world, 10)
  world.obey(:travel(:rewind))
  _ = world.advance(each(F32(0), 0.3))
  world.obey(command)
  (shown, present) = count(world)
  _ = world.advance(2.5)
  expect shown == present and count(world).0 > shown and not world.status().is_rewinding
}

test "a refill in the past keeps the present's walls and second picture" {
  var world = new_world()
  step_on_to(edit world, 5)
  for command in [Command.lay_out(:maze), :send_to(4), :travel(:to(2)), :refill_from(3)] {
    world.obey(command)
  }

  expect count(world) == (0, 0) and shows_exactly(world, 3)
  expect scenery(world) == ("Sunflower", "Maze")
}

// ## Against a plain model of the past

// All that the page draws from. The plain model of the past is a list of these.
data Sight {
  reports: List<u32>,
  destinations: List<Int>,
  walls: Walls,
  layout: Layout?,
  second: Int,
}

fn sight_of(world: World) -> Sight {
  Sight {
    reports: world.reports,
    destinations: List.filled_by(cell_count, grain => world.delivery.destination_of(grain)),
    walls: world.walls,
    layout: world.status().layout,
    second: world.status().second,
  }
}

// Whether some grain has moved, and each that has went to a neighbor's cell, in exchange for it.
fn is_legal_step(before: Sight, after: Sight) -> Bool {
  var goes_to = List.filled(cell_count, 0), has_moved = false
  for grain, report in before.reports {
    goes_to[reports.cell_in(report)] = reports.cell_in(after.reports[grain])
  }

  for from, to in goes_to {
    if from == to { continue }
    if goes_to[to] != from or not before.walls.allow_swap(from, to) { return false }
    has_moved = true
  }

  has_moved
}

fn any_travel(edit rng: Rng, present: Int) -> Travel {
  match rng.below(6) {
    0 => :back
    1 => :forward
    2 => :rewind
    3 => :to(present)
    else => :to(present - rng.below(25))
  }
}

// Whether a command takes over, in README.md's words.
fn takes_over(command: Command, walls: Walls) -> Bool {
  var changed = copy walls
  match command {
    :stroke(:wall, from, to) => masonry.build(edit changed, from, to)
    :stroke(:gap, from, to) => masonry.knock_down(edit changed, from, to, Tool.gap.radius)
    :stroke(:smear, _, _) | :shake | :lay_out(_) | :send_to(_) => return true
    else => {}
  }

  changed != walls
}

// In the past, the world has to show the model's moment. At the present, the model takes note.
fn compare(world: World, edit moments: List<Sight>, may_step: Bool = false) {
  sight = sight_of(world)
  (shown, present) = count(world)
  if may_step and present == moments.size { moments.push(sight) }
  expect present == moments.size - 1
  if shown == present {
    moments[present] = sight
  } else {
    expect sight == moments[shown]
    expect world.status().summary == :looking_back(sight.reports.count(reports.is_delivered))
  }
}

test "whatever the viewer does, each moment is shown as it last stood, and all are delivered" {
  set_time_limit(480s)
  var world = new_world(), rng = random.new(each(0..4)), moments: List<Sight> = [sight_of(world)]
  var past_frames = 0, takeovers = 0
  while takeovers < 6 or past_frames < 300 {
    commands: List<Command> = if rng.chance(0.3) {
      any_action(edit rng).filter(command => command is not :refill_from(_) or rng.chance(0.2))
    } else if rng.chance(0.6) {
      [:travel(any_travel(edit rng, moments.size - 1))]
    } else {
      [:travel(:stay), :travel(:forward), :travel(:forward)]
    }

    for command in commands {
      (shown, present) = count(world)
      if command is :refill_from(_) {
        moments.truncate(1)
      } else if takes_over(command, world.walls) {
        moments.truncate(shown + 1)
        if shown < present { takeovers += 1 }
      }

      world.obey(command)
      compare(world, edit moments, may_step: command == :travel(:forward) and shown == present)
    }

    // These frames are too short for two steps, even at 130 a second.
    for _ in 0..rng.below(60) {
      was_live = not world.is_looking_back() and not world.status().is_rewinding
      if not was_live { past_frames += 1 }
      _ = world.advance(0.0075)
      compare(world, edit moments, may_step: was_live)
    }
  }

  for step, moment in moments {
    go_to(edit world, step)
    expect sight_of(world) == moment
    expect step == 0 or is_legal_step(moments[step - 1], moment)
  }

  go_to(edit world, rng.below(moments.size))
  for command in [Command.set_touring(false), :shake] { world.obey(command) }
  while not world.delivery.is_finished() { _ = world.advance(0.1) }
  rooms = rooms_of(world.walls)
  for grain, report in world.reports {
    destination = world.delivery.destination_of(grain)
    expect reports.cell_in(report) == destination
      or rooms[reports.cell_in(report)] != rooms[destination]
  }
}
