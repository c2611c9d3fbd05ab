import random { Rng }
import sim
import ./grid { cell_count, width }
import ./plan { Plan }

fn blank_tray() -> Tray { Tray(List.filled(cell_count, u32(0))) }

// Now and then this changes a wall or the destinations first, as a viewer might.
fn step_at_random(edit history: History, edit tray: Tray, edit rng: Rng) -> Tray {
  if rng.chance(0.3) { tray.walls.below[rng.below(cell_count)] = true }
  if rng.chance(0.1) { tray.address(tray.destinations.reversed()) }
  var plan = Plan()
  for _ in 0..50 {
    cell = rng.below(cell_count - width)
    plan.pair(cell, cell + (if rng.chance(0.5) { 1 } else { width }))
  }

  left = copy tray
  tray.step(plan)
  history.add(left.grains, tray, Note {}, proof_only(left))
  left
}

test "each moment comes back as a whole copy of it does, however often the later ones are cut" {
  set_time_limit(120s)
  var history = History(), tray = blank_tray(), rng = random.new(1), copies = List<Tray>()
  for _ in 0..4 {
    for _ in 0..140 {
      copies.push(step_at_random(edit history, edit tray, edit rng))
    }

    var step = 0
    for _ in 0..30 {
      step = if rng.chance(0.3) { rng.below(copies.size) } else { step + rng.below(3) - 1 }
      step = step.clamp(0, copies.size - 1)
      history.show(step, tray)
      expect history.past == Past { step, tray: copies[step] }
    }

    history.show(copies.size, tray)
    expect history.past is none and history.cut() is none

    step = copies.size - 1 - rng.below(100)
    history.show(step, tray)
    tray = history.cut() else panic("a past moment is shown")
    expect tray == copies[step] and history.present_step() == step
    copies.truncate(step)
  }
}

test "the moments take under 130 MB, even if the walls change at every step" {
  set_time_limit(120s)
  var history = History(), tray = blank_tray(), bytes = 0
  for step in 0..most_moments / 10 {
    tray.walls.below[step] = true
    var plan = Plan()
    plan.pair(0, 1)
    left = copy tray
    tray.step(plan)
    was: ProofOnly<Tray> = proof_only(left)
    bytes += sim.bytes_allocated(() => history.add(left.grains, tray, Note {}, was))
  }

  expect 100_000_000 < 10 * bytes < 130_000_000
}
