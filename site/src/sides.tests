import random
import ./plan { Plan }

test "walls come back from their sides, however many there are" {
  share = each(0.0, 0.01, 0.5, 1.0)
  var walls = Walls(), rng = random.new(1)
  for cell in 0..cell_count {
    (walls.right_of[cell], walls.below[cell]) = (rng.chance(share), rng.chance(share))
  }

  expect Sides.walled(walls).walls() == walls
}

test "the sides that a step crossed make it again, and undo it" {
  var tray = Tray(List.filled(cell_count, u32(0))), rng = random.new(1)
  for _ in 0..20 {
    var plan = Plan()
    for cell in 0..cell_count {
      other = Cell.of(cell + [0, 1, width][rng.below(3)]) else continue
      if plan.is_free(cell) and plan.is_free(other) { plan.pair(cell, other) }
    }

    before = copy tray.grains
    tray.step(plan)
    crossed = Sides.crossed(before, tray)
    expect tray.grains != before
    expect crossed.swapped(before) == tray.grains and crossed.swapped(tray.grains) == before
  }
}
