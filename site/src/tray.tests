import ./grid { cell_at, width }

// Each cell has a color of its own, so a color shows where its grain began.
fn numbered_tray() -> Tray { Tray(List.filled_by(cell_count, cell => u32(cell))) }

fn plan_of(pairs: [(Cell, Cell)]) -> Plan {
  var plan = Plan()
  for (a, b) in pairs { plan.pair(a, b) }
  plan
}

test "neighbors swap, across and down" {
  var tray = numbered_tray()
  tray.step(plan_of([(0, 1), (2, 2 + width)]))
  expect tray.picture()[..4] == [1, 0, 2 + width, 3]
  expect tray.delivered_count() == cell_count - 4
}

test "cells that don't share a side never swap" {
  other = each(2, width + 1, 2 * width)
  var tray = numbered_tray()
  tray.step(plan_of([(0, other)]))
  expect tray.delivered_count() == cell_count
}

test "the end of a row isn't next to the start of the one below" {
  var tray = numbered_tray()
  tray.step(plan_of([(cell_at(width - 1, 0), cell_at(0, 1))]))
  expect tray.delivered_count() == cell_count
}

test "a wall stops a swap until it's removed" {
  other = each(1, width)
  var tray = numbered_tray()
  tray.walls.set_between(other, 0, true)
  tray.step(plan_of([(0, other)]))
  expect tray.grains[0] == 0

  tray.walls.set_between(0, other, false)
  tray.step(plan_of([(0, other)]))
  expect tray.grains[0] == other
}

test "a grain that's promised to two neighbors swaps only once" {
  var tray = numbered_tray()
  tray.step(plan_of([(0, 1), (1, 2)]))
  expect tray.grains[..3] == [0, 2, 1]
}
