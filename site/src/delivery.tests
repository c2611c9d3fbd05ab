import random
import shading { vec2 }
import ./grid { cell_at, center }
import ./helpers { divider, rooms_of }

// It's dark on the left and light on the right, or the other way round.
fn sideways_fade(is_flipped: Bool) -> Picture {
  List.filled_by(cell_count, cell => {
    x = grid.column(cell)
    u32(if is_flipped { grid.width - 1 - x } else { x }) * 0x010101
  })
}

// Nearly every grain has to cross the middle of the tray.
fn crossing(take walls: Walls) -> Delivery {
  var delivery = Delivery(sideways_fade(false))
  delivery.set_walls(walls)
  delivery.survey(atlas.map_count)
  delivery.send_to(sideways_fade(true))
  delivery
}

fn mean_distance(tray: Tray) -> F32 {
  var total: F32 = 0
  for cell in 0..cell_count {
    total += (center(cell) - center(tray.destination_from(cell))).length()
  }

  total / cell_count
}

// How many grains began in the left half, and are now in the right.
fn crossed_count(tray: Tray) -> Int {
  var count = 0
  for cell, grain in tray.grains {
    if grid.column(grain) < 96 <= grid.column(cell) { count += 1 }
  }

  count
}

test "in the open, grains soon stream to within a few cells of their destinations" {
  var delivery = crossing(Walls())
  expect mean_distance(delivery.tray) > 90
  for _ in 0..500 { delivery.step() }
  expect mean_distance(delivery.tray) < 3
}

test "a narrow gap is a bottleneck, which is kept busy" {
  var delivery = crossing(divider(96, [10, 11, 12, 13]))
  for _ in 0..300 { delivery.step() }
  expect 300 < crossed_count(delivery.tray) <= 4 * 300
}

test "no grain gets through a wall that has no gap" {
  var delivery = crossing(divider(96, []))
  for _ in 0..100 { delivery.step() }
  expect crossed_count(delivery.tray) == 0
}

fn finish(edit delivery: Delivery, most_steps: Int) {
  for _ in 0..most_steps {
    if delivery.is_finished() { return }
    delivery.step()
  }

  panic("the delivery didn't finish")
}

test "every grain is delivered, and then none moves" {
  set_time_limit(120s)
  var delivery = crossing(Walls())
  finish(edit delivery, 1500)
  delivery.step()
  expect delivery.tray.delivered_count() == cell_count

  // Four columns make a band, within which grains count as equally bright.
  wanted = sideways_fade(true)
  for cell, color in delivery.tray.picture() {
    expect (color & 255) / 4 == (wanted[cell] & 255) / 4
  }
}

test "grains that are walled off are delivered once a gap opens" {
  set_time_limit(120s)
  var delivery = crossing(divider(12, []))
  finish(edit delivery, 4000)

  // The first twelve columns' grains are walled off, and so are the grains that belong there.
  expect delivery.tray.delivered_count() == cell_count - 2 * 12 * grid.height
  expect delivery.summary() == :walled_off(2 * 12 * grid.height)

  delivery.set_walls(divider(12, List.filled_by(20, y => grid.Row(y))))
  expect not delivery.is_finished()
  delivery.survey(atlas.map_count)
  finish(edit delivery, 4000)
  expect delivery.tray.delivered_count() == cell_count
}

test "among scattered walls, each grain is delivered unless it's in another room" {
  set_time_limit(240s)
  var walls = Walls(), rng = random.new(1)
  for cell in 0..cell_count {
    (walls.right_of[cell], walls.below[cell]) = (rng.chance(0.25), rng.chance(0.25))
  }

  rooms = rooms_of(walls)
  var delivery = crossing(walls)
  finish(edit delivery, 12_000)
  expect 20_000 < delivery.tray.delivered_count() < cell_count
  for cell in 0..cell_count {
    destination = delivery.tray.destination_from(cell)
    expect destination == cell or rooms[destination] != rooms[cell]
  }
}

test "a smear drags grains along the stroke, leaves far ones alone, and heals" {
  set_time_limit(120s)
  var delivery = Delivery(sideways_fade(false))
  finish(edit delivery, 100)
  delivery.smear_along(vec2(30, 30), vec2(90, 30))
  for _ in 0..150 { delivery.step() }
  var shifts = List<Int>()
  for cell, grain in delivery.tray.grains { shifts.push(grid.column(cell) - grid.column(grain)) }

  // Other grains go back to make room, but hardly any of those go as far.
  (forward, back) = (shifts.count(shift => shift > 25), shifts.count(shift => shift < -25))
  expect forward > 50 and forward > 10 * back
  expect delivery.tray.picture()[cell_at(0, 80)..] == sideways_fade(false)[cell_at(0, 80)..]

  finish(edit delivery, 2000)
  expect delivery.tray.delivered_count() == cell_count
}

test "neither a smear nor a shake carries a grain through a wall" {
  var delivery = Delivery(sideways_fade(false))
  delivery.set_walls(divider(96, []))
  delivery.shake()
  delivery.smear_along(vec2(60, 30), vec2(130, 30))
  for _ in 0..100 { delivery.step() }
  expect mean_distance(delivery.tray) > 10
  expect crossed_count(delivery.tray) == 0
}

test "a delivery still finishes if it's interfered with while the front is closing" {
  set_time_limit(240s)
  var delivery = Delivery(sideways_fade(false))
  delivery.shake()
  for interference in 0..3 {
    while delivery.workings.phase is not :setting(_) { delivery.step() }
    for _ in 0..60 { delivery.step() }
    expect not delivery.is_finished()
    match interference {
      0 => delivery.set_walls(divider(170, [5, 6, 7, 8, 100, 101]))
      1 => delivery.smear_along(vec2(185, 10), vec2(150, 110))
      else => delivery.set_walls(divider(20, [60, 61, 62]))
    }

    delivery.survey(atlas.map_count)
  }

  finish(edit delivery, 4000)
  expect delivery.tray.picture() == sideways_fade(false)
}
