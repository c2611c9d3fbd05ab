import random { Rng }
import shading { vec2 }
import ../grid
import ../helpers { new_world }
import ../masonry
import ../reports
import ../world { World }

// Whether two places are on opposite sides of a line.
fn straddle(a: Vec2, b: Vec2, from: Vec2, to: Vec2) -> Bool {
  across = vec2(from.y - to.y, to.x - from.x)
  (a - from).dot(across) * (b - from).dot(across) <= 0
}

fn trail_lines(world: World) -> List<Outline> {
  tracker = world.tracker else panic("no grain is being followed")
  outlines_of(tracker, Vec2.zero()).filter(outline => outline.radius == 0)
}

// How often the followed grain's trail, as it's drawn, meets a piece of wall.
fn crossing_count(world: World) -> Int {
  lines = trail_lines(world)
  masonry.pieces(world.walls).sum(((a, b)) => lines.count(line => {
    straddle(line.from, line.to, a.place(), b.place())
      and straddle(a.place(), b.place(), line.from, line.to)
  }))
}

test "the trail of a grain that doubles back round a wall goes round it too" {
  set_time_limit(120s)
  var world = new_world()
  world.obey(:stroke(:follow, vec2(23.5, 2.5), vec2(23.5, 2.5)))
  for _ in 0..1000 { _ = world.advance(0.016) }
  expect crossing_count(world) == 0
}

fn any_place_on_tray(edit rng: Rng) -> Vec2 {
  vec2(F32(rng.float() * grid.width), F32(rng.float() * grid.height))
}

test "at any pace, a trail runs unbroken from where its grain was picked, and through no wall" {
  set_time_limit(240s)
  var world = new_world(), rng = random.new(1)
  for _ in 0..300 {
    from = any_place_on_tray(edit rng)
    world.obey(:stroke(:wall, from, from + (any_place_on_tray(edit rng) - vec2(96, 60)) / 6))
  }

  for _ in 0..30 {
    picked = grid.cell_near(any_place_on_tray(edit rng))
    grain = world.delivery.grain_in(picked)
    world.obey(:stroke(:follow, grid.center(picked), grid.center(picked)))
    for _ in 0..24 {
      _ = world.advance(F32(rng.float() * 0.07))
      expect crossing_count(world) == 0
    }

    var end = grid.center(picked)
    for line in trail_lines(world) {
      expect line.from == end
      end = line.to
    }

    // A trail that refused to grow would cross no wall either.
    expect end == reports.place_in(world.reports[grain])
  }
}
