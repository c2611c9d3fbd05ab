import shading { vec2 }
import ../masonry
import ../pictures/gallery
import ../world { World }

// Whether two places are on opposite sides of a line.
fn straddle(a: Vec2, b: Vec2, from: Vec2, to: Vec2) -> Bool {
  across = vec2(from.y - to.y, to.x - from.x)
  (a - from).dot(across) * (b - from).dot(across) <= 0
}

// How often the followed grain's trail, as it's drawn, meets a piece of wall.
fn crossing_count(world: World) -> Int {
  tracker = world.tracker else panic("no grain is being followed")
  lines = marks_of(tracker, Vec2.zero()).filter(mark => mark.radius == 0)
  masonry.pieces(world.walls).sum(((a, b)) => lines.count(line => {
    straddle(line.from, line.to, a.place(), b.place())
      and straddle(a.place(), b.place(), line.from, line.to)
  }))
}

test "the trail of a grain that doubles back round a wall goes round it too" {
  set_time_limit(120s)
  var world = World(gallery.paint_all())
  world.obey(:stroke(:follow, vec2(23.5, 2.5), vec2(23.5, 2.5)))
  for _ in 0..1000 { _ = world.advance(0.016) }
  expect crossing_count(world) == 0
}
