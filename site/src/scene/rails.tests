import random
import ../grid
import ../helpers { divider }
import ../layouts { Layout }

test "each piece of wall has a rail, whose ends are within half a cell of its posts" {
  pieces = masonry.pieces(Layout.all[each(0..Layout.all.size)].walls())
  rails = smoothed(pieces)
  expect rails.size == pieces.size

  // Pieces that meet at a post have rails that meet too, so no gap is drawn that isn't there.
  var joints = Map<Post, Vec2>()
  for k, (a, b) in pieces {
    for (post, end) in [(a, rails[k].from), (b, rails[k].to)] {
      shift = (end - post.place()).abs()
      expect shift.x <= 0.5 and shift.y <= 0.5
      expect joints.get_or_insert(post, end) == end
    }
  }
}

test "wherever a piece is missing from a wall, the rails leave a break" (seed: u32) {
  var walls = Walls(), rng = random.new(seed)
  ends = List.filled_by(2, _ => vec2(F32(rng.below(193)), F32(rng.below(121))))
  masonry.build(edit walls, ends[0], ends[1])
  var pieces = masonry.pieces(walls)
  if pieces.is_empty() { return }
  (a, b) = pieces.remove(rng.below(pieces.size))
  middle = a.place().mix(b.place(), 0.5)
  for rail in smoothed(pieces) {
    expect distance_to_line(middle, rail.from, rail.to) > ivory_radius + 0.15
  }
}

test "a wall that reaches the rim has a rail that does too" {
  rails = smoothed(masonry.pieces(divider(40, [])))
  expect rails[0].from == vec2(40, 0) and rails[rails.size - 1].to == vec2(40, grid.height)
}
