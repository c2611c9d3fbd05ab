import ../layouts { Layout }

test "each piece of wall has a rail, whose ends are within half a cell of its posts" {
  pieces = masonry.pieces(Layout.all[each(0..Layout.all.size)].walls())
  rails = smoothed(pieces)
  expect rails.size == pieces.size

  // Pieces that meet at a post have rails that meet too, so no gap is drawn that isn't there.
  var joints = Map<Post, Vec2>()
  for k, (a, b) in pieces {
    for (post, end) in [(a, rails[k].from), (b, rails[k].to)] {
      shift = (end - post.place()).abs()
      expect shift.x <= 0.5 and shift.y <= 0.5
      expect joints.get_or_insert(post, end) == end
    }
  }
}
