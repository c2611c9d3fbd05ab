// Builds walls along a stroke, and knocks them down. Places are measured in cells.
import shading { Vec2, saturate, vec2 }
import ./grid { Cell, cell_at, height, width }
import ./walls { Walls }

// A corner where cells meet. Each piece of wall runs from one post to the next.
pub data Post { x: Int, y: Int } where 0 <= x <= width and 0 <= y <= height

pub fn Post.place(self) -> Vec2 { vec2(F32(@x), F32(@y)) }

fn post_near(place: Vec2) -> Post {
  Post { x: place.x.round().to_int_clamped(0, width), y: place.y.round().to_int_clamped(0, height) }
}

// The part of a line that's on the tray. An end that's already there stays exactly where it is, so
// that one stroke joins the next.
fn clipped(from: Vec2, to: Vec2) -> (Vec2, Vec2)? {
  (across, down) = (shares_beyond(from.x, to.x, width), shares_beyond(from.y, to.y, height))
  (before, after) = (max(across.0, down.0), max(across.1, down.1))
  if before + after > 1 { return none }
  (from + (to - from) * before, to + (from - to) * after)
}

// On one axis, how much of a line is beyond the rim at its start, and at its end.
fn shares_beyond(from: F32, to: F32, size: F32) -> (F32, F32) {
  (near_from, near_to) = (from.clamp(0, size), to.clamp(0, size))
  if from == to {
    return if near_from == from { (0, 0) } else { (1, 1) }
  }

  (((near_from - from) / (to - from)).abs(), ((near_to - to) / (to - from)).abs())
}

// Builds an unbroken wall, as a staircase that keeps close to the line.
pub fn build(edit walls: Walls, from: Vec2, to: Vec2) {
  on_tray = clipped(from, to) else return
  (start, end) = (post_near(on_tray.0), post_near(on_tray.1))
  (across, down) = ((end.x - start.x).abs(), (end.y - start.y).abs())
  var post = start
  while post != end {
    (gone_across, gone_down) = ((post.x - start.x).abs(), (post.y - start.y).abs())
    next = if (2 * gone_across + 1) * down < (2 * gone_down + 1) * across {
      Post { ..post, x: post.x + (end.x - post.x).clamp(-1, 1) }
    } else {
      Post { ..post, y: post.y + (end.y - post.y).clamp(-1, 1) }
    }

    build_piece(edit walls, post, next)
    post = next
  }
}

// The tray's rim needs no wall.
fn build_piece(edit walls: Walls, a: Post, b: Post) {
  (x, y) = (min(a.x, b.x), min(a.y, b.y))
  if a.x == b.x and 0 < x < width { walls.right_of[cell_at(x - 1, y)] = true }
  if a.y == b.y and 0 < y < height { walls.below[cell_at(x, y - 1)] = true }
}

// Removes each piece whose middle is within `radius` of the line.
pub fn knock_down(edit walls: Walls, from: Vec2, to: Vec2, radius: F32) {
  for cell in 0..grid.cell_count {
    if walls.right_of[cell]
        and distance_to_line(grid.center(cell) + vec2(0.5, 0), from, to) < radius {
      walls.right_of[cell] = false
    }

    if walls.below[cell] and distance_to_line(grid.center(cell) + vec2(0, 0.5), from, to) < radius {
      walls.below[cell] = false
    }
  }
}

// The line may have no length.
pub fn distance_to_line(place: Vec2, from: Vec2, to: Vec2) -> F32 {
  along = saturate((place - from).dot(to - from) / ((to - from).length_squared() + 0.0001))
  (place - from.mix(to, along)).length()
}

spec fn Post.is_corner_of(self, cell: Cell) -> Bool {
  0 <= @x - grid.column(cell) <= 1 and 0 <= @y - grid.row(cell) <= 1
}

// Whether a piece runs along the side that two cells share.
spec fn lies_between(piece: (Post, Post), a: Cell, b: Cell) -> Bool {
  (from, to) = piece
  a != b
    and from != to
    and from.is_corner_of(a)
    and from.is_corner_of(b)
    and to.is_corner_of(a)
    and to.is_corner_of(b)
}

// The two ends of each piece of wall.
pub fn pieces(walls: Walls) -> List<(Post, Post)> {
  // There's a piece between two cells just when a wall separates them.
  claim every a: Cell, b: Cell {
    walls.separate(a, b) == any piece in result { lies_between(piece, a, b) }
  }

  var found = List<(Post, Post)>()
  for cell in 0..grid.cell_count {
    invariant every a: Cell, b: Cell {
      (walls.separate(a, b) and min(a, b) < cell)
        == any piece in found { lies_between(piece, a, b) }
    }

    (x, y) = (grid.column(cell), grid.row(cell))
    if walls.right_of[cell] {
      found.push((Post { x: x + 1, y }, Post { x: x + 1, y: y + 1 }))
    }

    if walls.below[cell] {
      found.push((Post { x, y: y + 1 }, Post { x: x + 1, y: y + 1 }))
    }
  }

  found
}

// Whether a piece that stands in some walls also stands in these.
pub fn has_piece(walls: Walls, piece: (Post, Post)) -> Bool {
  claim every a: Cell, b: Cell {
    if lies_between(piece, a, b) { result == walls.separate(a, b) }
  }

  (from, to) = piece
  (x, y) = (min(from.x, to.x), min(from.y, to.y))
  if from.x == to.x { walls.right_of[cell_at(x - 1, y)] } else { walls.below[cell_at(x, y - 1)] }
}
