import math
import random
import ./helpers { room_count, divider }

test "an upright stroke builds a wall between two columns" {
  var walls = Walls()
  build(edit walls, vec2(40.2, 500), vec2(39.9, -3))
  expect walls == divider(40, [])
}

test "a level stroke builds a wall between two rows" {
  var walls = Walls()
  build(edit walls, vec2(10, 5), vec2(11, 5))
  expect not walls.allow_swap(cell_at(10, 4), cell_at(10, 5))
  expect pieces(walls) == [(Post { x: 10, y: 5 }, Post { x: 11, y: 5 })]
}

test "a stroke from the top to the bottom leaks nowhere, whatever its slant" {
  var walls = Walls()
  bend = vec2(each(2, 96, 190), each(1, 60))
  build(edit walls, vec2(each(5, 100), 0), bend)
  build(edit walls, bend, vec2(150, height))
  expect room_count(walls) >= 2
}

test "a stroke along the rim builds nothing" {
  var walls = Walls()
  build(edit walls, vec2(-9, 0), vec2(0, 900))
  build(edit walls, vec2(0, height), vec2(width, height))
  expect walls == Walls()
}

test "a stroke that leaves the tray meets the rim where the pointer did" {
  var walls = Walls(), wanted = Walls()
  build(edit walls, vec2(100, 5), vec2(130, -25))
  build(edit wanted, vec2(100, 5), vec2(105, 0))
  expect pieces(walls) == pieces(wanted)
}

test "a stroke that passes outside a corner builds nothing" {
  var walls = Walls()
  build(edit walls, vec2(-20, 10), vec2(10, -20))
  expect pieces(walls).size == 0
}

test "knocking down opens a gap as wide as the brush" {
  var walls = divider(40, [])
  knock_down(edit walls, vec2(10, 20), vec2(60, 20), 2)
  expect walls == divider(40, [18, 19, 20, 21])
}

// A place in tenths of a cell, anywhere on the tray.
data Spot { x: Int, y: Int, is_spread: Bool } where 0 <= x <= 10 * width and 0 <= y <= 10 * height

// Generated numbers are mostly small, which would keep every stroke in the top left corner.
fn Spot.place(self) -> Vec2 {
  if not @is_spread { return vec2(F32(@x), F32(@y)) / 10 }
  vec2(F32(@x * 769 % (10 * width + 1)), F32(@y * 487 % (10 * height + 1))) / 10
}

// How far a place is from a stroke. It shares no code with distance_to_line.
fn plain_distance(place: Vec2, from: Vec2, to: Vec2) -> F32 {
  (offset, line) = (place - from, to - from)
  if offset.dot(line) <= 0 { return offset.length() }
  if (place - to).dot(line) >= 0 { return (place - to).length() }
  (offset.x * line.y - offset.y * line.x).abs() / line.length()
}

fn scattered(seed: u32) -> Walls {
  var walls = Walls(), rng = random.new(seed)
  for cell in 0..grid.cell_count {
    (walls.right_of[cell], walls.below[cell]) = (rng.chance(0.5), rng.chance(0.5))
  }

  walls
}

test "any stroke builds one unbroken wall from end to end, close to its line" (
  from: Spot,
  to: Spot,
) {
  // The rim gets no wall, so this keeps a cell away from it.
  (start, end) = (inside_rim(from.place()), inside_rim(to.place()))
  var walls = Walls(), piece_counts = Map<Post, Int>()
  build(edit walls, start, end)
  for (a, b) in pieces(walls) {
    for post in [a, b] { piece_counts.get_or_insert(post, 0) += 1 }
  }

  // Rounding an end moves it up to 0.71 of a cell, and the staircase strays as much again.
  var loose_ends = List<Vec2>()
  for post, count in piece_counts {
    expect count <= 2 and plain_distance(post.place(), start, end) < 1.42
    if count == 1 { loose_ends.push(post.place()) }
  }

  ends = [start, end].map(place => place.map(part => part.round()))
  if ends[0] == ends[1] {
    expect walls == Walls()
  } else {
    expect loose_ends.size == 2 and ends.all(place => loose_ends.has(place))
  }
}

fn inside_rim(place: Vec2) -> Vec2 { place.max(vec2(1, 1)).min(vec2(width - 1, height - 1)) }

// A drag goes on beyond the rim, so this spreads the spots over the tray and as much again each
// way.
fn Spot.far_place(self) -> Vec2 { @place() * 3 - vec2(width, height) }

test "a stroke on or off the tray has a wall all along it, and nowhere else" (
  from: Spot,
  to: Spot,
) {
  (start, end) = (from.far_place(), to.far_place())
  var walls = Walls()
  build(edit walls, start, end)
  posts = pieces(walls).flat_map(((a, b)) => [a.place(), b.place()])
  expect posts.all(post => plain_distance(post, start, end) < 1.42)

  // A stroke that's shorter than a cell may build nothing, and so may one that skims the rim.
  if (end - start).length() < 2 { return }
  for k in 0..=200 {
    place = start.mix(end, F32(k) / 200)
    if 2 < place.x < width - 2 and 2 < place.y < height - 2 {
      expect posts.any(post => (post - place).length() < 1.6)
    }
  }
}

test "a stroke right across the tray leaks nowhere, however far off its ends are" (
  through: Spot,
  degrees: u8,
) {
  middle = through.place().max(vec2(3, 3)).min(vec2(width - 3, height - 3))
  reach = shading.direction(F32(degrees) * math.tau / 360) * 300
  var walls = Walls()
  build(edit walls, middle - reach, middle + reach)
  expect room_count(walls) == 2
}

test "any stroke adds the same wall to those that stand, and removes none" (
  from: Spot,
  to: Spot,
  seed: u32,
) {
  before = scattered(seed)
  var alone = Walls(), walls = copy before
  build(edit alone, from.place(), to.place())
  build(edit walls, from.place(), to.place())
  expect Set.of(pieces(walls)) == Set.of(pieces(before) + pieces(alone))
}

test "any gap removes the pieces under the brush, and no others" (from: Spot, to: Spot, seed: u32) {
  before = scattered(seed)
  var walls = copy before
  knock_down(edit walls, from.place(), to.place(), 4)
  standing = Set.of(pieces(walls))
  expect standing.size == pieces(before).count(piece => standing.has(piece))
  for (a, b) in pieces(before) {
    distance = plain_distance(a.place().mix(b.place(), 0.5), from.place(), to.place())
    if (distance - 4).abs() > 0.01 { expect standing.has((a, b)) == (distance > 4) }
  }
}
