// How the walls look: ivory rails that stand a little above the grains. Those that are marked
// are thicker, and in the warning color.
import gpu
import graphics { RenderPass }
import shading { Quad, Rgb, Vec2, rgb, smoothstep, srgb, vec2 }
import ../grid { Cell }
import ../marks { Marks }
import ../masonry { Post, distance_to_line }
import ../walls { Walls }

const ivory = rgb(1, 0.95, 0.84)
const ink = rgb(0.004, 0.003, 0.012)
const ivory_radius: F32 = 0.5

// This is the headline's, which the palette in style.css decides.
const warning = srgb(0xfcb452)
const warning_radius: F32 = 0.75
const spot_radius: F32 = 2.7

const smoothing_rounds = 8

data Rail { from: Vec2, to: Vec2 }

pub type Rails { plain: gpu.Buffer<Rail>, marked: gpu.Buffer<Rail>, spots: gpu.Buffer<Rail> }

pub fn Rails.new(walls: Walls, marks: Marks) -> Rails {
  pieces = masonry.pieces(walls)
  var plain = List<Rail>(), marked = List<Rail>()
  for k, rail in smoothed(pieces) {
    if masonry.has_piece(marks.walls, pieces[k]) { marked.push(rail) } else { plain.push(rail) }
  }

  Rails {
    plain: gpu.Buffer.of(plain),
    marked: gpu.Buffer.of(marked),
    spots: gpu.Buffer.of(marks.small_rooms.map(spot_on)),
  }
}

// A spot is a rail with no length. It keeps off the rim, so that none of it is cut off.
fn spot_on(cell: Cell) -> Rail {
  margin = vec2(spot_radius, spot_radius)
  middle = grid.center(cell).max(margin).min(vec2(grid.width, grid.height) - margin)
  Rail { from: middle, to: middle }
}

// A slanting wall is a staircase, so each post in a run is eased toward its two neighbors.
fn smoothed(pieces: [(Post, Post)]) -> List<Rail> {
  var numbers = Map<Post, Size>(), joints = List<Joint>()
  ends = pieces.map(
    ((a, b)) => (number_of(a, edit numbers, edit joints), number_of(b, edit numbers, edit joints))
  )
  for (a, b) in ends {
    joints[a].neighbors.push(b)
    joints[b].neighbors.push(a)
  }

  var places = joints.map(joint => joint.post)
  for _ in 0..smoothing_rounds {
    places = List.filled_by(joints.size, k => joints[k].eased(places[k], places))
  }

  ends.map(((a, b)) => Rail { from: places[a], to: places[b] })
}

data Joint { post: Vec2, neighbors: List<Size> = [] }

fn number_of(post: Post, edit numbers: Map<Post, Size>, edit joints: List<Joint>) -> Size {
  number = numbers.get_or_insert(post, joints.size)
  if number == joints.size { joints.push(Joint { post: post.place() }) }
  number
}

// A joint stays within half a cell of its post, so no grain is drawn on the wrong side of a rail.
fn Joint.eased(self, place: Vec2, places: [Vec2]) -> Vec2 {
  is_on_rim = not (0 < @post.x < grid.width and 0 < @post.y < grid.height)
  wanted = match @neighbors {
    // A loose end is drawn back, or its round tip would hide a narrow gap.
    [only] if not is_on_rim => @post + (places[only] - @post).normalize_or_zero() * ivory_radius
    [before, after] => (places[before] + place + places[after]) / 3
    else => @post
  }

  @post + (wanted - @post).map(part => part.clamp(-0.5, 0.5))
}

// Each color has a dark edge, so that it shows on any picture. The plain rails go on top, since
// they're the thinnest.
pub fn Rails.draw(self, edit pass: RenderPass, pixel_size: F32) {
  shadow = Layer { color: ink, opacity: 0.3, radius: 1.2, blur: 1.2, shift: vec2(0.4, 0.7) }
  blur = pixel_size * 0.6
  draw_layer(edit pass, @plain, shadow)
  draw_layer(edit pass, @marked, shadow)
  draw_layer(edit pass, @spots, Layer { color: ink, radius: spot_radius + 0.9, blur })
  draw_layer(edit pass, @spots, Layer { color: warning, radius: spot_radius, blur })
  draw_layer(edit pass, @marked, Layer { color: ink, radius: warning_radius + 0.6, blur })
  draw_layer(edit pass, @plain, Layer { color: ink, radius: 0.8, blur })
  draw_layer(edit pass, @marked, Layer { color: warning, radius: warning_radius, blur })
  draw_layer(edit pass, @plain, Layer { color: ivory, radius: ivory_radius, blur })
}

data Layer { color: Rgb, opacity: F32 = 1, radius: F32, blur: F32, shift: Vec2 = Vec2.zero() }

fn draw_layer(edit pass: RenderPass, rails: gpu.Buffer<Rail>, layer: Layer) {
  pass.draw_quads(
    rails,
    :alpha,
    rail => Quad.square(rail.from.mix(rail.to, 0.5) + layer.shift, 0.5 + layer.radius + layer.blur),
    (pixel, rail) => {
      outside =
        distance_to_line(pixel.position_2d() - layer.shift, rail.from, rail.to) - layer.radius
      layer.color.with_alpha(smoothstep(layer.blur, -layer.blur, outside) * layer.opacity)
    },
  )
}
