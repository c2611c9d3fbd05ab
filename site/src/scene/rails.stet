// How the walls look: ivory rails that stand a little above the grains.
import gpu
import graphics { RenderPass }
import shading { Quad, Rgb, Vec2, rgb, smoothstep, vec2 }
import ../masonry { Post, distance_to_line }
import ../walls { Walls }

const ivory = rgb(1, 0.95, 0.84)
const ink = rgb(0.004, 0.003, 0.012)

data Rail { from: Vec2, to: Vec2 }

pub type Rails { items: gpu.Buffer<Rail> }

pub fn Rails.new(walls: Walls) -> Rails {
  Rails { items: gpu.Buffer.of(smoothed(masonry.pieces(walls))) }
}

// A slanting wall is a staircase, so each post in a run is eased toward its two neighbors. None
// moves far enough to leave the rail that's drawn through it.
fn smoothed(pieces: [(Post, Post)]) -> List<Rail> {
  var neighbors = Map<Post, List<Post>>()
  for (a, b) in pieces {
    neighbors.get_or_insert(a, []).push(b)
    neighbors.get_or_insert(b, []).push(a)
  }

  pieces.map(((a, b)) => Rail { from: eased(a, neighbors, 2), to: eased(b, neighbors, 2) })
}

fn eased(post: Post, neighbors: Map<Post, List<Post>>, rounds: Size) -> Vec2 {
  if rounds == 0 { return post.place() }
  some([before, after]) = neighbors.get(post) else return post.place()
  (
    eased(before, neighbors, rounds - 1) + eased(post, neighbors, rounds - 1)
      + eased(after, neighbors, rounds - 1)
  ) / 3
}

pub fn Rails.draw(self, edit pass: RenderPass, pixel_size: F32) {
  @draw_layer(edit pass, Layer {
    color: ink,
    opacity: 0.3,
    radius: 1.2,
    blur: 1.2,
    shift: vec2(0.4, 0.7),
  })

  @draw_layer(edit pass, Layer { color: ink, radius: 0.8, blur: pixel_size * 0.6 })
  @draw_layer(edit pass, Layer { color: ivory, radius: 0.5, blur: pixel_size * 0.6 })
}

data Layer { color: Rgb, opacity: F32 = 1, radius: F32, blur: F32, shift: Vec2 = Vec2.zero() }

fn Rails.draw_layer(self, edit pass: RenderPass, layer: Layer) {
  pass.draw_quads(
    @items,
    :alpha,
    rail => Quad.square(rail.from.mix(rail.to, 0.5) + layer.shift, 0.5 + layer.radius + layer.blur),
    (pixel, rail) => {
      outside =
        distance_to_line(pixel.position_2d() - layer.shift, rail.from, rail.to) - layer.radius
      layer.color.with_alpha(smoothstep(layer.blur, -layer.blur, outside) * layer.opacity)
    },
  )
}
