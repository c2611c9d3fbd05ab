// The lines that are drawn over the tray: the brush, and the grain that's being followed.
import gpu
import graphics { RenderPass }
import shading { Quad, Rgb, Vec2, abs, black, smoothstep, srgb, vec2, white }
import ../commands { Tool }
import ../grid { center }
import ../masonry { distance_to_line }
import ../tracker { Tracker }

const gold = srgb(0xffc850)

// An outline is drawn at `radius` from a line. So it's a ring if the line has no length, and is the
// line itself if the radius is 0.
pub data Outline { from: Vec2, to: Vec2, radius: F32, color: Rgb }

fn ring(center: Vec2, radius: F32, color: Rgb = white) -> Outline {
  Outline { from: center, to: center, radius, color }
}

// A brush is a ring as wide as its tool's reach. Follow's is a cross, since its grain has a ring.
pub fn brush_of(tool: Tool, center: Vec2) -> List<Outline> {
  if tool != :follow { return [ring(center, tool.radius)] }
  [vec2(1, 0), vec2(0, 1), vec2(-1, 0), vec2(0, -1)].map(way => Outline {
    from: center + way * 1.2,
    to: center + way * (tool.radius + 1.2),
    radius: 0,
    color: white,
  })
}

// The grain's trail, a ring round it, and a target on its destination.
pub fn outlines_of(tracker: Tracker, destination: Vec2) -> List<Outline> {
  // The line joins the middles of the sides that the grain crossed, so a staircase comes out
  // straight.
  var outlines = List<Outline>(), from = center(tracker.trail[0])
  for k, cell in tracker.trail {
    to = center(cell).mix(center(tracker.trail.get(k + 1) else cell), 0.5)
    if to != from { outlines.push(Outline { from, to, radius: 0, color: gold }) }
    from = to
  }

  outlines + [
    ring(destination, 1.4, color: gold),
    ring(destination, 3, color: gold),
    ring(center(tracker.cell()), 2.2),
  ]
}

// Each has a dark edge, so that it shows on any picture.
pub fn draw_outlines(edit pass: RenderPass, outlines: [Outline], pixel_size: F32) {
  if outlines.is_empty() { return }
  items = gpu.Buffer.of(outlines)
  for is_edge in [true, false] {
    half_width: F32 = if is_edge { 0.5 } else { 0.22 }
    pass.draw_quads(
      items,
      :alpha,
      outline => Quad.square(
        outline.from.mix(outline.to, 0.5),
        (outline.to - outline.from).length() / 2 + outline.radius + 1,
      ),
      (pixel, outline) => {
        outside = abs(
          distance_to_line(pixel.position_2d(), outline.from, outline.to) - outline.radius
        ) - half_width
        coverage = smoothstep(pixel_size / 2, -pixel_size / 2, outside)
        if is_edge { black.with_alpha(coverage * 0.85) } else { outline.color.with_alpha(coverage) }
      },
    )
  }
}
