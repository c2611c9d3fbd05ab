// Rings that are drawn over the tray, such as the brush.
import gpu
import graphics { RenderPass }
import shading { Quad, Vec2, abs, black, smoothstep, white }

pub data Ring { center: Vec2, radius: F32 }

// A ring is white with a dark edge, so that it shows on any picture.
pub fn draw_rings(edit pass: RenderPass, rings: [Ring], pixel_size: F32) {
  pass.draw_quads(
    gpu.Buffer.of(rings),
    :alpha,
    ring => Quad.square(ring.center, ring.radius + 1),
    (pixel, ring) => {
      off_line = abs((pixel.position_2d() - ring.center).length() - ring.radius)
      color = black.mix(white, smoothstep(0.2 + pixel_size / 2, 0.2 - pixel_size / 2, off_line))
      color.with_alpha(smoothstep(0.6, 0.25, off_line))
    },
  )
}
