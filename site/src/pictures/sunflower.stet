// A sunflower against a summer sky.
import math { tau }
import shading { Rgb, Vec2, abs, cos, direction, fract, ln, sin, smoothstep, vec2 }
import ./paint { Paint, circle, clouds, hex, ramp, taper }

const middle: Vec2 = vec2(0, -0.08)
const disc_radius: F32 = 0.38

pub fn color_at(at: Vec2) -> Rgb {
  var paint = field(at)
  paint.fill(taper(at, middle, vec2(0.08, 1.1), 0.05, 0.06), hex(0x1c5a24))
  add_leaf(edit paint, (at - vec2(0.05, 0.98)).rotate(direction(0.3)))
  add_leaf(edit paint, (vec2(-at.x, at.y) - vec2(-0.05, 1.02)).rotate(direction(0.4)))

  offset = at - middle
  (radius, angle) = (offset.length(), offset.y.atan2(offset.x))
  add_petals(
    edit paint,
    radius,
    angle / tau * 15,
    0.92,
    ramp([0x8a1c0c, 0xe8600c, 0xffa818], radius * 2 - 0.8),
  )
  add_petals(
    edit paint,
    radius,
    angle / tau * 15 + 0.5,
    0.84,
    ramp([0xf07810, 0xffd020, 0xfff8b0], radius * 2.3 - 0.85),
  )
  paint.fill(radius - disc_radius, seeds(radius, angle))
  paint.color
}

fn field(at: Vec2) -> Paint {
  var paint = Paint { color: ramp([0x101c6a, 0x1a48b0, 0x2a86d8, 0x86d0ee], (at.y + 1) * 0.6) }
  paint.tint(
    smoothstep(0.52, 0.8, clouds(vec2(at.x * 1.6, at.y * 4) + 31) + at.y * 0.12),
    hex(0xf4f0ff),
  )
  paint.fill(0.55 + sin(at.x * 1.7 + 1) * 0.09 - at.y, ramp([0x3a9a58, 0x125040], at.y * 3 - 1.4))
  paint.fill(0.76 + sin(at.x * 2.3 + 4) * 0.06 - at.y, ramp([0x0e3c2c, 0x04140f], at.y * 4 - 2.9))
  paint
}

// `at` is measured from the stalk, with x running along the leaf.
fn add_leaf(edit paint: Paint, at: Vec2) {
  outline = circle(vec2(at.x, abs(at.y)), vec2(0.5, -0.6), 0.78)
  veins =
    smoothstep(0.6, 1, sin((at.x - abs(at.y)) * 36)) * 0.25 + smoothstep(0.025, 0, abs(at.y)) * 0.4
  paint.fill(outline, ramp([0x1c6a28, 0x58b030, 0xc0e860], 0.3 - at.y * 1.5 + veins))
}

// `turn` goes up by 1 from each petal to the next.
fn add_petals(edit paint: Paint, radius: F32, turn: F32, length: F32, color: Rgb) {
  off_center = abs(fract(turn) - 0.5) * 2
  reach = length - off_center.pow(1.5) * 0.36
  paint.fill((radius - reach) * 0.5, color * (1 - off_center * off_center * 0.3))
}

// Seeds lie where two families of spirals cross.
fn seeds(radius: F32, angle: F32) -> Rgb {
  depth = ln(radius + 0.05)
  seed = cos(angle * 8 + depth * 9) * cos(angle * 13 - depth * 8)
  ramp([0x0c0408, 0x40140c, 0x9a4a14], radius * 1.1 + seed * smoothstep(0.05, 0.3, radius) * 0.45)
}
