// A blue butterfly in evening light.
import shading { Rgb, Vec2, abs, cos, direction, random, smoothstep, vec2 }
import ./paint { Paint, circle, clouds, ellipse, hex, ramp, taper }

const ink = 0x0a0620

pub fn color_at(at: Vec2) -> Rgb {
  var paint = garden(at)

  // It leans a little, and its left side is the mirror image of its right.
  leaning = at.rotate(direction(-0.12))
  mirrored = vec2(abs(leaning.x), leaning.y)
  paint.fill(taper(mirrored, vec2(0.55, 0.55), vec2(0.74, 0.9), 0.09, 0.035), hex(ink))
  add_wing(edit paint, mirrored.rotate(direction(-0.72)), 0.92, 0.33)
  add_wing(edit paint, mirrored.rotate(direction(0.55)), 1.3, 0.39)
  add_body(edit paint, mirrored)
  paint.color
}

fn garden(at: Vec2) -> Paint {
  glow = 1.1 - at.length() * 0.62 + (clouds(at * 1.4 + 8) - 0.5) * 0.4
  var paint = Paint { color: ramp([0x240a38, 0x901858, 0xf0584a, 0xffb058, 0xfff0c0], glow) }
  for k in 0..16 {
    center = vec2(random(k * 3) * 3.2 - 1.6, random(k * 3 + 1) * 2 - 1)
    paint.tint(
      smoothstep(0.02, -0.02, circle(at, center, 0.07 + random(k * 3 + 2) * 0.12)) * 0.22,
      hex(0xffe0a0),
    )
  }

  paint
}

// `at` is measured from the wing's root, with x running out to its tip.
fn add_wing(edit paint: Paint, at: Vec2, length: F32, half_width: F32) {
  (outward, angle) = (at.length() / length, at.y.atan2(at.x))
  ribs = cos(angle * 34)
  radii = vec2(length / 2, half_width * (0.65 + outward * 0.6))
  outline = ellipse(at, vec2(length / 2, 0), radii) + ribs * 0.008
  paint.fill(outline, hex(ink))

  blue = ramp([0x201080, 0x1850e0, 0x18b8f0, 0xb0fff0], outward * 1.25 - 0.05)
  paint.fill(
    outline + 0.02 + outward * outward * 0.11,
    blue.mix(hex(ink), smoothstep(0.7, 1, ribs) * 0.75),
  )

  spots = smoothstep(0.03, 0.012, abs(outline + 0.05)) * smoothstep(0, -0.6, ribs)
  paint.tint(spots * smoothstep(0.6, 0.75, outward), hex(0xffffff))
}

fn add_body(edit paint: Paint, at: Vec2) {
  paint.fill(taper(at, vec2(0, -0.1), vec2(0, 0.52), 0.075, 0.03), ramp([0x4a3a78, ink], at.x * 18))
  paint.fill(circle(at, vec2(0, -0.22), 0.065), hex(ink))
  paint.fill(taper(at, vec2(0.02, -0.25), vec2(0.17, -0.68), 0.008, 0.008), hex(ink))
  paint.fill(circle(at, vec2(0.175, -0.69), 0.026), hex(ink))
}
