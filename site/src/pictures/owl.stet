// An owl on a branch, in front of the full moon.
import shading { Rgb, Vec2, abs, cos, exp, floor, fract, sin, smoothstep, vec2 }
import ./paint { Paint, circle, clouds, ellipse, hex, ramp, stars, taper }

pub fn color_at(at: Vec2) -> Rgb {
  var paint = night(at)
  add_branch(edit paint, at)

  // The owl's left side is the mirror image of its right.
  mirrored = vec2(abs(at.x), at.y)
  add_body(edit paint, mirrored)
  add_head(edit paint, mirrored)
  paint.color
}

fn night(at: Vec2) -> Paint {
  from_moon = circle(at, vec2(0.12, -0.08), 0.86)
  mist = clouds(vec2(at.x * 1.5, at.y * 4) + 20) - 0.5
  var paint = Paint {
    color: ramp([0x0a0c30, 0x1c2a78, 0x1f6aa8, 0x4cc2c0], exp(from_moon * -1.9) + mist * 0.3),
  }

  paint.tint(stars(at), hex(0xe8f4ff))
  paint.fill(from_moon, ramp([0xfffbe0, 0xfdeeb0, 0xe0c58a], clouds(at * 4) * 2 - 0.6))
  paint
}

fn add_branch(edit paint: Paint, at: Vec2) {
  bent = vec2(at.x, at.y + sin(at.x * 2.4 + 3) * 0.05)
  bark = ramp([0x140a1c, 0x43243a], clouds(vec2(at.x * 5, bent.y * 30)))
  paint.fill(taper(bent, vec2(-1.7, 0.84), vec2(1.45, 0.74), 0.12, 0.03), bark)
  for k in 0..8 {
    stem = vec2(F32(k) * 0.2 + (if k < 4 { -1.45 } else { 0 }), 0.76)
    tip = stem + vec2(0.2, if k % 2 == 0 { -0.38 } else { 0.2 })
    middle = stem.mix(tip, 0.55)
    leaf = min(taper(at, stem, middle, 0.005, 0.06), taper(at, middle, tip, 0.06, 0.005))
    paint.fill(leaf, ramp([0x0c4a44, 0x58c070], (at - stem).length() * 2.2))
  }
}

fn add_body(edit paint: Paint, at: Vec2) {
  // The feathers overlap in staggered rows, like tiles on a roof.
  across = fract(at.x * 7 + floor(at.y * 9) * 0.5) - 0.5
  feather = smoothstep(0.5, 0.9, fract(at.y * 9) + across * across * 2)
  paint.fill(
    ellipse(at, vec2(0, 0.26), vec2(0.48, 0.54)),
    ramp([0xf7c070, 0xd9782e, 0x7a2e22], feather * 0.6 + at.x),
  )

  wing = max(ellipse(at, vec2(0, 0.24), vec2(0.56, 0.56)), circle(at, vec2(0.86, 0.24), 0.56))
  paint.fill(wing, ramp([0x8a3a28, 0x2e1020], 0.5 + sin(at.x * 50 + at.y * 14) * 0.35))
  paint.fill(taper(at, vec2(0.12, 0.74), vec2(0.11, 0.84), 0.035, 0.015), hex(0xffb020))
  paint.fill(taper(at, vec2(0.19, 0.72), vec2(0.21, 0.83), 0.035, 0.015), hex(0xffb020))
}

fn add_head(edit paint: Paint, at: Vec2) {
  ear = taper(at, vec2(0.3, -0.55), vec2(0.54, -0.86), 0.15, 0.01)
  paint.fill(
    min(ear, ellipse(at, vec2(0, -0.3), vec2(0.56, 0.42))),
    ramp([0x2e1020, 0x8a3a28], at.y + 0.9),
  )

  eye = vec2(0.235, -0.3)
  rays = cos((at.y - eye.y).atan2(at.x - eye.x) * 18) * 0.15
  paint.fill(circle(at, eye, 0.27), ramp([0xfff0d0, 0xe8964a], circle(at, eye, 0.18) * 8 + rays))
  paint.fill(circle(at, eye, 0.175), hex(0x1a0818))
  paint.fill(circle(at, eye, 0.145), ramp([0xff7a10, 0xffe040], (at.y - eye.y) * 4 + 0.5))
  paint.fill(circle(at, eye, 0.09), hex(0x06030c))
  paint.fill(circle(at, eye + vec2(0.04, -0.045), 0.028), hex(0xffffff))
  paint.fill(taper(at, vec2(0.02, -0.4), vec2(0.44, -0.58), 0.03, 0.055), hex(0x2e1020))
  paint.fill(taper(at, vec2(0, -0.18), vec2(0, 0.02), 0.06, 0.008), hex(0x241020))
}
