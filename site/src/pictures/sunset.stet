// A sailing boat under a low sun.
import shading { Rgb, Vec2, abs, exp, noise, sin, smoothstep, vec2 }
import ./paint { Paint, circle, clouds, ellipse, hex, ramp, taper }

const horizon: F32 = 0.3
const sun: Vec2 = vec2(0.3, -0.1)

pub fn color_at(at: Vec2) -> Rgb {
  var paint = if at.y < horizon { sky(at) } else { sea(at) }
  add_boat(edit paint, at - vec2(-0.62, 0.66))
  paint.color
}

fn sky(at: Vec2) -> Paint {
  lowness = (at.y + 1) / (horizon + 1) - abs(at.x - sun.x) * 0.1
  var paint = Paint {
    color: ramp([0x24145c, 0x68228a, 0xc9357f, 0xff6f55, 0xffb84d], lowness + 0.08),
  }

  paint.tint(exp(circle(at, sun, 0.3) * -3.5) * 0.7, hex(0xffd27a))
  paint.fill(circle(at, sun, 0.32), ramp([0xfffbe6, 0xffe08a], (at.y - sun.y) * 1.6 + 0.4))

  streaks =
    clouds(vec2(at.x * 1.3 + 4, at.y * 9)) - smoothstep(0.4, -0.1, circle(at, sun, 0.3)) * 0.17
  paint.tint(smoothstep(0.58, 0.7, streaks) * 0.75, ramp([0x8a3aa0, 0xff7f8a, 0xffd9a0], lowness))

  far_ridge =
    horizon - smoothstep(0.2, 1.5, abs(at.x - sun.x)) * (0.2 + clouds(vec2(at.x * 3, 2)) * 0.5)
  near_ridge =
    horizon - smoothstep(0.6, 1.7, abs(at.x - 0.1)) * (0.1 + clouds(vec2(at.x * 4, 9)) * 0.4)
  paint.fill(far_ridge - at.y, ramp([0x5a2380, 0x9a3580], at.y * 2 + 0.4))
  paint.fill(near_ridge - at.y, ramp([0x1c1048, 0x38185e], at.y * 3))
  paint
}

fn sea(at: Vec2) -> Paint {
  nearness = (at.y - horizon) / (1 - horizon)
  ripple = noise(vec2(at.x * (7 - nearness * 4), at.y * 42))
  var paint = Paint {
    color: ramp([0x35b0b0, 0x137c96, 0x0d4270, 0x081638], nearness * 0.85 + ripple * 0.2),
  }

  from_path = abs(at.x - sun.x + sin(at.y * 50) * 0.04) / (0.3 + nearness * 0.3)
  paint.tint(
    smoothstep(0.2, 0.55, ripple + 0.45 - from_path * 0.7 - nearness * 0.3),
    ramp([0xffe9a8, 0xff9a4d, 0xe0486e], nearness * 0.7 + from_path * 0.4),
  )
  paint
}

// `at` is measured from the foot of the mast.
fn add_boat(edit paint: Paint, at: Vec2) {
  up = -at.y
  mainsail = max(max(0.02 - at.x, 0.07 - up), at.x - (0.82 - up) * (0.36 + up * 0.35))
  jib = max(max(at.x + 0.025, 0.07 - up), -at.x - (0.7 - up) * 0.42)
  paint.fill(mainsail, ramp([0xffc9a0, 0xfff6e0], at.x * 4))
  paint.fill(jib, ramp([0xffb090, 0xd9608a], -at.x * 4))
  paint.fill(taper(at, vec2(0, 0), vec2(0, -0.85), 0.012, 0.008), hex(0x120a2a))
  paint.fill(max(ellipse(at, vec2(0, -0.03), vec2(0.38, 0.14)), up - 0.02), hex(0x0a0620))
}
