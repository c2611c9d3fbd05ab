// A lighthouse on its rock, under the northern lights.
import shading { Rgb, Vec2, abs, exp, fract, noise, sin, smoothstep, vec2 }
import ./paint { Paint, circle, clouds, hex, ramp, stars, taper }

const horizon: F32 = 0.5
const lamp: Vec2 = vec2(0.62, -0.52)

pub fn color_at(at: Vec2) -> Rgb {
  var paint = if at.y < horizon { sky(at) } else { sea(at) }
  add_beam(edit paint, at - lamp)
  add_tower(edit paint, at - lamp)

  rock_top = 0.46 + (at.x - 0.7).powi(2) * 0.75 + clouds(vec2(at.x * 6, 1)) * 0.14
  paint.fill((rock_top - at.y) * 0.7, ramp([0x05040e, 0x3a2c50], clouds(at * 7) * 1.8 - at.y))
  paint.color
}

fn sky(at: Vec2) -> Paint {
  var paint = Paint { color: ramp([0x080828, 0x142060, 0x3a2c8a, 0xc0508a], (at.y + 1) / 1.55) }
  paint.tint(stars(at), hex(0xffffff))

  // The curtain has a sharp hem, and fades upward in rays.
  above_hem = 0.12 + sin(at.x * 2.2 + 0.6) * 0.15 + sin(at.x * 5) * 0.04 - at.y
  rays = 0.55 + clouds(vec2(at.x * 11 + at.y * 2, 0)) * 0.9
  curtain = smoothstep(-0.07, 0.03, above_hem) * exp(-abs(above_hem) * 2.2) * rays
  paint.tint(curtain, ramp([0x90ffb0, 0x20d0a0, 0x2080d0, 0x8a40d0], above_hem * 1.3))
  paint
}

fn sea(at: Vec2) -> Paint {
  swell = noise(vec2(at.x * 4, at.y * 26 + sin(at.x * 9) * 0.7))
  Paint {
    color: ramp([0x061030, 0x0c3c70, 0x1890a0, 0xc8fff0], swell * swell * 0.9 + (1 - at.y) * 0.5),
  }
}

// Here and below, `at` is measured from the lamp.
fn add_beam(edit paint: Paint, at: Vec2) {
  spread = abs(at.y + at.x * 0.04) / (0.05 + abs(at.x) * 0.15)
  beam = smoothstep(1.05, 0.75, spread) * exp(abs(at.x) * -0.3)
  paint.tint(
    beam + exp(at.length() * -6),
    ramp([0xfffce8, 0xffe070, 0xffa840], abs(at.x) * 0.4 + spread * 0.25),
  )
}

fn add_tower(edit paint: Paint, at: Vec2) {
  (side, iron) = (abs(at.x), hex(0x140c24))
  half_width = 0.11 + at.y * 0.11
  is_red = fract((at.y + at.x * 0.35) * 2.7) < 0.5
  stripe = hex(if is_red { 0xe82c3c } else { 0xfff4e8 })
  paint.fill(
    max(side - half_width, 0.12 - at.y),
    stripe.mix(iron, smoothstep(-0.5, 1.6, at.x / half_width)),
  )

  paint.fill(taper(at, vec2(-0.16, 0.12), vec2(0.16, 0.12), 0.028, 0.028), iron)
  paint.fill(max(abs(side - 0.095) - 0.011, abs(at.y) - 0.11), iron)
  paint.fill(max(side * 0.8 - at.y * 0.7 - 0.19, at.y + 0.09), hex(0x6a1030))
  paint.fill(circle(at, vec2(0, -0.29), 0.025), iron)
  paint.fill(taper(at, vec2(0, 0.44), vec2(0, 0.5), 0.03, 0.03), iron)
}
