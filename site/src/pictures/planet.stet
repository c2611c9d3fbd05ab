// A ringed planet and its moon, in a nebula.
import shading { Rgb, Vec2, direction, noise, saturate, smoothstep, sqrt, vec2, vec3 }
import ./paint { Paint, circle, clouds, hex, ramp, stars }

const radius: F32 = 0.62
const moon: Vec2 = vec2(-1.12, -0.55)

pub fn color_at(at: Vec2) -> Rgb {
  var paint = nebula(at)
  craters = ramp([0xe8fcff, 0x78b8d8], clouds(at * 14) * 2 - 0.5)
  paint.fill(circle(at, moon, 0.18), lit(craters, (at - moon) / 0.18))

  // The far half of the rings is behind the planet, and the near half is in front.
  tilted = at.rotate(direction(0.33))
  if tilted.y < 0 { add_rings(edit paint, tilted) }
  paint.fill(at.length() - radius, lit(cloud_bands(tilted), at / radius))
  if tilted.y >= 0 { add_rings(edit paint, tilted) }
  paint.color
}

fn nebula(at: Vec2) -> Paint {
  swirl = vec2(clouds(at * 1.5 + 3), clouds(at * 1.5 + 11))
  gas = clouds(at * 1.1 + swirl * 1.6 + 50) * 1.9 - 0.45
  warm = ramp([0x06041a, 0x34106a, 0x9a2090, 0xff6aa0], gas)
  cool = ramp([0x04061a, 0x10287a, 0x1478b0, 0x50e0d0], gas)
  var paint = Paint { color: cool.mix(warm, smoothstep(-0.7, 0.7, at.x + at.y * 0.8)) }
  paint.tint(stars(at), hex(0xffffff))
  paint
}

fn cloud_bands(at: Vec2) -> Rgb {
  latitude = at.y + at.x * at.x * 0.25 + clouds(at * vec2(4, 9)) * 0.06
  ramp([0xc8402c, 0xf58a3c, 0xffc878, 0xfff4d8], noise(vec2(latitude * 11, 0.5)) * 1.5 - 0.15)
}

// Shades a ball whose radius is 1, and which is lit from the top left.
fn lit(color: Rgb, at: Vec2) -> Rgb {
  normal = vec3(at.x, at.y, sqrt(saturate(1 - at.length_squared())))
  hex(0x140828).mix(color, smoothstep(-0.25, 0.65, normal.dot(vec3(-0.6, -0.45, 0.66))))
}

fn add_rings(edit paint: Paint, at: Vec2) {
  distance = vec2(at.x, at.y * 3.6).length()
  inner = smoothstep(0.8, 0.85, distance) * smoothstep(1.17, 1.13, distance)
  outer = smoothstep(1.21, 1.25, distance) * smoothstep(1.45, 1.41, distance)
  paint.tint(
    inner + outer,
    ramp([0xd89060, 0xffdca0, 0xfffaf0], noise(vec2(distance * 16, 3.5)) * 1.3),
  )
}
