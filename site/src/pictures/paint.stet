// What the pictures are painted with. Each picture is a function from a point to a color. Points
// are measured from the middle, with y running from -1 at the top to 1 at the bottom.
import shading { Rgb, Vec2, noise, random, rgb, saturate, smoothstep, vec2 }
import ../grid
import ../tray { Color, Picture }

const cell_size: F32 = 2 / F32(grid.height)

// Colors here are mixed as CSS mixes them, and not as amounts of light, which keeps gradients rich.
pub fn hex(color: Color) -> Rgb {
  rgb(F32(color >> 16), F32((color >> 8) & 255), F32(color & 255)) / 255
}

// A gradient through evenly spaced colors, as `t` goes from 0 to 1.
pub fn ramp(stops: [Color], t: F32) -> Rgb {
  require stops.size >= 2

  place = saturate(t) * F32(stops.size - 1)
  index = place.floor().to_int_clamped(0, stops.size - 2)
  hex(stops[index]).mix(hex(stops[index + 1]), place - F32(index))
}

// The paint on one point, which is built up from the background to the foreground.
pub data Paint { color: Rgb }

// Covers the point if it's inside a shape. A shape is given by the point's distance from its
// outline, which is negative inside.
pub fn Paint.fill(edit self, distance: F32, color: Rgb) {
  @tint(smoothstep(0.6 * cell_size, -0.6 * cell_size, distance), color)
}

pub fn Paint.tint(edit self, amount: F32, color: Rgb) {
  @color = @color.mix(color, saturate(amount))
}

pub fn circle(at: Vec2, center: Vec2, radius: F32) -> F32 { (at - center).length() - radius }

// This is only exact near the outline, which is where it matters.
pub fn ellipse(at: Vec2, center: Vec2, radii: Vec2) -> F32 {
  (((at - center) / radii).length() - 1) * min(radii.x, radii.y)
}

// A line with round ends, whose radius changes evenly along it.
pub fn taper(at: Vec2, from: Vec2, to: Vec2, from_radius: F32, to_radius: F32) -> F32 {
  along = saturate((at - from).dot(to - from) / (to - from).length_squared())
  circle(at, from.mix(to, along), from_radius + (to_radius - from_radius) * along)
}

// Noise at three scales, from 0 to 1.
pub fn clouds(at: Vec2) -> F32 {
  noise(at) * 0.57 + noise(at * 2.1 + 17) * 0.29 + noise(at * 4.3 + 41) * 0.14
}

// How bright a star is at this point, which is 0 nearly everywhere.
pub fn stars(at: Vec2) -> F32 {
  cell = grid.cell_near(at / cell_size + vec2(grid.width, grid.height) / 2)
  smoothstep(0.985, 1, random(cell + 77_000))
}

pub fn picture_of(color_at: fn(Vec2) -> Rgb) -> Picture {
  List.filled_by(grid.cell_count, cell => {
    at = (grid.center(cell) - vec2(grid.width, grid.height) / 2) * cell_size

    // As in real sand, no two grains are quite the same shade.
    color = color_at(at) * 255 + (random(cell) - 0.5) * 3
    (byte(color.r) << 16) | (byte(color.g) << 8) | byte(color.b)
  })
}

fn byte(level: F32) -> u32 { u32(level.round().to_int_clamped(0, 255)) }

expect ramp([0x000000, 0xff0000, 0xffffff], 0.5) == rgb(1, 0, 0)

expect picture_of(at => if at.x < 0 { rgb(2, -1, -1) } else { rgb(-1, -1, 2) })[95..97]
  == [0xff0000, 0x0000ff]
