// How the grains look. A grain jumps from cell to cell, and its bead glides after it on the GPU.
// A bead is a square tile once it's delivered, and until then it's round, with a tail.
import gpu
import graphics { Fragment, RenderPass }
import shading { Quad, Rgb, Rgba, Vec2, exp, gray, mix, rgb, saturate, smoothstep, srgb, vec2 }
import ../grid { cell_count }
import ../reports { Report, is_delivered, place_in }
import ../tray { Picture }

// `rest` goes from 0 to 1 as the bead turns into a tile, and `spark` fades from 1 after that.
// `wake` lags far behind the bead, so it shows even a slow drift.
data Bead { color: Rgb, head: Vec2, tail: Vec2, wake: Vec2, rest: F32 = 1, spark: F32 = 0 }

// A wake is about this many steps behind its bead.
pub const wake_steps = 24

// They're listed by grain.
pub type Beads { items: gpu.Buffer<Bead> }

pub fn Beads.new(first: Picture, reports: [Report]) -> Beads {
  beads = List.filled_by(cell_count, grain => {
    place = place_in(reports[grain])
    Bead { color: srgb(first[grain]), head: place, tail: place, wake: place }
  })

  Beads { items: gpu.Buffer.of(beads) }
}

// Moves the beads after their grains. Their lag is counted in steps, so that at any speed a bead
// stays about a step behind its grain.
pub fn Beads.follow(edit self, reports: [Report], steps: F32, seconds: F32) {
  latest = gpu.Buffer.of(reports)
  (head_pull, tail_pull, wake_pull) =
    (1 - exp(-steps / 1.3), 1 - exp(-steps / 4), 1 - exp(-steps / wake_steps))
  @items.each((grain, edit bead) => {
    report = latest.items()[grain]
    bead.head = bead.head.mix(place_in(report), head_pull)
    bead.tail = bead.tail.mix(bead.head, tail_pull)
    bead.wake = bead.wake.mix(bead.head, wake_pull)
    bead.settle(is_delivered(report), seconds)
  })
}

// Puts each bead in its cell at once.
pub fn Beads.land(edit self, reports: [Report]) {
  latest = gpu.Buffer.of(reports)
  @items.each((grain, edit bead) => {
    report = latest.items()[grain]
    (bead.head, bead.tail) = (place_in(report), place_in(report))
    (bead.rest, bead.spark) = (if is_delivered(report) { 1 } else { 0 }, 0)
  })
}

// Puts each wake where its grain was a while ago, so that the currents show without a run-up.
pub fn Beads.set_wakes(edit self, earlier: [Report]) {
  places = gpu.Buffer.of(earlier)
  @items.each((grain, edit bead) => bead.wake = place_in(places.items()[grain]))
}

// A grain often passes through its destination, so a bead takes a moment to believe it.
fn Bead.settle(edit self, is_home: Bool, seconds: F32) {
  rest = saturate(@rest + seconds * (if is_home { 3 } else { -10 }))
  @spark = if @rest < 1 and rest == 1 { 1 } else { @spark * exp(seconds * -5) }
  @rest = rest
}

// `pixel_size` is the size of one of the screen's pixels, in cells.
pub fn Beads.draw(self, edit pass: RenderPass, pixel_size: F32, shows_currents: Bool) {
  // A blot of each bead's color lies under them all, so that no black holes open between them.
  pass.draw_quads(
    @items,
    :replace,
    bead => Quad.square(bead.head, mix(0.95, 0.5, bead.rest)),
    (_, bead) => (bead.tint(shows_currents) * 0.42).opaque(),
  )

  // The quick ones go on top, so that a stream shows against the crowd that it's passing through.
  for is_quick in [false, true] {
    pass.draw_quads(
      @items,
      :alpha,
      bead => if (bead.speed() > 0.5) == is_quick {
        bead.quad()
      } else {
        Quad.square(bead.head, 0)
      },
      (pixel, bead) => bead.shade(bead.tint(shows_currents), pixel, pixel_size),
    )
  }
}

// This is 0 for a bead that's only being jostled, and 1 for one that moves at nearly every step.
fn Bead.speed(self) -> F32 { smoothstep(0.7, 2.2, (@head - @tail).length()) }

fn Bead.streak(self) -> Vec2 { (@tail - @head) * @speed() }

fn Bead.quad(self) -> Quad {
  if @speed() > 0.01 { Quad.stroke(@head, @head + @streak(), 0.6) } else { Quad.square(@head, 0.6) }
}

// To show the currents, the picture is dimmed to gray, and each moving bead takes a hue from its
// heading: red is right, yellow-green is down, cyan is left and violet is up.
fn Bead.tint(self, shows_currents: Bool) -> Rgb {
  if not shows_currents { return @color }
  drift = @head - @wake
  heading = drift.normalize_or_zero()
  hue = rgb(heading.x, heading.dot(vec2(-0.5, 0.87)), heading.dot(vec2(-0.5, -0.87))) * 0.4 + 0.6
  dimmed = gray(0.003 + (@color.r + @color.g + @color.b) * 0.02)
  dimmed.mix(hue * hue, smoothstep(0, 13, drift.length()).powi(2))
}

fn Bead.shade(self, color: Rgb, pixel: Fragment, pixel_size: F32) -> Rgba {
  from_head = pixel.position_2d() - @head
  streak = @streak()
  along = saturate(from_head.dot(streak) / (streak.length_squared() + 0.001))
  offset = from_head - streak * along

  // A circle is a square whose corners are rounded as far as they'll go.
  corner = mix(0.52, 0.2, @rest)
  outside = (offset.abs() - (0.52 - corner)).max(Vec2.zero()).length() - corner + along * 0.3
  coverage = smoothstep(pixel_size * 0.7, pixel_size * -0.7, outside) * (1 - along * along * 0.7)

  // The light comes from the top left.
  shine = 1.04 - offset.dot(vec2(0.5, 0.8)) * mix(0.6, 0.22, @rest) + @speed() * 0.2
  (color * (shine + @spark * 1.5)).with_alpha(coverage)
}
