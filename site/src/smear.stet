// Smearing doesn't move any grain by itself. It gives some of them the wrong address for a while,
// and they swap their way there like any others.
import math { tau }
import shading { Vec2, direction, random, smoothstep, vec2 }
import ./grid { Cell, PerCell, cell_count, center }
import ./masonry { distance_to_line }
import ./tray { Grain, Tray }

pub const brush_radius: F32 = 12

// A grain remembers its own destination this many steps after it was last disturbed.
const daze_steps = 220

// `aims` and `dazed_until` are listed by grain. Times are counted in steps.
pub type Smear {
  aims: PerCell<Vec2> = List.filled(cell_count, Vec2.zero()),
  dazed_until: PerCell<Size> = List.filled(cell_count, 0),
  last_daze_ends: Size = 0,
  now: Size = 0,
}

pub fn Smear.new() -> Smear { Smear {} }

pub fn Smear.tick(edit self) { @now += 1 }

pub fn Smear.is_active(self) -> Bool { @now < @last_daze_ends }

// The cell that a grain is making for, if it's dazed.
pub fn Smear.aim_of(self, grain: Grain) -> Cell? {
  if @now < @dazed_until[grain] { grid.cell_near(@aims[grain]) } else { none }
}

fn Smear.daze(edit self, grain: Grain, aim: Vec2) {
  @aims[grain] = aim.max(Vec2.zero()).min(vec2(grid.width, grid.height))
  @last_daze_ends = @now + daze_steps
  @dazed_until[grain] = @last_daze_ends
}

// Drags the aims of the grains under the brush along with it.
pub fn Smear.drag(edit self, tray: Tray, from: Vec2, to: Vec2) {
  for cell, grain in tray.grains {
    // The tray is full, so for some grains to go far forward, most have to shuffle back a little.
    grip = smoothstep(0.6, 0.75, random(grain))
    aim = if @now < @dazed_until[grain] { @aims[grain] } else { center(cell) }
    if grip > 0 and distance_to_line(aim, from, to) < brush_radius {
      @daze(grain, dragged(aim, grip, from, to))
    }
  }
}

// The stroke is taken a cell at a time, so that a quick one drags as far as a slow one.
fn dragged(start: Vec2, grip: F32, from: Vec2, to: Vec2) -> Vec2 {
  parts = (to - from).length().ceil().to_int_clamped(1, 400)
  nudge = (to - from) / F32(parts)
  var aim = start
  for part in 0..parts {
    brush = from + nudge * F32(part)
    aim += nudge
      * (grip * 0.95 * smoothstep(brush_radius, brush_radius * 0.5, (aim - brush).length()))
  }

  aim
}

// Throws every grain some way off, in a direction of its own.
pub fn Smear.shake(edit self, tray: Tray) {
  for cell, grain in tray.grains {
    seed = 2 * (@now % 1000 * cell_count + grain)
    @daze(grain, center(cell) + direction(random(seed) * tau) * (random(seed + 1) * 50))
  }
}
