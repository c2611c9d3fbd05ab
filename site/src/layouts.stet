// Ready-made walls. None of them walls any grain off.
import math { tau }
import shading { Vec2, direction, vec2 }
import ./grid
import ./masonry { build }
import ./walls { Walls }

pub table Layout | title: Str {
  gates          | "Gates"
  rings          | "Rings"
  funnel         | "Funnel"
  arches         | "Arches"
  pinwheel       | "Pinwheel"
  maze           | "Maze"
  open           | "No walls"
}

const middle: Vec2 = vec2(grid.width, grid.height) / 2

// This many make each part of a curve shorter than a cell.
const curve_parts = 300

pub fn Layout.walls(self) -> Walls {
  var walls = Walls()
  match self {
    :gates => add_gates(edit walls)
    :rings => add_rings(edit walls)
    :funnel => add_funnel(edit walls)
    :arches => add_arches(edit walls)
    :pinwheel => add_pinwheel(edit walls)
    :maze => add_maze(edit walls)
    :open => {}
  }

  walls
}

// Knows a layout by its walls.
pub type Catalog { walls: List<Walls> }
  claim @walls.size == Layout.all.size
    and every layout: Layout { @walls[Int(layout)] == layout.walls() }

pub fn Catalog.new() -> Catalog { Catalog { walls: Layout.all.map(layout => layout.walls()) } }

pub fn Catalog.layout_with(self, walls: Walls) -> Layout? {
  claim if result is some(layout) {
    walls == layout.walls()
  } else {
    every layout: Layout { walls != layout.walls() }
  }

  Layout.all.first_where(layout => @walls[Int(layout)] == walls)
}

// Builds along a curve, which is given by its offset from the middle as `t` goes from 0 to 1.
fn add_curve(edit walls: Walls, offset: fn(F32) -> Vec2) {
  for k in 0..curve_parts {
    build(
      edit walls,
      middle + offset(F32(k) / curve_parts),
      middle + offset(F32(k + 1) / curve_parts),
    )
  }
}

fn add_gates(edit walls: Walls) {
  for (from, to) in [(0, 26), (40, 89), (103, 152), (166, 192)] {
    build(edit walls, vec2(F32(from), middle.y), vec2(F32(to), middle.y))
  }
}

fn add_rings(edit walls: Walls) {
  for k in 0..4 {
    add_curve(edit walls, t => direction((F32(k) + 0.1 + t * 0.8) * tau / 4) * 48)
    add_curve(edit walls, t => direction((F32(k) + 0.67 + t * 0.66) * tau / 4) * 24)
  }
}

fn add_funnel(edit walls: Walls) {
  for side in [vec2(1, 1), vec2(-1, 1)] {
    add_curve(edit walls, t => vec2(14 + t * 82, (t * 3).tanh() * 26 * t.sqrt()) * side)
  }
}

fn add_arches(edit walls: Walls) {
  for row in 0..3 {
    for column in 0..5 - row % 2 {
      center = vec2(F32(column * 38 + row % 2 * 19 - 76), F32(row * 35 - 29))
      add_curve(edit walls, t => center + direction(t * tau / -2) * 12)
    }
  }
}

fn add_pinwheel(edit walls: Walls) {
  for k in 0..5 {
    add_curve(
      edit walls,
      t => direction(F32(k) * tau / 5 + t * 1.3) * (14 + t * 40) * vec2(1.35, 1),
    )
  }
}

// Each line is from (x, y) to (x, y), in squares of 24 cells.
const maze_lines = [
  [1, 1, 3, 1], [1, 1, 1, 2], [0, 3, 2, 3], [2, 2, 2, 3], [1, 4, 3, 4], [3, 2, 3, 4],
  [4, 0, 4, 1], [4, 4, 4, 5], [5, 1, 5, 3], [5, 1, 7, 1], [6, 2, 8, 2], [6, 2, 6, 3],
  [5, 4, 7, 4], [7, 3, 7, 4],
]

fn add_maze(edit walls: Walls) {
  for line in maze_lines {
    build(edit walls, vec2(F32(line[0]), F32(line[1])) * 24, vec2(F32(line[2]), F32(line[3])) * 24)
  }
}
