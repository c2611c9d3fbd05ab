import test_tabs { BrowserTab, TestColor, css, open_blank_tab, open_tab, role, wait }
import ./grid { Cell, cell_at }
import ./tray { Color }

with test_tabs

fn open_with_gpu() -> BrowserTab {
  tab = open_blank_tab()
  tab.add_gpu()
  tab.resize(1000, 640)
  tab.visit("/")
  wait(50ms)
  tab
}

// Drawing in software is slow, so only the last frames are drawn.
fn run_for(tab: BrowserTab, time: Duration) {
  tab.set_gpu_drawing(false)
  wait(time)
  tab.set_gpu_drawing(true)
  wait(40ms)
}

// The color on the screen at a place that's measured in cells.
fn color_at(tab: BrowserTab, x: F64, y: F64) -> TestColor {
  scale = tab.bounding_box(css("#tray")).width / F64(grid.width)
  tab.color_at(css("#tray"), x * scale, y * scale)
}

// Whether the middle of a cell has this color, give or take a bead's shading.
fn shows(tab: BrowserTab, cell: Cell, color: Color) -> Bool {
  seen = color_at(tab, F64(grid.column(cell)) + 0.5, F64(grid.row(cell)) + 0.5)
  wanted = [color >> 16, (color >> 8) & 255, color & 255]
  [seen.r - wanted[0], seen.g - wanted[1], seen.b - wanted[2]].all(gap => gap.abs() <= 16)
}

// These are spread over the tray.
const probes: List<Cell> = [
  cell_at(2, 2),
  cell_at(114, 50),
  cell_at(62, 85),
  cell_at(30, 40),
  cell_at(150, 100),
  cell_at(189, 117),
]

test "the page opens on the first picture, a grain to a cell" {
  set_time_limit(120s)
  tab = open_with_gpu()
  first = gallery.paint_all()[0].picture
  for cell in probes { expect shows(tab, cell, first[cell]) }
}

fn is_wall(tab: BrowserTab, x: F64, y: F64) -> Bool {
  seen = color_at(tab, x, y)
  seen.r == 255 and (seen.g - 249).abs() <= 2 and (seen.b - 236).abs() <= 2
}

test "the first walls are drawn, with their gates open" {
  set_time_limit(120s)
  tab = open_with_gpu()
  expect is_wall(tab, 10, 60) and is_wall(tab, 150, 60)
  expect not is_wall(tab, 33, 60) and not is_wall(tab, 10, 62)
}

test "a browser without WebGPU is told so" {
  tab = open_tab("/")
  expect tab.texts(role(:alert)) == ["This page needs a browser that has WebGPU."]
}

test "the grains set off" {
  set_time_limit(120s)
  tab = open_with_gpu()
  run_for(tab, 8s)
  first = gallery.paint_all()[0].picture
  expect probes.count(cell => shows(tab, cell, first[cell])) <= 1
}
