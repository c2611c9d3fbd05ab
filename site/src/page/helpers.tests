// What the page's tests share. A helper that only one file needs is at the top of that file.
import colors
import math { tau }
import palette { Palette }
import test_tabs { BoundingBox, BrowserTab, TestColor, becomes_true, css, open_blank_tab, wait }
import ../grid { Cell, cell_at }
import ../matching
import ../pictures/gallery
import ../tray { Color, Grain, Picture }

// ## Opening the page

pub fn open_with_gpu(has_touch: Bool = false) -> BrowserTab {
  tab = open_blank_tab()
  if has_touch { tab.add_touch_screen() }
  tab.add_gpu()
  tab.resize(1200, 700)
  tab.set_frame_rate(30)
  tab.set_gpu_drawing(false)
  tab.visit("/")
  wait(200ms)
  tab
}

pub fn open_phone(across: Int, down: Int) -> BrowserTab {
  tab = open_with_gpu(has_touch: true)
  tab.resize(across, down, pixel_ratio: 4)
  tab
}

// The page, paused when this many steps have been made by hand.
pub fn open_at(step: Int) -> BrowserTab {
  tab = open_with_gpu()
  press_times(tab, ".", step)
  expect step_count(tab) == "Step {step} of {step}"
  tab
}

// ## Where things are

pub fn tray_box(tab: BrowserTab) -> BoundingBox { tab.bounding_box(css("#tray")) }

// The width of a cell on the screen, in pixels.
pub fn cell_size(tab: BrowserTab) -> F64 { tray_box(tab).width / F64(grid.width) }

// ## Pointing and typing

// The places are measured in cells.
pub fn point_at(tab: BrowserTab, x: F64, y: F64) {
  scale = cell_size(tab)
  tab.point_at(css("#tray"), x * scale, y * scale)
}

pub fn drag(tab: BrowserTab, from: (F64, F64), to: (F64, F64)) {
  point_at(tab, from.0, from.1)
  tab.pointer_down()
  point_at(tab, to.0, to.1)
  tab.pointer_up()
}

pub fn press_times(tab: BrowserTab, key: Str, times: Int) {
  for _ in 0..times { tab.press(key) }
}

// Moves the focus on, as someone with no pointer would, until it gets to the tray.
pub fn tab_to_tray(tab: BrowserTab) {
  for _ in 0..40 {
    if not tab.is_focused(css("#tray")) { tab.press("tab") }
  }

  expect tab.is_focused(css("#tray"))
}

// ## What the page says

pub fn title(tab: BrowserTab) -> Text { tab.texts(css(".headline h2")).join("") }

pub fn summary(tab: BrowserTab) -> Text { tab.texts(css("#summary")).join("") }

// The count is right by the next frame.
pub fn step_count(tab: BrowserTab) -> Text {
  wait(34ms)
  tab.texts(css("#count")).join("")
}

pub fn slider_at(tab: BrowserTab) -> Int {
  wait(34ms)
  tab.value("Time").to_int() else panic("a slider holds a number")
}

pub fn chosen_layouts(tab: BrowserTab) -> List<Text> {
  wait(100ms)
  tab.texts(css(`.layouts [aria-pressed="true"]`))
}

pub fn is_skipping(tab: BrowserTab) -> Bool {
  tab.attribute("Skip to the end", "aria-pressed") == "true"
}

// Waits for the skip that has just been asked for to end.
pub fn summary_after_skip(tab: BrowserTab) -> Text {
  wait(34ms)
  expect becomes_true(10s, () => not is_skipping(tab))
  summary(tab)
}

// ## What the tray shows

// Drawing in software is slow, so a frame is only drawn when a test is about to look at it.
pub fn draw_frame(tab: BrowserTab) {
  tab.set_gpu_drawing(true)
  wait(34ms)
  tab.set_gpu_drawing(false)

  // On a blank canvas, every test that something has gone would pass.
  expect color_at(tab, 96.5, 30.5).b > 0
}

// The color on the screen at a place that's measured in cells.
pub fn color_at(tab: BrowserTab, x: F64, y: F64) -> TestColor {
  scale = cell_size(tab)
  tab.color_at(css("#tray"), x * scale, y * scale)
}

// Whether the middle of a cell has this color, give or take a bead's shading.
pub fn shows(tab: BrowserTab, cell: Cell, color: Color) -> Bool {
  seen = color_at(tab, F64(grid.column(cell)) + 0.5, F64(grid.row(cell)) + 0.5)
  wanted = [color >> 16, (color >> 8) & 255, color & 255]
  [seen.r - wanted[0], seen.g - wanted[1], seen.b - wanted[2]].all(gap => gap.abs() <= 16)
}

// These are spread over the tray.
pub const probes: List<Cell> = [
  cell_at(2, 2),
  cell_at(114, 50),
  cell_at(62, 85),
  cell_at(30, 40),
  cell_at(150, 100),
  cell_at(189, 117),
]

pub fn expect_picture(tab: BrowserTab, picture: Picture) {
  for cell in probes { expect shows(tab, cell, picture[cell]) }
}

// The colors at twenty places all over the tray, both in the middles of cells and between them.
pub fn sample(tab: BrowserTab) -> List<TestColor> {
  draw_frame(tab)
  List.filled_by(20, k => color_at(tab, 4.5 + F64(k) * 9.3, 3.5 + F64(k * 37 % 113)))
}

pub fn is_wall(tab: BrowserTab, x: F64, y: F64) -> Bool {
  seen = color_at(tab, x, y)
  seen.r == 255 and (seen.g - 249).abs() <= 2 and (seen.b - 236).abs() <= 2
}

// The headline's warning color, as the build works it out from style.css.
const style: Str = embed "../../style.css"
expect style.contains("@palette \{ color: #f5b04c; gray: cool }")
const warning = Palette(colors.rgb(0xf5, 0xb0, 0x4c), gray: :cool).color(:warning, :dark)

pub fn is_marked(tab: BrowserTab, x: F64, y: F64) -> Bool {
  seen = color_at(tab, x, y)
  [seen.r - warning.red(), seen.g - warning.green(), seen.b - warning.blue()].all(
    gap => gap.abs() <= 1
  )
}

pub fn is_gold(color: TestColor) -> Bool { color.r > 235 and 180 < color.g < 215 and color.b < 110 }

pub fn is_white(color: TestColor) -> Bool { min(color.r, min(color.g, color.b)) > 235 }

// How many of sixteen places on a circle are white.
pub fn white_count(tab: BrowserTab, x: F64, y: F64, radius: F64) -> Int {
  List
    .filled_by(16, k => F64(k) * tau / 16)
    .count(angle => is_white(color_at(tab, x + radius * angle.cos(), y + radius * angle.sin())))
}

// Looks at twenty places across the tray.
pub fn colored_count(tab: BrowserTab) -> Int {
  List.filled_by(20, k => color_at(tab, F64(k) * 9 + 10, 45)).count(seen => {
    max(seen.r, max(seen.g, seen.b)) - min(seen.r, min(seen.g, seen.b)) > 30
  })
}

// ## The pictures

pub fn picture_of(exhibit: Int) -> Picture { gallery.paint_all()[exhibit].picture }

// Each grain's destination, when one exhibit turns into another.
pub fn destinations(first: Int, second: Int) -> List<Cell> {
  exhibits = gallery.paint_all()
  matching.destinations(exhibits[first].picture, exhibits[second].picture)
}

// The middle of a grain's destination on a fresh page, measured in cells.
pub fn opening_destination(grain: Grain) -> (F64, F64) {
  middle = grid.center(destinations(0, 1)[grain])
  (F64(middle.x), F64(middle.y))
}

// What the tray shows once one exhibit has turned into another.
pub fn finished(first: Int, second: Int) -> Picture {
  grain_colors = picture_of(first)
  var shown = List.filled(grid.cell_count, Color(0))
  for grain, cell in destinations(first, second) { shown[cell] = grain_colors[grain] }
  shown
}

// A square BMP file, blue on the left and orange on the right. Its first and last rows are green.
pub fn square_photo() -> List<u8> {
  side = 64
  var file: List<u8> = ['B', 'M']
  for field in [54 + 3 * side * side, 0, 54, 40, side, side, 0x18_0001, 0, 0, 0, 0, 0, 0] {
    file.put_le32(u32(field))
  }

  for y in 0..side {
    for x in 0..side {
      color = if y < 8 or y >= side - 8 {
        0x00ff00
      } else if x < side / 2 {
        0x2040a0
      } else {
        0xe09030
      }

      file.extend([u8.wrap(color), u8.wrap(color >> 8), u8.wrap(color >> 16)])
    }
  }

  file
}
