import colors
import math { tau }
import palette { Palette }
import random
import test_tabs {
  BoundingBox, BrowserTab, TestColor, becomes_true, css, open_blank_tab, open_tab, role, wait,
}
import ./commands { Tool }
import ./grid { Cell, cell_at }
import ./matching
import ./pictures/gallery
import ./tray { Color }
import ./world { World }

with test_tabs

fn open_with_gpu(has_touch: Bool = false) -> BrowserTab {
  tab = open_blank_tab()
  if has_touch { tab.add_touch_screen() }
  tab.add_gpu()
  tab.resize(1200, 700)
  tab.set_frame_rate(30)
  tab.set_gpu_drawing(false)
  tab.visit("/")
  wait(200ms)
  tab
}

// Drawing in software is slow, so a frame is only drawn when a test is about to look at it.
fn draw_frame(tab: BrowserTab) {
  tab.set_gpu_drawing(true)
  wait(34ms)
  tab.set_gpu_drawing(false)

  // On a blank canvas, every test that something has gone would pass.
  expect color_at(tab, 96.5, 30.5).b > 0
}

// The color on the screen at a place that's measured in cells.
fn color_at(tab: BrowserTab, x: F64, y: F64) -> TestColor {
  scale = tab.bounding_box(css("#tray")).width / F64(grid.width)
  tab.color_at(css("#tray"), x * scale, y * scale)
}

// Whether the middle of a cell has this color, give or take a bead's shading.
fn shows(tab: BrowserTab, cell: Cell, color: Color) -> Bool {
  seen = color_at(tab, F64(grid.column(cell)) + 0.5, F64(grid.row(cell)) + 0.5)
  wanted = [color >> 16, (color >> 8) & 255, color & 255]
  [seen.r - wanted[0], seen.g - wanted[1], seen.b - wanted[2]].all(gap => gap.abs() <= 16)
}

// These are spread over the tray.
const probes: List<Cell> = [
  cell_at(2, 2),
  cell_at(114, 50),
  cell_at(62, 85),
  cell_at(30, 40),
  cell_at(150, 100),
  cell_at(189, 117),
]

test "the page opens on the first picture, a grain to a cell" {
  set_time_limit(240s)
  tab = open_with_gpu()
  first = gallery.paint_all()[0].picture
  draw_frame(tab)
  for cell in probes { expect shows(tab, cell, first[cell]) }
}

fn is_wall(tab: BrowserTab, x: F64, y: F64) -> Bool {
  seen = color_at(tab, x, y)
  seen.r == 255 and (seen.g - 249).abs() <= 2 and (seen.b - 236).abs() <= 2
}

test "the first walls are drawn, with their gates open" {
  set_time_limit(240s)
  tab = open_with_gpu()
  draw_frame(tab)
  expect is_wall(tab, 10, 60) and is_wall(tab, 150, 60)
  expect not is_wall(tab, 33, 60) and not is_wall(tab, 10, 62)
}

// The places are measured in cells.
fn point_at(tab: BrowserTab, x: F64, y: F64) {
  scale = tab.bounding_box(css("#tray")).width / F64(grid.width)
  tab.point_at(css("#tray"), x * scale, y * scale)
}

fn drag(tab: BrowserTab, from: (F64, F64), to: (F64, F64)) {
  point_at(tab, from.0, from.1)
  tab.pointer_down()
  point_at(tab, to.0, to.1)
  tab.pointer_up()
}

test "dragging draws a wall, the gap tool opens it, and a layout replaces it" {
  set_time_limit(240s)
  tab = open_with_gpu()
  drag(tab, (30.0, 10.0), (30.0, 50.0))
  point_at(tab, 60, 50)
  draw_frame(tab)
  expect is_wall(tab, 30, 20) and is_wall(tab, 30, 40) and not is_wall(tab, 45, 50)

  tab.press("g")
  expect tab.texts(css(".hint")) == ["Drag across a wall to open a gap."]
  drag(tab, (20.0, 20.0), (40.0, 20.0))
  draw_frame(tab)
  expect not is_wall(tab, 30, 20) and is_wall(tab, 30, 40)

  // The brush is a white ring round the pointer.
  expect color_at(tab, 44, 20).b > 220 and color_at(tab, 42, 20).b < 180

  tab.click("Maze")
  draw_frame(tab)
  expect not is_wall(tab, 30, 40) and is_wall(tab, 48, 24)
}

fn chosen_layouts(tab: BrowserTab) -> List<Text> {
  wait(100ms)
  tab.texts(css(`.layouts [aria-pressed="true"]`))
}

test "a layout is shown as chosen while its walls are the ones that stand" {
  set_time_limit(240s)
  tab = open_with_gpu()
  expect chosen_layouts(tab) == ["Gates"]
  tab.click("Maze")
  expect chosen_layouts(tab) == ["Maze"]
  drag(tab, (10.0, 5.0), (20.0, 5.0))
  expect chosen_layouts(tab).is_empty()

  // Rubbing that wall out leaves the maze again.
  tab.click("Gap")
  drag(tab, (10.0, 5.0), (20.0, 5.0))
  expect chosen_layouts(tab) == ["Maze"]
  tab.click("No walls")
  expect chosen_layouts(tab) == ["No walls"]
}

// The page hears a press in the middle of the tray, and never its release, as if a menu took that.
fn lose_a_release(tab: BrowserTab) { tab.fire_event(css("#tray"), "pointerdown") }

test "a mouse whose release was swallowed doesn't go on drawing" {
  set_time_limit(240s)
  tab = open_with_gpu()
  lose_a_release(tab)
  point_at(tab, 96, 20)
  expect chosen_layouts(tab) == ["Gates"]
}

test "whichever releases are lost, the mouse builds just where it's dragged" {
  set_time_limit(240s)
  tab = open_with_gpu()
  tab.click("Pause")
  point_at(tab, 50, 20)
  var rng = random.new(1), x = 50.0
  for _ in 0..60 {
    is_drag = rng.chance(0.2)
    if rng.chance(0.5) { lose_a_release(tab) }
    is_held = is_drag or rng.chance(0.5)
    if is_held { tab.pointer_down() } else { x = F64(20 + rng.below(100)) }
    point_at(tab, x + (if is_drag { 10 } else { 0.1 }), 20)
    if is_held { tab.pointer_up() }
    expect chosen_layouts(tab).is_empty() == is_drag

    // Rubbing out just what was dragged leaves the layout as it was.
    if is_drag {
      tab.press("g")
      drag(tab, (x + 10, 20.0), (x, 20.0))
      tab.press("w")
      expect chosen_layouts(tab) == ["Gates"]
    }
  }
}

// Moves the focus on, as someone with no pointer would, until it gets to the tray.
fn tab_to_tray(tab: BrowserTab) {
  for _ in 0..40 {
    if not tab.is_focused(css("#tray")) { tab.press("tab") }
  }

  expect tab.is_focused(css("#tray"))
}

fn press_times(tab: BrowserTab, key: Str, times: Int) {
  for _ in 0..times { tab.press(key) }
}

test "a wall can be drawn with only the keyboard" {
  set_time_limit(240s)
  tab = open_with_gpu()
  hint = "Arrows move the brush, and Shift drags it."
  expect not tab.is_visible(hint)
  tab_to_tray(tab)
  expect tab.is_visible(hint)

  // The brush starts in the middle, and moves two cells at a time.
  press_times(tab, "up", 5)
  press_times(tab, "shift+left", 10)
  draw_frame(tab)
  expect is_wall(tab, 86, 50) and not is_wall(tab, 96, 55)
}

test "a mouse that leaves the tray after a lost release doesn't lock the keyboard out" {
  set_time_limit(240s)
  tab = open_with_gpu()
  point_at(tab, 50, 20)
  lose_a_release(tab)
  tab.hover("Shake")
  tab_to_tray(tab)
  tab.press("shift+up")
  expect chosen_layouts(tab).is_empty()
}

test "every tool works with only the keyboard" {
  set_time_limit(480s)
  tab = open_with_gpu()
  tab.press_in("Go on to the next picture", "space")
  for tool in Tool.all {
    // The picture is finished, and has a wall across its middle.
    for label in ["Start from Sunset", "Turn into Sunset", "Gates"] { tab.press_in(label, "enter") }
    tab_to_tray(tab)
    tab.press(tool.key)

    // This drags from the middle to (116, 60), and then takes the brush away.
    press_times(tab, "shift+right", 10)
    press_times(tab, "left", 10)
    wait(2500ms)
    draw_frame(tab)
    expect is_wall(tab, 99, 60) == (tool == :wall)
    expect is_wall(tab, 110, 60) == (tool != :gap)
    expect (summary(tab) != "Every pixel delivered") == (tool == :smear)
    expect is_gold(color_at(tab, 116.5, 63.5)) == (tool == :follow)
  }
}

test "a gap that's one cell wide can be seen" {
  set_time_limit(240s)
  tab = open_with_gpu()
  drag(tab, (30.0, 10.0), (30.0, 30.0))
  drag(tab, (30.0, 31.0), (30.0, 50.0))
  point_at(tab, 5, 5)
  draw_frame(tab)
  expect is_wall(tab, 30, 29) and is_wall(tab, 30, 32)

  // The sky there has little green, and a rail has a lot.
  for y in [30.3, 30.5, 30.7] { expect color_at(tab, 30, y).g < 120 }
}

test "a second finger doesn't join in a stroke" {
  set_time_limit(240s)
  tab = open_with_gpu()
  scale = tab.bounding_box(css("#tray")).width / F64(grid.width)
  tab.finger_down(css("#tray"), 20 * scale, 20 * scale)
  tab.finger_down(css("#tray"), 100 * scale, 20 * scale, finger: 2)
  tab.finger_move(css("#tray"), 100 * scale, 40 * scale, finger: 2)
  tab.finger_move(css("#tray"), 20 * scale, 40 * scale)
  draw_frame(tab)
  expect is_wall(tab, 20, 30) and not is_wall(tab, 100, 30) and not is_wall(tab, 60, 20)
}

// What the tray shows once one exhibit has turned into another.
fn finished(first: Int, second: Int) -> List<Color> {
  exhibits = gallery.paint_all()
  var shown = List.filled(grid.cell_count, Color(0))
  for grain, cell in matching.destinations(exhibits[first].picture, exhibits[second].picture) {
    shown[cell] = exhibits[first].picture[grain]
  }

  shown
}

fn summary(tab: BrowserTab) -> Text { tab.texts(css("#summary")).join("") }

test "the chosen picture emerges in the first one's colors, and heals after a smear" {
  set_time_limit(480s)
  tab = open_with_gpu()
  for label in [
    "Start from Planet",
    "Turn into Sunflower",
    "No walls",
    "Fast",
    "Go on to the next picture",
  ] {
    tab.click(label)
  }

  draw_frame(tab)
  expect tab.texts(css(".headline"))
    == ["Planet into Sunflower 23,040 grains, each with an address"]
  planet = gallery.paint_all()[3].picture
  for cell in probes { expect shows(tab, cell, planet[cell]) }

  wait(2s)
  expect summary(tab).starts_with("On their way, with ")
  expect becomes_true(20s, () => summary(tab).ends_with(" of 23,040 delivered"))
  expect becomes_true(20s, () => summary(tab) == "Every pixel delivered")
  wait(4s)
  draw_frame(tab)
  wanted = finished(3, 4)
  for cell in probes { expect shows(tab, cell, wanted[cell]) }

  // This drags the flower's dark middle out over its petals.
  tab.click("Smear")
  drag(tab, (96.0, 55.0), (140.0, 55.0))
  wait(500ms)
  draw_frame(tab)
  petals = List.filled_by(12, k => cell_at(122 + k, 55))
  expect petals.count(cell => shows(tab, cell, wanted[cell])) <= 6
  expect becomes_true(20s, () => summary(tab) == "Every pixel delivered")
}

test "a grain that's followed has a ring round it, a trail, and a target on its destination" {
  set_time_limit(240s)
  exhibits = gallery.paint_all()
  destination =
    grid.center(matching.destinations(exhibits[0].picture, exhibits[1].picture)[cell_at(62, 85)])
  tab = open_with_gpu()
  tab.click("Follow")
  drag(tab, (62.5, 85.5), (62.5, 85.5))
  point_at(tab, 5, 5)
  draw_frame(tab)
  expect is_white(color_at(tab, 62.5, 85.5 + 2.2))
  expect is_gold(color_at(tab, F64(destination.x) + 3, F64(destination.y)))

  // The trail begins where the grain did.
  wait(5s)
  draw_frame(tab)
  expect is_gold(color_at(tab, 62.5, 85.5))
}

// How many of sixteen places on a circle are white.
fn white_count(tab: BrowserTab, x: F64, y: F64, radius: F64) -> Int {
  List
    .filled_by(16, k => F64(k) * tau / 16)
    .count(angle => is_white(color_at(tab, x + radius * angle.cos(), y + radius * angle.sin())))
}

test "the Follow brush can't be taken for the ring round the grain" {
  set_time_limit(240s)
  tab = open_with_gpu()
  tab.resize(1920, 1100)
  tab.click("Follow")
  drag(tab, (60.5, 80.5), (60.5, 80.5))
  point_at(tab, 80, 90)
  draw_frame(tab)
  expect white_count(tab, 60.5, 80.5, 2.2) == 16
  expect white_count(tab, 80, 90, 2.2) == 4
}

test "every tool's brush shows, and none is a ring of about the followed grain's size" {
  set_time_limit(480s)
  tab = open_with_gpu()
  tab.resize(1920, 1100)
  tab.click("Pause")
  for tool in Tool.all {
    tab.press(tool.key)
    point_at(tab, 30, 100)
    draw_frame(tab)
    expect white_count(tab, 30, 100, F64(tool.radius)) >= 4
    for radius in [1.6, 1.9, 2.2, 2.5, 2.8] { expect white_count(tab, 30, 100, radius) <= 4 }
  }
}

fn is_gold(color: TestColor) -> Bool { color.r > 235 and 180 < color.g < 215 and color.b < 110 }
fn is_white(color: TestColor) -> Bool { min(color.r, min(color.g, color.b)) > 235 }

test "the currents view is gray while grains are still, and colored where they move" {
  set_time_limit(240s)
  tab = open_with_gpu()
  tab.press("c")
  draw_frame(tab)
  expect colored_count(tab) == 0
  wait(6s)
  draw_frame(tab)
  expect colored_count(tab) >= 10
}

// Looks at twenty places across the tray.
fn colored_count(tab: BrowserTab) -> Int {
  List.filled_by(20, k => color_at(tab, F64(k) * 9 + 10, 45)).count(seen => {
    max(seen.r, max(seen.g, seen.b)) - min(seen.r, min(seen.g, seen.b)) > 30
  })
}

// How much red there is at the corners of twenty cells in the sun.
fn corner_light(tab: BrowserTab) -> Int {
  List.filled_by(20, k => color_at(tab, F64(104 + k), 46).r).sum()
}

test "round beads close up into tiles once they're delivered, and a shake scatters them" {
  set_time_limit(240s)
  tab = open_with_gpu()
  draw_frame(tab)
  between_beads = corner_light(tab)
  tab.click("Turn into Sunset")
  wait(2500ms)
  draw_frame(tab)
  expect summary(tab) == "Every pixel delivered"
  expect corner_light(tab) > between_beads + 200

  tab.click("Shake")
  wait(2s)
  draw_frame(tab)
  expect summary(tab).starts_with("On their way")
  first = gallery.paint_all()[0].picture
  sun = List.filled_by(20, k => cell_at(104 + k, 40))
  expect sun.count(cell => shows(tab, cell, first[cell])) < 15
}

test "the viewer is told how many grains are walled off" {
  set_time_limit(240s)
  tab = open_with_gpu()
  tab.click("No walls")
  tab.click("Fast")
  drag(tab, (96.0, 0.2), (96.0, 125.0))

  // Each grain that has to cross the middle has another that has to cross back.
  exhibits = gallery.paint_all()
  var crossing = 0
  for grain, cell in matching.destinations(exhibits[0].picture, exhibits[1].picture) {
    if grid.column(grain) < 96 <= grid.column(cell) { crossing += 2 }
  }

  // At the normal speed, this would take too long.
  expect becomes_true(
    8s,
    () => summary(tab) == "{crossing.with_commas()} grains are walled off. Open a gap!",
  )
}

// The headline's warning color, as the build works it out from style.css.
const style: Str = embed "../style.css"
expect style.contains("@palette \{ color: #f5b04c; gray: cool }")
const warning = Palette(colors.rgb(0xf5, 0xb0, 0x4c), gray: :cool).color(:warning, :dark)

fn is_marked(tab: BrowserTab, x: F64, y: F64) -> Bool {
  seen = color_at(tab, x, y)
  [seen.r - warning.red(), seen.g - warning.green(), seen.b - warning.blue()].all(
    gap => gap.abs() <= 1
  )
}

fn drag_box(tab: BrowserTab, a: (F64, F64), b: (F64, F64)) {
  point_at(tab, a.0, a.1)
  tab.pointer_down()
  for (x, y) in [(b.0, a.1), b, (a.0, b.1), a] { point_at(tab, x, y) }
  tab.pointer_up()
}

test "a wall that shuts grains off is marked at once, and stays so, while the others are plain" {
  set_time_limit(240s)
  tab = open_with_gpu()
  tab.click("No walls")
  drag(tab, (96.0, 0.2), (96.0, 125.0))
  drag(tab, (96.0, 60.0), (120.0, 60.0))
  drag(tab, (20.0, 20.0), (20.0, 60.0))
  for key in ["s", "c", "x"] {
    tab.press(key)
    draw_frame(tab)
    expect is_marked(tab, 96, 5) and is_marked(tab, 96, 115)
    expect is_wall(tab, 110, 60) and is_wall(tab, 20, 40)
    drag(tab, (80.0, 60.0), (110.0, 80.0))
    wait(1s)
  }
}

test "a one-cell room's mark is five cells across on a phone, even while paused or in a corner" {
  set_time_limit(240s)
  tab = open_with_gpu()
  tab.resize(390, 800, pixel_ratio: 3)
  tab.click("Pause")
  tab.click("No walls")
  drag_box(tab, (50.0, 50.0), (51.0, 51.0))
  drag_box(tab, (191.0, 119.0), (191.7, 119.7))
  point_at(tab, 5, 5)
  draw_frame(tab)
  for (x, y) in [(50.5, 50.5), (189.3, 117.3)] {
    expect is_marked(tab, x - 2.5, y) and is_marked(tab, x + 2.5, y)
    expect is_marked(tab, x, y - 2.5) and is_marked(tab, x, y + 2.5)

    // A dark edge sets it off from a picture of the same color.
    expect color_at(tab, x - 3.15, y).r < 40
  }

  tab.click("Gap")
  drag(tab, (50.5, 50.5), (50.5, 50.5))
  draw_frame(tab)
  expect not is_marked(tab, 50.5, 50.5) and not is_marked(tab, 48, 50.5)
  expect is_marked(tab, 186.8, 117.3)
}

test "the marks follow each change of picture, though the walls stay" {
  set_time_limit(240s)
  tab = open_with_gpu()
  for label in ["Pause", "No walls", "Turn into Sunset"] { tab.click(label) }
  drag_box(tab, (120.0, 70.0), (140.0, 90.0))
  draw_frame(tab)
  expect is_wall(tab, 130, 70)
  tab.click("Turn into Butterfly")
  draw_frame(tab)
  expect is_marked(tab, 130, 70)
  tab.click("Turn into Sunset")
  draw_frame(tab)
  expect is_wall(tab, 130, 70)
  tab.click("Start from Planet")
  draw_frame(tab)
  expect is_marked(tab, 130, 70)
}

// A square BMP file, blue on the left and orange on the right. Its first and last rows are green.
fn square_photo() -> List<u8> {
  side = 64
  var file: List<u8> = ['B', 'M']
  for field in [54 + 3 * side * side, 0, 54, 40, side, side, 0x18_0001, 0, 0, 0, 0, 0, 0] {
    file.put_le32(u32(field))
  }

  for y in 0..side {
    for x in 0..side {
      color = if y < 8 or y >= side - 8 {
        0x00ff00
      } else if x < side / 2 {
        0x2040a0
      } else {
        0xe09030
      }

      file.extend([u8.wrap(color), u8.wrap(color >> 8), u8.wrap(color >> 16)])
    }
  }

  file
}

test "a photo is cropped to fill the tray, as the first picture or the second" {
  set_time_limit(240s)
  tab = open_with_gpu()
  tab.add_file("square.bmp", "image/bmp", square_photo())
  tab.type(css("aside section:first-of-type input"), "square.bmp")
  expect becomes_true(1s, () => tab.texts(css(".headline h2")) == ["Photo 1 into Owl"])
  draw_frame(tab)
  expect shows(tab, cell_at(20, 1), 0x2040a0) and shows(tab, cell_at(170, 118), 0xe09030)
  expect not tab.is_checked("Go on to the next picture")

  tab.drop_files(css("#tray"), ["square.bmp"])
  expect becomes_true(1s, () => tab.texts(css(".headline h2")) == ["Photo 1 into Photo 2"])
}

test "a file that isn't a picture is refused" {
  tab = open_tab("/")
  tab.add_file("notes.txt", "text/plain", "Buy sand.".bytes)
  tab.drop_files(css("#tray"), ["notes.txt"])
  expect becomes_true(1s, () => tab.is_visible("notes.txt couldn't be read as a picture."))
  expect tab.count(css(".thumbnails button")) == 12
}

test "the thumbnails show the pictures" {
  tab = open_tab("/")
  seen = tab.color_at(css(`[aria-label="Turn into Sunset"] canvas`), 2, 2)
  expect seen.b > seen.r > seen.g and seen.a == 255
}

test "a delivery carries on after the GPU is lost and found" {
  set_time_limit(240s)
  tab = open_with_gpu()
  tab.click("Start from Planet")
  drag(tab, (30.0, 10.0), (30.0, 50.0))
  wait(100ms)
  tab.click("Pause")
  tab.lose_gpu(missing_for: 1s)
  wait(3s)
  draw_frame(tab)
  expect is_wall(tab, 30, 20)
  expect shows(tab, cell_at(114, 50), gallery.paint_all()[3].picture[cell_at(114, 50)])
}

test "the tray is drawn again if the GPU is lost and found while the tab is hidden" {
  set_time_limit(240s)
  tab = open_with_gpu()
  drag(tab, (30.0, 10.0), (30.0, 50.0))
  wait(100ms)
  tab.hide()
  tab.lose_gpu(missing_for: 1s)
  wait(10s)
  tab.show()
  wait(100ms)
  draw_frame(tab)
  expect is_wall(tab, 30, 20)
}

test "however the GPU and the tab come and go, the page ends up drawing and obeying" {
  set_time_limit(480s)
  tab = open_with_gpu()
  var rng = random.new(1)
  tab.click("Pause")
  for round in 0..6 {
    for _ in 0..6 {
      if rng.chance(0.6) { tab.hide() } else { tab.show() }
      if rng.chance(0.5) { tab.lose_gpu(missing_for: Duration.from_ms(rng.below(3000))) }
      wait(Duration.from_ms(rng.below(4000)))
    }

    tab.show()
    wait(6s)
    x = F64(20 + 10 * round)
    drag(tab, (x, 10.0), (x, 50.0))
    draw_frame(tab)
    expect is_wall(tab, 20, 20) and is_wall(tab, x, 20)
  }
}

test "the whole tray fits a phone, either way up" {
  tab = open_tab("/")
  (across, down) = each((390, 800), (800, 390))
  tab.resize(across, down)
  box = tab.bounding_box(css("#tray"))
  expect not tab.overflows_horizontally(css("html"))
  expect box.width > 360 and (box.width / box.height - 1.6).abs() < 0.01
  expect box.x >= 0 and box.y >= 0 and box.y + box.height <= F64(down)
}

test "a browser without WebGPU is told so" {
  tab = open_tab("/")
  expect tab.texts(role(:alert)) == ["This page needs a browser that has WebGPU."]
}

test "the grains wait while the world is paused, and then set off" {
  set_time_limit(240s)
  tab = open_with_gpu()
  first = gallery.paint_all()[0].picture
  tab.click("Pause")
  wait(4s)
  draw_frame(tab)
  expect probes.all(cell => shows(tab, cell, first[cell]))

  tab.click("Play")
  wait(8s)
  draw_frame(tab)
  expect probes.count(cell => shows(tab, cell, first[cell])) <= 1
}

test "holding P down leaves the world paused" {
  tab = open_tab("/")
  tab.key_down("p")
  tab.key_repeat("p")
  expect tab.is_visible("Play")
}

test "holding any letter down leaves the controls as one press did" {
  tab = open_tab("/")
  for letter in "abcdefghijklmnopqrstuvwxyz".chars {
    tab.key_down("{letter}")
    pressed = tab.screen()
    for _ in 0..2 {
      tab.key_repeat("{letter}")
      expect tab.screen() == pressed
    }

    tab.key_up("{letter}")
  }
}

// ## The timeline

// The count is right by the next frame.
fn step_count(tab: BrowserTab) -> Text {
  wait(34ms)
  tab.texts(css("#count")).join("")
}

fn slider_at(tab: BrowserTab) -> Int {
  wait(34ms)
  tab.value("Time").to_int() else panic("a slider holds a number")
}

// The page, paused when this many steps have been made by hand.
fn open_at(step: Int) -> BrowserTab {
  tab = open_with_gpu()
  press_times(tab, ".", step)
  expect step_count(tab) == "Step {step} of {step}"
  tab
}

test "comma and full stop move a step at a time, and the count and the headline follow" {
  set_time_limit(240s)
  tab = open_with_gpu()
  tab.click("Pause")
  tab.click("Step back")
  expect step_count(tab) == "Step 0 of 0"
  press_times(tab, ".", 3)
  expect step_count(tab) == "Step 3 of 3"
  press_times(tab, ",", 3)
  expect step_count(tab) == "Step 0 of 3"
  expect summary(tab) == "Looking back, with 2 of 23,040 delivered"

  // A key that's held goes on stepping.
  tab.key_down(".")
  for _ in 0..2 { tab.key_repeat(".") }
  tab.key_up(".")
  expect step_count(tab) == "Step 3 of 3"
  tab.click("Step forward")
  expect step_count(tab) == "Step 4 of 4"
}

test "the slider and the step buttons pause the page, even where they go nowhere" {
  set_time_limit(240s)
  tab = open_with_gpu()
  wait(2500ms)
  for way in 0..5 {
    expect tab.is_visible("Pause")
    match way {
      0 => tab.press_in("Time", "end")
      1 => tab.click("Step forward")
      2 => tab.click("Step back")
      3 => tab.type("Time", "3")
      else => tab.click("Time")
    }

    paused_at = step_count(tab)
    wait(300ms)
    expect step_count(tab) == paused_at
    tab.click("Play")
    wait(300ms)
    expect step_count(tab) != paused_at
  }
}

test "the slider keeps to its right end as the steps are made, and goes back to 0 at a refill" {
  set_time_limit(240s)
  tab = open_with_gpu()
  wait(8s)
  tab.click("Pause")
  steps = slider_at(tab)
  expect steps > 100 and step_count(tab) == "Step {steps} of {steps}"
  tab.press_in("Time", "left")
  expect step_count(tab) == "Step {steps - 1} of {steps}"
  tab.click("Start from Planet")
  expect step_count(tab) == "Step 0 of 0" and slider_at(tab) == 0
}

test "Rewind plays backward until Pause or the oldest moment, and Play goes forward" {
  set_time_limit(240s)
  tab = open_at(20)
  tab.press("r")
  wait(500ms)
  expect tab.attribute("Rewind", "aria-pressed") == "true"
  tab.click("Pause")
  wait(500ms)

  // These first steps came at about thirteen a second.
  expect step_count(tab) == "Step 14 of 20"
  tab.click("Fast")
  tab.click("Play")
  wait(134ms)
  expect step_count(tab) == "Step 18 of 20"

  tab.click("Rewind")
  wait(1s)
  expect step_count(tab) == "Step 0 of 20" and tab.is_visible("Play")
  expect tab.attribute("Rewind", "aria-pressed") == "false"
  tab.press("r")
  expect step_count(tab) == "Step 0 of 20" and tab.is_visible("Play")
  tab.press("p")
  wait(1s)
  expect slider_at(tab) > 20 and not summary(tab).starts_with("Looking back")
}

test "the past has its own pictures and layout, until a shake takes over" {
  set_time_limit(240s)
  tab = open_at(10)
  for label in ["Turn into Planet", "Maze", "Step forward"] { tab.click(label) }
  tab.type("Time", "9")
  expect chosen_layouts(tab) == ["Gates"] and tab.texts(css(".headline h2")) == ["Sunset into Owl"]
  expect tab.attribute("Turn into Owl", "aria-pressed") == "true"
  tab.press(".")
  expect chosen_layouts(tab) == ["Maze"]
  expect tab.texts(css(".headline h2")) == ["Sunset into Planet"]

  for label in ["Step back", "Gap", "Currents", "Fast"] { tab.click(label) }
  drag(tab, (20.0, 20.0), (20.0, 20.0))
  expect step_count(tab) == "Step 9 of 11"
  tab.click("Shake")
  expect step_count(tab) == "Step 9 of 9" and tab.is_visible("Play")
  expect chosen_layouts(tab) == ["Gates"]
}

test "the timeline, Pause and the tools are in view with the whole tray" {
  tab = open_tab("/")
  (across, down) = each((1200, 700), (390, 800), (800, 390))
  tab.resize(across, down)
  boxes = tab.bounding_boxes(css("#tray, .timeline > *, .toolbar button"))
  expect boxes.size == 14
  for label in ["Pause", "Skip to the end"] { expect boxes.has(tab.bounding_box(label)) }
  for k, box in boxes {
    expect box.x >= 0 and box.x + box.width <= F64(across)
    expect box.y >= 0 and box.y + box.height <= F64(down)
    expect not boxes[..k].any(other => box.overlaps(other))
  }
}

test "the slider works with only the keyboard, and tells a screen reader the count" {
  set_time_limit(240s)
  tab = open_at(12)
  for _ in 0..40 {
    if not tab.is_focused("Time") { tab.press("tab") }
  }

  for (key, step) in [
    ("left", 11), ("home", 0), ("right", 1), (".", 2), ("end", 12), ("right", 12),
  ] {
    tab.press(key)
    expect step_count(tab) == "Step {step} of 12" and slider_at(tab) == step
    expect tab.attribute("Time", "aria-valuetext") == "Step {step} of 12"
  }

  // None is lost if several come in one frame.
  press_times(tab, "left", 3)
  expect step_count(tab) == "Step 9 of 12"
  expect tab.attribute(css("#count"), "aria-live") == "polite"
  tab.press("p")
  expect tab.attribute(css("#count"), "aria-live") == "off"
}

test "a finger can drag the slider" {
  set_time_limit(240s)
  tab = open_at(12)
  tab.resize(390, 800)
  box = tab.bounding_box("Time")
  tab.finger_down("Time", box.width - 8, box.height / 2)
  tab.finger_move("Time", box.width / 2, box.height / 2)
  expect step_count(tab) == "Step 6 of 12"
  tab.finger_move("Time", 0, box.height / 2)
  tab.finger_up()
  tab.tap("Step forward")
  expect step_count(tab) == "Step 1 of 12"
}

// The colors at twenty places all over the tray, both in the middles of cells and between them.
fn sample(tab: BrowserTab) -> List<TestColor> {
  draw_frame(tab)
  List.filled_by(20, k => color_at(tab, 4.5 + F64(k) * 9.3, 3.5 + F64(k * 37 % 113)))
}

test "by the frame after a jump, a step or a rewind, each bead is in its cell" {
  set_time_limit(1920s)
  tab = open_with_gpu()
  sunset = sample(tab)
  wait(4s)
  expect sample(tab) != sunset
  tab.press_in("Time", "home")
  expect sample(tab) == sunset
  tab.press(".")
  at_1 = sample(tab)
  expect at_1 != sunset

  // Beads glide in a replay, but none is left half way once it's paused.
  tab.press("p")
  wait(1s)
  gliding = sample(tab)
  tab.press("p")
  paused = sample(tab)
  expect paused != gliding
  tab.press(",")
  expect sample(tab) != paused
  tab.press(".")
  expect sample(tab) == paused

  tab.press("r")
  expect becomes_true(2s, () => tab.is_visible("Play"))
  expect sample(tab) == sunset
}

test "a step that's made by hand is drawn as the world has it" {
  set_time_limit(240s)
  tab = open_with_gpu()
  var world = World(gallery.paint_all()), moved = 0

  // Both have thirty frames to finish their maps, so that they plan the same steps.
  wait(1s)
  for _ in 0..30 { _ = world.advance(0) }
  press_times(tab, ".", 3)
  draw_frame(tab)
  for _ in 0..3 { world.obey(:travel(:forward)) }
  colors_now = world.delivery.tray.picture()

  // These cross the edge of the sail, where a grain that's a cell out has another color.
  for x in 40..80 {
    cell = cell_at(x, 80)
    expect shows(tab, cell, colors_now[cell])
    if not shows(tab, cell, world.exhibits[0].picture[cell]) { moved += 1 }
  }

  expect moved > 5
}

test "a moment's walls and marks are drawn by the next frame" {
  set_time_limit(240s)
  tab = open_at(3)
  tab.click("No walls")
  drag(tab, (96.0, 0.2), (96.0, 125.0))
  press_times(tab, ".", 3)
  tab.hover("Shake")
  for step in [2, 3, 0, 6] {
    tab.type("Time", "{step}")
    draw_frame(tab)
    expect is_marked(tab, 96, 20) == (step >= 3) and is_wall(tab, 10, 60) == (step < 3)
  }
}

test "after a jump, a followed grain's ring is on that moment's cell, and its trail grows again" {
  set_time_limit(480s)
  tab = open_with_gpu()
  exhibits = gallery.paint_all()
  target =
    grid.center(matching.destinations(exhibits[0].picture, exhibits[1].picture)[cell_at(62, 85)])
  tab.click("Follow")
  drag(tab, (62.5, 85.5), (62.5, 85.5))
  tab.hover("Shake")
  wait(6s)
  tab.press_in("Time", "home")
  draw_frame(tab)
  expect is_white(color_at(tab, 62.5, 85.5 + 2.2)) and not is_gold(color_at(tab, 62.5, 85.5))
  expect is_gold(color_at(tab, F64(target.x) + 3, F64(target.y)))
  tab.press("p")
  wait(3s)
  draw_frame(tab)
  expect summary(tab).starts_with("Looking back") and is_gold(color_at(tab, 62.5, 85.5))
}

test "the currents show in the past, after a jump and in either direction" {
  set_time_limit(480s)
  tab = open_with_gpu()
  tab.press("c")
  wait(7s)
  tab.press_in("Time", "home")
  draw_frame(tab)
  expect colored_count(tab) == 0
  tab.type("Time", "70")
  draw_frame(tab)
  expect colored_count(tab) >= 10
  for (from, key) in [("0", "p"), ("90", "r")] {
    tab.type("Time", from)
    tab.press(key)
    wait(3500ms)
    draw_frame(tab)
    expect summary(tab).starts_with("Looking back") and colored_count(tab) >= 10
  }
}

// ## Skipping to the end

fn title(tab: BrowserTab) -> Text { tab.texts(css(".headline h2")).join("") }

fn is_skipping(tab: BrowserTab) -> Bool {
  tab.attribute("Skip to the end", "aria-pressed") == "true"
}

fn wait_for_end(tab: BrowserTab) {
  wait(34ms)
  expect becomes_true(10s, () => not is_skipping(tab))
  expect summary(tab) == "Every pixel delivered"
}

// The tour waits for six seconds, and then its first second has about twelve steps.
fn expect_usual_tour(tab: BrowserTab) {
  steps = slider_at(tab)
  wait(5800ms)
  expect title(tab) == "Sunset into Owl" and slider_at(tab) == steps
  wait(1100ms)
  expect title(tab) == "Sunset into Butterfly" and chosen_layouts(tab) == ["Rings"]
  expect 10 <= slider_at(tab) - steps <= 16
}

test "a skip before the grains set off shows the owl, and the tour then waits and goes on as usual" {
  set_time_limit(480s)
  tab = open_with_gpu()
  tab.press("e")
  wait_for_end(tab)
  expect_usual_tour(tab)
}

test "a paused skip leaves each bead in its cell and the controls alone, and a second does nothing" {
  set_time_limit(480s)
  tab = open_with_gpu()
  for label in ["Go on to the next picture", "Slow", "Maze", "Gap", "Pause"] { tab.click(label) }
  wait(100ms)
  chosen = tab.texts(css(`[aria-pressed="true"]`))
  tab.press("e")
  wait(100ms)
  expect is_skipping(tab) and tab.attribute(css("#count"), "aria-live") == "off"
  wait_for_end(tab)
  expect tab.is_visible("Play") and tab.texts(css(`[aria-pressed="true"]`)) == chosen
  expect not tab.is_checked("Go on to the next picture")
  expect tab.attribute(css("#count"), "aria-live") == "polite"

  (count, landed, owl) = (step_count(tab), sample(tab), finished(0, 1))
  for cell in probes { expect shows(tab, cell, owl[cell]) }
  tab.press("e")
  expect sample(tab) == landed and step_count(tab) == count and not is_skipping(tab)

  // A jump is known to land the beads.
  for key in [",", "."] { tab.press(key) }
  expect sample(tab) == landed
}

test "holding E or Enter down skips one delivery, and doesn't hold up the tour" {
  set_time_limit(480s)
  tab = open_with_gpu()
  key = each("e", "enter")
  tab.focus("Skip to the end")
  tab.key_down(key)
  wait_for_end(tab)
  steps = slider_at(tab)
  for tenth in 1..=70 {
    tab.key_repeat(key)
    wait(100ms)
    expect not is_skipping(tab)
    if tenth <= 58 { expect title(tab) == "Sunset into Owl" }
  }

  expect title(tab) == "Sunset into Butterfly" and 10 <= slider_at(tab) - steps <= 16
}

test "a skip from the past ends the present's delivery, and the page stays paused" {
  set_time_limit(480s)
  tab = open_with_gpu()
  tab.press("e")
  expect becomes_true(10s, () => title(tab) == "Sunset into Butterfly")
  wait(500ms)
  tab.type("Time", "100")
  expect slider_at(tab) == 100 and title(tab) == "Sunset into Owl"
  tab.press("e")
  wait_for_end(tab)
  wait(7s)
  expect title(tab) == "Sunset into Butterfly" and tab.is_visible("Play")
}

test "a skip keeps a followed grain's ring, and heals a shake that has only just been made" {
  set_time_limit(480s)
  tab = open_with_gpu()
  exhibits = gallery.paint_all()
  target =
    grid.center(matching.destinations(exhibits[0].picture, exhibits[1].picture)[cell_at(60, 80)])
  for label in ["Go on to the next picture", "Follow"] { tab.click(label) }
  drag(tab, (60.5, 80.5), (60.5, 80.5))
  tab.click("Skip to the end")
  wait_for_end(tab)
  draw_frame(tab)
  expect white_count(tab, F64(target.x), F64(target.y), 2.2) >= 12

  tab.click("Wall")
  (steps, whole) = (slider_at(tab), sample(tab))
  for key in ["x", "e"] { tab.press(key) }
  wait_for_end(tab)
  expect sample(tab) == whole and slider_at(tab) > steps + 200
}

test "choosing a picture to start from calls a skip off, and its grains set off as usual" {
  set_time_limit(240s)
  tab = open_with_gpu()
  tab.press("e")
  wait(34ms)
  expect is_skipping(tab)
  tab.click("Start from Planet")
  expect step_count(tab) == "Step 0 of 0" and not is_skipping(tab)
  draw_frame(tab)
  planet = gallery.paint_all()[3].picture
  for cell in probes { expect shows(tab, cell, planet[cell]) }
  wait(1850ms)
  expect step_count(tab) == "Step 0 of 0"
  wait(1s)
  expect 10 <= slider_at(tab) <= 13
}

test "the page answers during a skip, and Pause calls it off with each bead in its cell" {
  set_time_limit(480s)
  tab = open_with_gpu()
  tab.resize(390, 800)
  tab.tap("Skip to the end")
  wait(67ms)
  for label in ["Currents", "Fast", "Smear"] { tab.tap(label) }
  steps = slider_at(tab)
  expect is_skipping(tab) and slider_at(tab) > steps > 0
  tab.tap("Currents")
  tab.tap("Pause")
  (count, stopped) = (step_count(tab), sample(tab))
  wait(1s)
  expect not is_skipping(tab)
    and step_count(tab) == count
    and summary(tab) != "Every pixel delivered"
  for key in [",", "."] { tab.press(key) }
  expect sample(tab) == stopped
}

test "a paused headline gives the grains' distance as soon as a gap lets them through" {
  set_time_limit(480s)
  tab = open_with_gpu()
  for label in ["Pause", "No walls"] { tab.click(label) }
  drag(tab, (0.2, 60.0), (200.0, 60.0))
  tab.press("e")
  wait(34ms)
  expect becomes_true(10s, () => not is_skipping(tab))
  tab.press("g")
  drag(tab, (20.0, 60.0), (20.0, 60.0))
  wait(100ms)
  expect summary(tab) == "On their way, with 49 cells to go on average"
}

test "a skip doesn't wait for frames, and outlasts the GPU" {
  set_time_limit(480s)
  tab = open_with_gpu()
  tab.press("e")
  wait(67ms)
  tab.set_frame_rate(1)
  tab.lose_gpu(missing_for: 1s)
  expect becomes_true(6s, () => summary(tab) == "Every pixel delivered")
}

test "Tab goes from Step forward to the skip button, whose tooltip has its name and its key" {
  tab = open_tab("/")
  (across, down) = each((1200, 700), (390, 800))
  tab.resize(across, down)
  tab.press_in("Step forward", "tab")
  expect tab.is_focused(role(:button, "Skip to the end"))
  wait(500ms)
  expect tab.texts(role(:tooltip)) == ["Skip to the end E"]
}

// ## The tray's place

fn open_phone(across: Int, down: Int) -> BrowserTab {
  tab = open_with_gpu(has_touch: true)
  tab.resize(across, down, pixel_ratio: 4)
  tab
}

fn tray_box(tab: BrowserTab) -> BoundingBox { tab.bounding_box(css("#tray")) }

test "on a small phone, a level stroke builds a level wall, though it changes the headline" {
  set_time_limit(480s)
  tab = open_phone(667, 375)
  opening = tray_box(tab)
  expect becomes_true(30s, () => summary(tab).ends_with(" of 23,040 delivered"))

  // The finger keeps to a line on the screen, wherever the tray goes.
  box = tray_box(tab)
  scale = box.width / F64(grid.width)
  tab.finger_down(css("main"), box.x + 30 * scale, box.y + 20 * scale)
  for x in 40..=160 by 10 {
    tab.finger_move(css("main"), box.x + F64(x) * scale, box.y + 20 * scale)
    wait(100ms)
  }

  tab.finger_up()
  expect summary(tab).starts_with("On their way") and tray_box(tab) == opening
  draw_frame(tab)
  for x in 35..=155 by 10 { expect is_wall(tab, F64(x), 20) }
}

const windows: List<(Int, Int)> = [
  (320, 240), (568, 320), (667, 320), (320, 568), (667, 375), (740, 360), (800, 390), (360, 740),
  (390, 800), (736, 414), (780, 360), (844, 390), (700, 500), (768, 1024), (900, 600), (960, 600),
  (1200, 700),
]

// Where the tray and the slider are in each window, with the page at its top. In each, the headline
// has to be whole and clear of them.
fn places(tab: BrowserTab) -> List<List<BoundingBox>> {
  var found = List<List<BoundingBox>>()
  for (across, down) in windows {
    tab.resize(across, down)
    expect tab.bounding_box(css("main")).y == 0
    expect not tab.overflows_horizontally(css(".headline, .headline h2, #summary"))
    [name, sentence] = tab.bounding_boxes(css(".headline h2, #summary")) else panic("there are two")
    expect not name.overlaps(sentence) and sentence.y + sentence.height <= tray_box(tab).y
    found.push(tab.bounding_boxes(css("#tray, .timeline input")))
  }

  found
}

// A real click would scroll the control into view.
fn choose(tab: BrowserTab, labels: [Str]) {
  for label in labels { tab.fire_event(label, "click") }
  wait(100ms)
}

fn skip_all(tab: BrowserTab) {
  choose(tab, ["Skip to the end"])
  expect becomes_true(10s, () => not is_skipping(tab))
}

fn expect_unmoved(tab: BrowserTab, opening: [List<BoundingBox>], saying: Str) {
  expect summary(tab).contains(saying)
  for k, boxes in places(tab) { expect (windows[k], boxes) == (windows[k], opening[k]) }
}

test "in any window, the tray stays put and the headline is whole, whatever the page says" {
  set_time_limit(1200s)
  tab = open_with_gpu(has_touch: each(true, false))
  choose(tab, ["Pause"])
  opening = places(tab)
  choose(tab, ["Start from Lighthouse", "Turn into Sunflower", "No walls"])
  expect_unmoved(tab, opening, "each with an address")
  choose(tab, ["Step forward", "Step forward"])
  expect_unmoved(tab, opening, "On their way")

  drag(tab, (0.2, 60.0), (200.0, 60.0))
  skip_all(tab)
  expect_unmoved(tab, opening, "walled off")
  choose(tab, ["No walls"])
  skip_all(tab)
  expect_unmoved(tab, opening, "Every pixel delivered")
  choose(tab, ["Shake", "Step forward"])
  expect_unmoved(tab, opening, " of 23,040 delivered")

  tab.add_file("square.bmp", "image/bmp", square_photo())
  tab.drop_files(css("#tray"), ["square.bmp"])
  expect becomes_true(1s, () => title(tab) == "Lighthouse into Photo 1")
  choose(tab, ["Pinwheel"])
  while slider_at(tab) <= 10_000 {
    for label in ["Turn into Photo 1", "Turn into Lighthouse"] {
      choose(tab, [label])
      skip_all(tab)
    }
  }

  choose(tab, ["Step back"])
  for tool in Tool.all {
    choose(tab, [tool.title, "Currents"])
    expect_unmoved(tab, opening, "Looking back, with 23,0")
  }

  tab_to_tray(tab)
  tab.scroll_by(css("#tray"), 0, -5000)
  expect_unmoved(tab, opening, "Looking back")
}

// ## Small windows

// The whole tray has to be in view and large enough, with no control off to the side or on another.
fn layout_faults(tab: BrowserTab, across: Int, down: Int) -> List<Text> {
  tab.resize(across, down)
  var faults = List<Text>()
  tray = tray_box(tab)
  if tray.width < 192 or (tray.width / tray.height - 1.6).abs() > 0.01 {
    faults.push("a wrong size")
  }

  if tray.y < 0 or tray.y + tray.height > F64(down) { faults.push("a tray that's out of view") }
  if tab.overflows_horizontally(css("html")) { faults.push("a page that's too wide") }
  boxes = tab.bounding_boxes(css("#tray, #summary, button, .timeline > *, aside > label"))
  for k, box in boxes {
    if box.x < 0 or box.x + box.width > F64(across) { faults.push("part {k} off to the side") }
    if boxes[..k].any(other => box.overlaps(other)) { faults.push("part {k} on another") }
  }

  faults.map(fault => "{across} by {down} has {fault}")
}

test "in a small window, a wall can be drawn on the whole tray, and each control can be pressed" {
  set_time_limit(480s)
  (across, down, has_touch) =
    each((568, 320, true), (640, 360, true), (667, 320, true), (480, 240, false), (320, 256, false))
  tab = open_with_gpu(has_touch: has_touch)
  expect layout_faults(tab, across, down) == []
  drag(tab, (30.0, 110.0), (160.0, 110.0))
  expect chosen_layouts(tab).is_empty()

  for label in [
    "Pause", "Step forward", "Step back", "Time", "Rewind", "Skip to the end", "Shake",
  ] {
    tab.click(label)
  }

  for label in ["Follow", "Currents", "Start from Planet", "Turn into Lighthouse", "Maze", "Fast"] {
    tab.click(label)
    wait(100ms)
    expect tab.attribute(label, "aria-pressed") == "true"
  }

  tab.click("Go on to the next picture")
  expect not tab.is_checked("Go on to the next picture")
}

test "in any window from 320 by 240 up, the whole tray is in view, and no control is in the way" {
  set_time_limit(480s)
  tab = open_blank_tab()
  if each(true, false) { tab.add_touch_screen() }
  tab.visit("/")
  for across in [320, 321, 360, 400, 450, 500, 568, 600, 659, 660, 700, 800, 1000, 2000] {
    for down in [240, 280, 320, 360, 400, 450, 451, 500, 600, 700, 1000] {
      expect layout_faults(tab, across, down) == []
    }
  }
}

test "on larger phones, the timeline and the tools are in view with the whole tray" {
  tab = open_blank_tab()
  tab.add_touch_screen()
  tab.visit("/")
  for (across, down) in [(390, 800), (360, 740), (667, 375), (740, 360), (800, 390), (1200, 700)] {
    tab.resize(across, down)
    for box in tab.bounding_boxes(css("#tray, .timeline > *, .toolbar button")) {
      expect box.y >= 0 and box.y + box.height <= F64(down)
    }
  }
}

// ## Scrolling

fn page_top(tab: BrowserTab) -> F64 { tab.bounding_box(css("main")).y }

// Puts a finger on a control, this far along it, and moves it by each of these in turn.
fn swipe(tab: BrowserTab, target: Str, share: F64, moves: [(F64, F64)]) {
  box = tab.bounding_box(target)
  var x = box.x + box.width * share, y = box.y + box.height / 2
  tab.finger_down(css("main"), x, y - page_top(tab))
  for (across, down) in moves {
    wait(67ms)
    (x, y) = (x + across, y + down)
    tab.finger_move(css("main"), x, y - page_top(tab))
  }

  tab.finger_up()
  wait(67ms)
}

fn swipe_up_from_slider(tab: BrowserTab) {
  tab.scroll_by(css("#count"), 0, -1000)
  swipe(tab, "Time", 0.25, [(0.0, -160.0)])
  expect page_top(tab) < -100
}

test "a swipe that starts on the slider only scrolls, and a tap there goes back in time" {
  set_time_limit(480s)
  tab = open_phone(390, 800)
  wait(8s)
  steps = slider_at(tab)
  swipe_up_from_slider(tab)
  expect tab.is_visible("Pause") and slider_at(tab) > steps
  expect summary(tab).starts_with("On their way")

  tab.scroll_by(css("#count"), 0, -1000)
  steps_then = slider_at(tab)
  swipe(tab, "Time", 0.25, [])
  shown = slider_at(tab)
  expect tab.is_visible("Play") and (4 * shown - steps_then).abs() < 20

  tab.type("Time", "100")
  count = step_count(tab)
  swipe_up_from_slider(tab)
  expect step_count(tab) == count and slider_at(tab) == 100 and tab.is_visible("Play")

  tab.press("e")
  swipe_up_from_slider(tab)
  expect is_skipping(tab)
}

// All that shows what's happening in the tray, apart from a count that's running.
fn goings_on(tab: BrowserTab) -> List<Text> {
  wait(67ms)
  tab.texts(css(`[aria-pressed="true"], .headline h2, [aria-label="Play"]`))
    + ["{tab.is_checked("Go on to the next picture")} {tab.is_visible("Play")}"]
    + (if tab.is_visible("Play") { [step_count(tab), summary(tab), tab.value("Time")] } else { [] })
}

test "wherever a scroll starts, and however it slants, it changes nothing in the tray" {
  set_time_limit(480s)
  tab = open_phone(390, 800)
  press_times(tab, ".", 12)
  tab.press(each("p", ","))
  before = goings_on(tab)
  swipes: List<List<(F64, F64)>> = [
    [(0.0, -90.0)],
    [(-60.0, -70.0)],
    [(6.0, 0.0), (0.0, -90.0)],
    [(0.0, -30.0), (70.0, -10.0)],
  ]

  others = [
    "Rewind", "Step back", "Step forward", "Skip to the end", "Gap", "Shake", "Start from Owl",
  ]
  for (target, share) in others.map(label => (label, 0.5))
      + [("Time", 0.2), ("Time", 0.5), ("Time", 0.8)] {
    for moves in if target == "Time" { swipes[..] } else { swipes[..1] } {
      swipe(tab, target, share, moves)
      expect page_top(tab) < 0 and goings_on(tab) == before
      tab.scroll_by(target, 0, -1000)
      expect page_top(tab) == 0 and goings_on(tab) == before
    }
  }
}

test "scrolling under a mouse that's held on the tray draws nothing" {
  set_time_limit(240s)
  tab = open_with_gpu()
  tab.resize(480, 240)
  tab.click("Pause")
  point_at(tab, 33, 20)
  tab.pointer_down()
  tab.scroll_by(css("#tray"), 0, 40)
  point_at(tab, 33, 59)
  tab.pointer_up()
  expect page_top(tab) < 0 and chosen_layouts(tab) == ["Gates"]
}

// ## What a fresh page does

test "the tour goes through the pictures and the layouts in order, and round again" {
  set_time_limit(1200s)
  tab = open_with_gpu()
  tour: List<(Text, Text)> = [
    ("Owl", "Gates"), ("Butterfly", "Rings"), ("Planet", "Funnel"), ("Sunflower", "Arches"),
    ("Lighthouse", "Pinwheel"), ("Sunset", "Maze"), ("Owl", "No walls"), ("Butterfly", "Gates"),
  ]

  for (second, layout) in tour {
    expect becomes_true(7s, () => title(tab) == "Sunset into {second}")
    expect chosen_layouts(tab) == [layout]
    tab.press("e")
    wait_for_end(tab)
  }
}

test "a refill during the tour's wait brings back the layout that the tour took away" {
  set_time_limit(480s)
  tab = open_with_gpu()
  tab.press("e")
  wait_for_end(tab)
  wait(2s)
  expect chosen_layouts(tab) == ["No walls"]
  tab.click("Start from Planet")
  expect chosen_layouts(tab) == ["Gates"]
  expect title(tab) == "Planet into Owl" and step_count(tab) == "Step 0 of 0"
}

test "starting from the second picture makes the next one the second, and the list goes round" {
  set_time_limit(240s)
  tab = open_with_gpu()
  for label in ["Turn into Lighthouse", "Start from Lighthouse"] { tab.click(label) }
  wait(100ms)
  expect title(tab) == "Lighthouse into Sunset"
}

// A PNG of 192 by 120, whose left half is transparent, and whose right half is #2040a0.
const half_clear_photo: [u8] = embed "half_clear.png"

test "whatever is transparent in a photo comes out white" {
  set_time_limit(240s)
  tab = open_with_gpu()
  tab.click("Pause")
  tab.add_file("half_clear.png", "image/png", half_clear_photo)
  tab.type(css("aside section:first-of-type input"), "half_clear.png")
  expect becomes_true(1s, () => title(tab) == "Photo 1 into Owl")
  draw_frame(tab)
  expect shows(tab, cell_at(40, 30), 0xffffff) and shows(tab, cell_at(150, 30), 0x2040a0)
}

test "at the slow speed, a new picture lies still for ten seconds, and then takes twelve steps in five" {
  set_time_limit(240s)
  tab = open_with_gpu()
  for label in ["Pause", "Slow", "Start from Sunset", "Play"] { tab.click(label) }
  wait(9900ms)
  expect tab.texts(css("#count")) == ["Step 0 of 0"]
  wait(5100ms)
  expect tab.texts(css("#count")) == ["Step 12 of 12"]
}

test "a grain is followed until another tool is chosen, and choosing Follow doesn't bring it back" {
  set_time_limit(240s)
  tab = open_with_gpu()
  tab.click("Pause")
  tab.press("f")
  drag(tab, (62.5, 85.5), (62.5, 85.5))
  point_at(tab, 5, 5)
  for (key, has_ring) in [("f", true), ("c", true), ("f", true), ("g", false), ("f", false)] {
    tab.press(key)
    draw_frame(tab)
    expect if has_ring {
      white_count(tab, 62.5, 85.5, 2.2) >= 12
    } else {
      white_count(tab, 62.5, 85.5, 2.2) == 0
    }
  }
}

test "an arrow key draws with Shift, but not if Ctrl or Alt is held too" {
  set_time_limit(240s)
  tab = open_with_gpu()
  tab.click("Pause")
  tab_to_tray(tab)
  for key in ["ctrl+shift+up", "alt+shift+up"] {
    tab.press(key)
    expect chosen_layouts(tab) == ["Gates"]
  }

  tab.press("shift+up")
  expect chosen_layouts(tab).is_empty()
}

test "a skip from the very start always makes the same number of steps" {
  set_time_limit(480s)
  (layout, count) = each(("Gates", "Step 1,952 of 1,952"), ("Maze", "Step 2,091 of 2,091"))
  tab = open_with_gpu()
  tab.click("Pause")
  if layout != "Gates" { tab.click(layout) }
  tab.press("e")
  wait_for_end(tab)
  expect step_count(tab) == count
}
