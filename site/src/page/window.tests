// Where the tray and the controls are, in windows of each size.
import test_tabs { BoundingBox, BrowserTab, becomes_true, css, open_blank_tab, wait }
import ../commands { Tool }
import ./helpers {
  cell_size, chosen_layouts, drag, draw_frame, is_wall, open_phone, open_with_gpu, slider_at,
  square_photo, summary, summary_after_skip, tab_to_tray, title, tray_box,
}

with test_tabs

// The whole tray has to be in view and large enough, with no control off to the side or on another.
fn layout_faults(tab: BrowserTab, across: Int, down: Int) -> List<Text> {
  tab.resize(across, down)
  var faults = List<Text>()
  tray = tray_box(tab)
  if tray.width < 192 or (tray.width / tray.height - 1.6).abs() > 0.01 {
    faults.push("a wrong size")
  }

  if tray.y < 0 or tray.y + tray.height > F64(down) { faults.push("a tray that's out of view") }
  if tab.overflows_horizontally(css("html")) { faults.push("a page that's too wide") }
  boxes = tab.bounding_boxes(css("#tray, #summary, button, .timeline > *, aside > label"))
  for k, box in boxes {
    if box.x < 0 or box.x + box.width > F64(across) { faults.push("part {k} off to the side") }
    if boxes[..k].any(other => box.overlaps(other)) { faults.push("part {k} on another") }
  }

  faults.map(fault => "{across} by {down} has {fault}")
}

const windows: List<(Int, Int)> = [
  (320, 240), (568, 320), (667, 320), (320, 568), (667, 375), (740, 360), (800, 390), (360, 740),
  (390, 800), (736, 414), (780, 360), (844, 390), (700, 500), (768, 1024), (900, 600), (960, 600),
  (1200, 700),
]

// Where the tray and the slider are in each window, with the page at its top. In each, the headline
// has to be whole and clear of them.
fn places(tab: BrowserTab) -> List<List<BoundingBox>> {
  var found = List<List<BoundingBox>>()
  for (across, down) in windows {
    tab.resize(across, down)
    expect tab.bounding_box(css("main")).y == 0
    expect not tab.overflows_horizontally(css(".headline, .headline h2, #summary"))
    [name, sentence] = tab.bounding_boxes(css(".headline h2, #summary")) else panic("there are two")
    expect not name.overlaps(sentence) and sentence.y + sentence.height <= tray_box(tab).y
    found.push(tab.bounding_boxes(css("#tray, .timeline input")))
  }

  found
}

// A real click would scroll the control into view.
fn choose(tab: BrowserTab, labels: [Str]) {
  for label in labels { tab.fire_event(label, "click") }
  wait(100ms)
}

fn expect_unmoved(tab: BrowserTab, opening: [List<BoundingBox>], saying: Str) {
  expect summary(tab).contains(saying)
  for k, boxes in places(tab) { expect (windows[k], boxes) == (windows[k], opening[k]) }
}

// ## What's in view

test "in any window from 320 by 240 up, the whole tray is in view, and no control is in the way" {
  set_time_limit(480s)
  tab = open_blank_tab()
  if each(true, false) { tab.add_touch_screen() }
  tab.visit("/")
  for across in [320, 321, 360, 400, 450, 500, 568, 600, 659, 660, 700, 800, 1000, 2000] {
    for down in [240, 280, 320, 360, 400, 450, 451, 500, 600, 700, 1000] {
      expect layout_faults(tab, across, down) == []
    }
  }
}

test "in a small window, a wall can be drawn on the whole tray, and each control can be pressed" {
  set_time_limit(480s)
  (across, down, has_touch) =
    each((568, 320, true), (640, 360, true), (667, 320, true), (480, 240, false), (320, 256, false))
  tab = open_with_gpu(has_touch: has_touch)
  expect layout_faults(tab, across, down) == []
  drag(tab, (30.0, 110.0), (160.0, 110.0))
  expect chosen_layouts(tab).is_empty()

  for label in [
    "Pause", "Step forward", "Step back", "Time", "Rewind", "Skip to the end", "Shake",
  ] {
    tab.click(label)
  }

  for label in ["Follow", "Currents", "Start from Planet", "Turn into Lighthouse", "Maze", "Fast"] {
    tab.click(label)
    wait(100ms)
    expect tab.attribute(label, "aria-pressed") == "true"
  }

  tab.click("Go on to the next picture")
  expect not tab.is_checked("Go on to the next picture")
}

test "on a larger phone or a laptop, the timeline and the tools are in view with the whole tray" {
  set_time_limit(240s)
  tab = open_blank_tab()
  has_touch = each(true, false)
  if has_touch { tab.add_touch_screen() }
  tab.visit("/")
  for (across, down) in [(390, 800), (360, 740), (667, 375), (740, 360), (800, 390), (1200, 700)] {
    expect layout_faults(tab, across, down) == []
    boxes = tab.bounding_boxes(css("#tray, .timeline > *, .toolbar button"))
    expect boxes.size == 14
    for label in ["Pause", "Skip to the end"] { expect boxes.has(tab.bounding_box(label)) }
    for box in boxes { expect box.y >= 0 and box.y + box.height <= F64(down) }

    // A touch screen's buttons are taller, and leave the tray less room.
    if not has_touch and min(across, down) >= 390 { expect tray_box(tab).width > 360 }
  }
}

// ## The tray stays put

test "in any window, the tray stays put and the headline is whole, whatever the page says" {
  set_time_limit(1200s)
  tab = open_with_gpu(has_touch: each(true, false))
  choose(tab, ["Pause"])
  opening = places(tab)
  choose(tab, ["Start from Lighthouse", "Turn into Sunflower", "No walls"])
  expect_unmoved(tab, opening, "each with an address")
  choose(tab, ["Step forward", "Step forward"])
  expect_unmoved(tab, opening, "On their way")

  drag(tab, (0.2, 60.0), (200.0, 60.0))
  choose(tab, ["Skip to the end"])
  expect summary_after_skip(tab).contains("walled off")
  expect_unmoved(tab, opening, "walled off")
  choose(tab, ["No walls"])
  choose(tab, ["Skip to the end"])
  expect summary_after_skip(tab) == "Every pixel delivered"
  expect_unmoved(tab, opening, "Every pixel delivered")
  choose(tab, ["Shake", "Step forward"])
  expect_unmoved(tab, opening, " of 23,040 delivered")

  tab.add_file("square.bmp", "image/bmp", square_photo())
  tab.drop_files(css("#tray"), ["square.bmp"])
  expect becomes_true(1s, () => title(tab) == "Lighthouse into Photo 1")
  choose(tab, ["Pinwheel"])
  while slider_at(tab) <= 10_000 {
    for label in ["Turn into Photo 1", "Turn into Lighthouse"] {
      choose(tab, [label])
      choose(tab, ["Skip to the end"])
      expect summary_after_skip(tab) == "Every pixel delivered"
    }
  }

  choose(tab, ["Step back"])
  for tool in Tool.all {
    choose(tab, [tool.title, "Currents"])
    expect_unmoved(tab, opening, "Looking back, with 23,0")
  }

  tab_to_tray(tab)
  tab.scroll_by(css("#tray"), 0, -5000)
  expect_unmoved(tab, opening, "Looking back")
}

test "on a small phone, a level stroke builds a level wall, though it changes the headline" {
  set_time_limit(480s)
  tab = open_phone(667, 375)
  opening = tray_box(tab)
  expect becomes_true(30s, () => summary(tab).ends_with(" of 23,040 delivered"))

  // The finger keeps to a line on the screen, wherever the tray goes.
  box = tray_box(tab)
  scale = cell_size(tab)
  tab.finger_down(css("main"), box.x + 30 * scale, box.y + 20 * scale)
  for x in 40..=160 by 10 {
    tab.finger_move(css("main"), box.x + F64(x) * scale, box.y + 20 * scale)
    wait(100ms)
  }

  tab.finger_up()
  expect summary(tab).starts_with("On their way") and tray_box(tab) == opening
  draw_frame(tab)
  for x in 35..=155 by 10 { expect is_wall(tab, F64(x), 20) }
}
