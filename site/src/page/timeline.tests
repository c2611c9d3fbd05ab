// Pausing, and going back and forth in time.
import test_tabs { becomes_true, css, wait }
import ../grid { cell_at }
import ../pictures/gallery
import ../world { World }
import ./helpers {
  chosen_layouts, color_at, colored_count, drag, draw_frame, is_gold, is_marked, is_wall, is_white,
  open_at, open_with_gpu, opening_destination, press_times, sample, shows, slider_at, step_count,
  summary, title,
}

with test_tabs

// ## The buttons and the slider

test "comma and full stop move a step at a time, and the count and the headline follow" {
  set_time_limit(240s)
  tab = open_with_gpu()
  tab.click("Pause")
  tab.click("Step back")
  expect step_count(tab) == "Step 0 of 0"
  press_times(tab, ".", 3)
  expect step_count(tab) == "Step 3 of 3"
  press_times(tab, ",", 3)
  expect step_count(tab) == "Step 0 of 3"
  expect summary(tab) == "Looking back, with 2 of 23,040 delivered"

  // A key that's held goes on stepping.
  tab.key_down(".")
  for _ in 0..2 { tab.key_repeat(".") }
  tab.key_up(".")
  expect step_count(tab) == "Step 3 of 3"
  tab.click("Step forward")
  expect step_count(tab) == "Step 4 of 4"
}

test "the slider and the step buttons pause the page, even where they go nowhere" {
  set_time_limit(240s)
  tab = open_with_gpu()
  wait(2500ms)
  for way in 0..5 {
    expect tab.is_visible("Pause")
    match way {
      0 => tab.press_in("Time", "end")
      1 => tab.click("Step forward")
      2 => tab.click("Step back")
      3 => tab.type("Time", "3")
      else => tab.click("Time")
    }

    paused_at = step_count(tab)
    wait(300ms)
    expect step_count(tab) == paused_at
    tab.click("Play")
    wait(300ms)
    expect step_count(tab) != paused_at
  }
}

test "the slider keeps to its right end as the steps are made, and goes back to 0 at a refill" {
  set_time_limit(240s)
  tab = open_with_gpu()
  wait(8s)
  tab.click("Pause")
  steps = slider_at(tab)
  expect steps > 100 and step_count(tab) == "Step {steps} of {steps}"
  tab.press_in("Time", "left")
  expect step_count(tab) == "Step {steps - 1} of {steps}"
  tab.click("Start from Planet")
  expect step_count(tab) == "Step 0 of 0" and slider_at(tab) == 0
}

test "Rewind plays backward until Pause or the oldest moment, and Play goes forward" {
  set_time_limit(240s)
  tab = open_at(20)
  tab.press("r")
  wait(500ms)
  expect tab.attribute("Rewind", "aria-pressed") == "true"
  tab.click("Pause")
  wait(500ms)

  // These first steps came at about thirteen a second.
  expect step_count(tab) == "Step 14 of 20"
  tab.click("Fast")
  tab.click("Play")
  wait(134ms)
  expect step_count(tab) == "Step 18 of 20"

  tab.click("Rewind")
  wait(1s)
  expect step_count(tab) == "Step 0 of 20" and tab.is_visible("Play")
  expect tab.attribute("Rewind", "aria-pressed") == "false"
  tab.press("r")
  expect step_count(tab) == "Step 0 of 20" and tab.is_visible("Play")
  tab.press("p")
  wait(1s)
  expect slider_at(tab) > 20 and not summary(tab).starts_with("Looking back")
}

test "the slider works with only the keyboard, and tells a screen reader the count" {
  set_time_limit(240s)
  tab = open_at(12)
  for _ in 0..40 {
    if not tab.is_focused("Time") { tab.press("tab") }
  }

  for (key, step) in [
    ("left", 11), ("home", 0), ("right", 1), (".", 2), ("end", 12), ("right", 12),
  ] {
    tab.press(key)
    expect step_count(tab) == "Step {step} of 12" and slider_at(tab) == step
    expect tab.attribute("Time", "aria-valuetext") == "Step {step} of 12"
  }

  // None is lost if several come in one frame.
  press_times(tab, "left", 3)
  expect step_count(tab) == "Step 9 of 12"
  expect tab.attribute(css("#count"), "aria-live") == "polite"
  tab.press("p")
  expect tab.attribute(css("#count"), "aria-live") == "off"
}

test "a finger can drag the slider" {
  set_time_limit(240s)
  tab = open_at(12)
  tab.resize(390, 800)
  box = tab.bounding_box("Time")
  tab.finger_down("Time", box.width - 8, box.height / 2)
  tab.finger_move("Time", box.width / 2, box.height / 2)
  expect step_count(tab) == "Step 6 of 12"
  tab.finger_move("Time", 0, box.height / 2)
  tab.finger_up()
  tab.tap("Step forward")
  expect step_count(tab) == "Step 1 of 12"
}

// ## What a moment shows

test "the past has its own pictures and layout, until a shake takes over" {
  set_time_limit(240s)
  tab = open_at(10)
  for label in ["Turn into Planet", "Maze", "Step forward"] { tab.click(label) }
  tab.type("Time", "9")
  expect chosen_layouts(tab) == ["Gates"] and title(tab) == "Sunset into Owl"
  expect tab.attribute("Turn into Owl", "aria-pressed") == "true"
  tab.press(".")
  expect chosen_layouts(tab) == ["Maze"]
  expect title(tab) == "Sunset into Planet"

  for label in ["Step back", "Gap", "Currents", "Fast"] { tab.click(label) }
  drag(tab, (20.0, 20.0), (20.0, 20.0))
  expect step_count(tab) == "Step 9 of 11"
  tab.click("Shake")
  expect step_count(tab) == "Step 9 of 9" and tab.is_visible("Play")
  expect chosen_layouts(tab) == ["Gates"]
}

test "by the frame after a jump, a step or a rewind, each bead is in its cell" {
  set_time_limit(1920s)
  tab = open_with_gpu()
  sunset = sample(tab)
  wait(4s)
  expect sample(tab) != sunset
  tab.press_in("Time", "home")
  expect sample(tab) == sunset
  tab.press(".")
  at_1 = sample(tab)
  expect at_1 != sunset

  // Beads glide in a replay, but none is left half way once it's paused.
  tab.press("p")
  wait(1s)
  gliding = sample(tab)
  tab.press("p")
  paused = sample(tab)
  expect paused != gliding
  tab.press(",")
  expect sample(tab) != paused
  tab.press(".")
  expect sample(tab) == paused

  tab.press("r")
  expect becomes_true(2s, () => tab.is_visible("Play"))
  expect sample(tab) == sunset
}

test "a step that's made by hand is drawn as the world has it" {
  set_time_limit(240s)
  tab = open_with_gpu()
  var world = World(gallery.paint_all()), moved = 0

  // Both have thirty frames to finish their maps, so that they plan the same steps.
  wait(1s)
  for _ in 0..30 { _ = world.advance(0) }
  press_times(tab, ".", 3)
  draw_frame(tab)
  for _ in 0..3 { world.obey(:travel(:forward)) }
  colors_now = world.delivery.tray.picture()

  // These cross the edge of the sail, where a grain that's a cell out has another color.
  for x in 40..80 {
    cell = cell_at(x, 80)
    expect shows(tab, cell, colors_now[cell])
    if not shows(tab, cell, world.exhibits[0].picture[cell]) { moved += 1 }
  }

  expect moved > 5
}

test "a moment's walls and marks are drawn by the next frame" {
  set_time_limit(240s)
  tab = open_at(3)
  tab.click("No walls")
  drag(tab, (96.0, 0.2), (96.0, 125.0))
  press_times(tab, ".", 3)
  tab.hover("Shake")
  for step in [2, 3, 0, 6] {
    tab.type("Time", "{step}")
    draw_frame(tab)
    expect is_marked(tab, 96, 20) == (step >= 3) and is_wall(tab, 10, 60) == (step < 3)
  }
}

test "after a jump, a followed grain's ring is on that moment's cell, and its trail grows again" {
  set_time_limit(480s)
  tab = open_with_gpu()
  (target_x, target_y) = opening_destination(cell_at(62, 85))
  tab.click("Follow")
  drag(tab, (62.5, 85.5), (62.5, 85.5))
  tab.hover("Shake")
  wait(6s)
  tab.press_in("Time", "home")
  draw_frame(tab)
  expect is_white(color_at(tab, 62.5, 85.5 + 2.2)) and not is_gold(color_at(tab, 62.5, 85.5))
  expect is_gold(color_at(tab, target_x + 3, target_y))
  tab.press("p")
  wait(3s)
  draw_frame(tab)
  expect summary(tab).starts_with("Looking back") and is_gold(color_at(tab, 62.5, 85.5))
}

test "the currents show in the past, after a jump and in either direction" {
  set_time_limit(480s)
  tab = open_with_gpu()
  tab.press("c")
  wait(7s)
  tab.press_in("Time", "home")
  draw_frame(tab)
  expect colored_count(tab) == 0
  tab.type("Time", "70")
  draw_frame(tab)
  expect colored_count(tab) >= 10
  for (from, key) in [("0", "p"), ("90", "r")] {
    tab.type("Time", from)
    tab.press(key)
    wait(3500ms)
    draw_frame(tab)
    expect summary(tab).starts_with("Looking back") and colored_count(tab) >= 10
  }
}
