// Skipping to the end.
import test_tabs { BrowserTab, becomes_true, css, open_tab, role, wait }
import ../grid { cell_at }
import ./helpers {
  chosen_layouts, drag, draw_frame, expect_picture, finished, is_skipping, open_with_gpu,
  opening_destination, picture_of, sample, slider_at, step_count, summary, summary_after_skip,
  title, white_count,
}

with test_tabs

// The tour waits for six seconds, and then its first second has about twelve steps.
fn expect_usual_tour(tab: BrowserTab) {
  steps = slider_at(tab)
  wait(5800ms)
  expect title(tab) == "Sunset into Owl" and slider_at(tab) == steps
  wait(1100ms)
  expect title(tab) == "Sunset into Butterfly" and chosen_layouts(tab) == ["Rings"]
  expect 10 <= slider_at(tab) - steps <= 16
}

test "a skip before the grains set off shows the owl, and the tour then waits and goes on as usual" {
  set_time_limit(480s)
  tab = open_with_gpu()
  tab.press("e")
  expect summary_after_skip(tab) == "Every pixel delivered"
  expect_usual_tour(tab)
}

test "a skip from the very start always makes the same number of steps" {
  set_time_limit(480s)
  (layout, count) = each(("Gates", "Step 1,952 of 1,952"), ("Maze", "Step 2,091 of 2,091"))
  tab = open_with_gpu()
  tab.click("Pause")
  if layout != "Gates" { tab.click(layout) }
  tab.press("e")
  expect summary_after_skip(tab) == "Every pixel delivered"
  expect step_count(tab) == count
}

test "a paused skip leaves each bead in its cell and the controls alone, and a second does nothing" {
  set_time_limit(480s)
  tab = open_with_gpu()
  for label in ["Go on to the next picture", "Slow", "Maze", "Gap", "Pause"] { tab.click(label) }
  wait(100ms)
  chosen = tab.texts(css(`[aria-pressed="true"]`))
  tab.press("e")
  wait(100ms)
  expect is_skipping(tab) and tab.attribute(css("#count"), "aria-live") == "off"
  expect summary_after_skip(tab) == "Every pixel delivered"
  expect tab.is_visible("Play") and tab.texts(css(`[aria-pressed="true"]`)) == chosen
  expect not tab.is_checked("Go on to the next picture")
  expect tab.attribute(css("#count"), "aria-live") == "polite"

  (count, landed, owl) = (step_count(tab), sample(tab), finished(0, 1))
  expect_picture(tab, owl)
  tab.press("e")
  expect sample(tab) == landed and step_count(tab) == count and not is_skipping(tab)

  // A jump is known to land the beads.
  for key in [",", "."] { tab.press(key) }
  expect sample(tab) == landed
}

test "a skip from the past ends the present's delivery, and the page stays paused" {
  set_time_limit(480s)
  tab = open_with_gpu()
  tab.press("e")
  expect becomes_true(10s, () => title(tab) == "Sunset into Butterfly")
  wait(500ms)
  tab.type("Time", "100")
  expect slider_at(tab) == 100 and title(tab) == "Sunset into Owl"
  tab.press("e")
  expect summary_after_skip(tab) == "Every pixel delivered"
  wait(7s)
  expect title(tab) == "Sunset into Butterfly" and tab.is_visible("Play")
}

test "a skip keeps a followed grain's ring, and heals a shake that has only just been made" {
  set_time_limit(480s)
  tab = open_with_gpu()
  (target_x, target_y) = opening_destination(cell_at(60, 80))
  for label in ["Go on to the next picture", "Follow"] { tab.click(label) }
  drag(tab, (60.5, 80.5), (60.5, 80.5))
  tab.click("Skip to the end")
  expect summary_after_skip(tab) == "Every pixel delivered"
  draw_frame(tab)
  expect white_count(tab, target_x, target_y, 2.2) >= 12

  tab.click("Wall")
  (steps, whole) = (slider_at(tab), sample(tab))
  for key in ["x", "e"] { tab.press(key) }
  expect summary_after_skip(tab) == "Every pixel delivered"
  expect sample(tab) == whole and slider_at(tab) > steps + 200
}

test "choosing a picture to start from calls a skip off, and its grains set off as usual" {
  set_time_limit(240s)
  tab = open_with_gpu()
  tab.press("e")
  wait(34ms)
  expect is_skipping(tab)
  tab.click("Start from Planet")
  expect step_count(tab) == "Step 0 of 0" and not is_skipping(tab)
  draw_frame(tab)
  expect_picture(tab, picture_of(3))
  wait(1850ms)
  expect step_count(tab) == "Step 0 of 0"
  wait(1s)
  expect 10 <= slider_at(tab) <= 13
}

test "the page answers during a skip, and Pause calls it off with each bead in its cell" {
  set_time_limit(480s)
  tab = open_with_gpu()
  tab.resize(390, 800)
  tab.tap("Skip to the end")
  wait(67ms)
  for label in ["Currents", "Fast", "Smear"] { tab.tap(label) }
  steps = slider_at(tab)
  expect is_skipping(tab) and slider_at(tab) > steps > 0
  tab.tap("Currents")
  tab.tap("Pause")
  (count, stopped) = (step_count(tab), sample(tab))
  wait(1s)
  expect not is_skipping(tab)
    and step_count(tab) == count
    and summary(tab) != "Every pixel delivered"
  for key in [",", "."] { tab.press(key) }
  expect sample(tab) == stopped
}

test "a skip doesn't wait for frames, and outlasts the GPU" {
  set_time_limit(480s)
  tab = open_with_gpu()
  tab.press("e")
  wait(67ms)
  tab.set_frame_rate(1)
  tab.lose_gpu(missing_for: 1s)
  expect becomes_true(6s, () => summary(tab) == "Every pixel delivered")
}

test "holding E or Enter down skips one delivery, and doesn't hold up the tour" {
  set_time_limit(480s)
  tab = open_with_gpu()
  key = each("e", "enter")
  tab.focus("Skip to the end")
  tab.key_down(key)
  expect summary_after_skip(tab) == "Every pixel delivered"
  steps = slider_at(tab)
  for tenth in 1..=70 {
    tab.key_repeat(key)
    wait(100ms)
    expect not is_skipping(tab)
    if tenth <= 58 { expect title(tab) == "Sunset into Owl" }
  }

  expect title(tab) == "Sunset into Butterfly" and 10 <= slider_at(tab) - steps <= 16
}

test "Tab goes from Step forward to the skip button, whose tooltip has its name and its key" {
  tab = open_tab("/")
  (across, down) = each((1200, 700), (390, 800))
  tab.resize(across, down)
  tab.press_in("Step forward", "tab")
  expect tab.is_focused(role(:button, "Skip to the end"))
  wait(500ms)
  expect tab.texts(role(:tooltip)) == ["Skip to the end E"]
}
