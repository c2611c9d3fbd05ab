// Drawing walls and opening gaps, with a mouse or a finger.
import random
import test_tabs { BrowserTab, css }
import ./helpers {
  cell_size, chosen_layouts, color_at, drag, draw_frame, is_wall, open_with_gpu, point_at,
  tab_to_tray,
}

with test_tabs

// The page hears a press in the middle of the tray, and never its release, as if a menu took that.
fn lose_a_release(tab: BrowserTab) { tab.fire_event(css("#tray"), "pointerdown") }

test "dragging draws a wall, the gap tool opens it, and a layout replaces it" {
  set_time_limit(240s)
  tab = open_with_gpu()
  drag(tab, (30.0, 10.0), (30.0, 50.0))
  point_at(tab, 60, 50)
  draw_frame(tab)
  expect is_wall(tab, 30, 20) and is_wall(tab, 30, 40) and not is_wall(tab, 45, 50)

  tab.press("g")
  expect tab.texts(css(".hint")) == ["Drag across a wall to open a gap."]
  drag(tab, (20.0, 20.0), (40.0, 20.0))
  draw_frame(tab)
  expect not is_wall(tab, 30, 20) and is_wall(tab, 30, 40)

  // The brush is a white ring round the pointer.
  expect color_at(tab, 44, 20).b > 220 and color_at(tab, 42, 20).b < 180

  tab.click("Maze")
  draw_frame(tab)
  expect not is_wall(tab, 30, 40) and is_wall(tab, 48, 24)
}

test "a gap that's one cell wide can be seen" {
  set_time_limit(240s)
  tab = open_with_gpu()
  drag(tab, (30.0, 10.0), (30.0, 30.0))
  drag(tab, (30.0, 31.0), (30.0, 50.0))
  point_at(tab, 5, 5)
  draw_frame(tab)
  expect is_wall(tab, 30, 29) and is_wall(tab, 30, 32)

  // The sky there has little green, and a rail has a lot.
  for y in [30.3, 30.5, 30.7] { expect color_at(tab, 30, y).g < 120 }
}

test "a layout is shown as chosen while its walls are the ones that stand" {
  set_time_limit(240s)
  tab = open_with_gpu()
  expect chosen_layouts(tab) == ["Gates"]
  tab.click("Maze")
  expect chosen_layouts(tab) == ["Maze"]
  drag(tab, (10.0, 5.0), (20.0, 5.0))
  expect chosen_layouts(tab).is_empty()

  // Rubbing that wall out leaves the maze again.
  tab.click("Gap")
  drag(tab, (10.0, 5.0), (20.0, 5.0))
  expect chosen_layouts(tab) == ["Maze"]
  tab.click("No walls")
  expect chosen_layouts(tab) == ["No walls"]
}

test "a second finger doesn't join in a stroke" {
  set_time_limit(240s)
  tab = open_with_gpu()
  scale = cell_size(tab)
  tab.finger_down(css("#tray"), 20 * scale, 20 * scale)
  tab.finger_down(css("#tray"), 100 * scale, 20 * scale, finger: 2)
  tab.finger_move(css("#tray"), 100 * scale, 40 * scale, finger: 2)
  tab.finger_move(css("#tray"), 20 * scale, 40 * scale)
  draw_frame(tab)
  expect is_wall(tab, 20, 30) and not is_wall(tab, 100, 30) and not is_wall(tab, 60, 20)
}

test "a mouse whose release was swallowed doesn't go on drawing" {
  set_time_limit(240s)
  tab = open_with_gpu()
  lose_a_release(tab)
  point_at(tab, 96, 20)
  expect chosen_layouts(tab) == ["Gates"]
}

test "whichever releases are lost, the mouse builds just where it's dragged" {
  set_time_limit(240s)
  tab = open_with_gpu()
  tab.click("Pause")
  point_at(tab, 50, 20)
  var rng = random.new(1), x = 50.0
  for _ in 0..60 {
    is_drag = rng.chance(0.2)
    if rng.chance(0.5) { lose_a_release(tab) }
    is_held = is_drag or rng.chance(0.5)
    if is_held { tab.pointer_down() } else { x = F64(20 + rng.below(100)) }
    point_at(tab, x + (if is_drag { 10 } else { 0.1 }), 20)
    if is_held { tab.pointer_up() }
    expect chosen_layouts(tab).is_empty() == is_drag

    // Rubbing out just what was dragged leaves the layout as it was.
    if is_drag {
      tab.press("g")
      drag(tab, (x + 10, 20.0), (x, 20.0))
      tab.press("w")
      expect chosen_layouts(tab) == ["Gates"]
    }
  }
}

test "a mouse that leaves the tray after a lost release doesn't lock the keyboard out" {
  set_time_limit(240s)
  tab = open_with_gpu()
  point_at(tab, 50, 20)
  lose_a_release(tab)
  tab.hover("Shake")
  tab_to_tray(tab)
  tab.press("shift+up")
  expect chosen_layouts(tab).is_empty()
}
