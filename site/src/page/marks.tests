// The marks on the walls that keep grains from their destinations.
import test_tabs { BrowserTab, wait }
import ./helpers { color_at, drag, draw_frame, is_marked, is_wall, open_with_gpu, point_at }

with test_tabs

fn drag_box(tab: BrowserTab, a: (F64, F64), b: (F64, F64)) {
  point_at(tab, a.0, a.1)
  tab.pointer_down()
  for (x, y) in [(b.0, a.1), b, (a.0, b.1), a] { point_at(tab, x, y) }
  tab.pointer_up()
}

test "a shut room's wall is marked at once, and stays so, while the others are plain" {
  set_time_limit(240s)
  tab = open_with_gpu()
  tab.click("No walls")
  drag(tab, (96.0, 0.2), (96.0, 125.0))
  drag(tab, (96.0, 60.0), (120.0, 60.0))
  drag(tab, (20.0, 20.0), (20.0, 60.0))
  for key in ["s", "c", "x"] {
    tab.press(key)
    draw_frame(tab)
    expect is_marked(tab, 96, 5) and is_marked(tab, 96, 115)
    expect is_wall(tab, 110, 60) and is_wall(tab, 20, 40)
    drag(tab, (80.0, 60.0), (110.0, 80.0))
    wait(1s)
  }
}

test "a one-cell room's mark is five cells across on a phone, even while paused or in a corner" {
  set_time_limit(240s)
  tab = open_with_gpu()
  tab.resize(390, 800, pixel_ratio: 3)
  tab.click("Pause")
  tab.click("No walls")
  drag_box(tab, (50.0, 50.0), (51.0, 51.0))
  drag_box(tab, (191.0, 119.0), (191.7, 119.7))
  point_at(tab, 5, 5)
  draw_frame(tab)
  for (x, y) in [(50.5, 50.5), (189.3, 117.3)] {
    expect is_marked(tab, x - 2.5, y) and is_marked(tab, x + 2.5, y)
    expect is_marked(tab, x, y - 2.5) and is_marked(tab, x, y + 2.5)

    // A dark edge sets it off from a picture of the same color.
    expect color_at(tab, x - 3.15, y).r < 40
  }

  tab.click("Gap")
  drag(tab, (50.5, 50.5), (50.5, 50.5))
  draw_frame(tab)
  expect not is_marked(tab, 50.5, 50.5) and not is_marked(tab, 48, 50.5)
  expect is_marked(tab, 186.8, 117.3)
}

test "the marks follow each change of picture, though the walls stay" {
  set_time_limit(240s)
  tab = open_with_gpu()
  for label in ["Pause", "No walls", "Turn into Sunset"] { tab.click(label) }
  drag_box(tab, (120.0, 70.0), (140.0, 90.0))
  draw_frame(tab)
  expect is_wall(tab, 130, 70)
  tab.click("Turn into Butterfly")
  draw_frame(tab)
  expect is_marked(tab, 130, 70)
  tab.click("Turn into Sunset")
  draw_frame(tab)
  expect is_wall(tab, 130, 70)
  tab.click("Start from Planet")
  draw_frame(tab)
  expect is_marked(tab, 130, 70)
}
