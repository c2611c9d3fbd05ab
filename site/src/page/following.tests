// Following a grain, and telling its ring from a tool's brush.
import test_tabs { wait }
import ../commands { Tool }
import ../grid { cell_at }
import ./helpers {
  color_at, drag, draw_frame, is_gold, is_white, open_with_gpu, opening_destination, point_at,
  white_count,
}

with test_tabs

test "a grain that's followed has a ring round it, a trail, and a target on its destination" {
  set_time_limit(240s)
  (target_x, target_y) = opening_destination(cell_at(62, 85))
  tab = open_with_gpu()
  tab.click("Follow")
  drag(tab, (62.5, 85.5), (62.5, 85.5))
  point_at(tab, 5, 5)
  draw_frame(tab)
  expect is_white(color_at(tab, 62.5, 85.5 + 2.2))
  expect is_gold(color_at(tab, target_x + 3, target_y))

  // The trail begins where the grain did.
  wait(5s)
  draw_frame(tab)
  expect is_gold(color_at(tab, 62.5, 85.5))
}

test "a grain is followed until another tool is chosen, and choosing Follow doesn't bring it back" {
  set_time_limit(240s)
  tab = open_with_gpu()
  tab.click("Pause")
  tab.press("f")
  drag(tab, (62.5, 85.5), (62.5, 85.5))
  point_at(tab, 5, 5)
  for (key, has_ring) in [("f", true), ("c", true), ("f", true), ("g", false), ("f", false)] {
    tab.press(key)
    draw_frame(tab)
    expect if has_ring {
      white_count(tab, 62.5, 85.5, 2.2) >= 12
    } else {
      white_count(tab, 62.5, 85.5, 2.2) == 0
    }
  }
}

test "the Follow brush can't be taken for the ring round the grain" {
  set_time_limit(240s)
  tab = open_with_gpu()
  tab.resize(1920, 1100)
  tab.click("Follow")
  drag(tab, (60.5, 80.5), (60.5, 80.5))
  point_at(tab, 80, 90)
  draw_frame(tab)
  expect white_count(tab, 60.5, 80.5, 2.2) == 16
  expect white_count(tab, 80, 90, 2.2) == 4
}

test "every tool's brush shows, and none is a ring of about the followed grain's size" {
  set_time_limit(480s)
  tab = open_with_gpu()
  tab.resize(1920, 1100)
  tab.click("Pause")
  for tool in Tool.all {
    tab.press(tool.key)
    point_at(tab, 30, 100)
    draw_frame(tab)
    expect white_count(tab, 30, 100, F64(tool.radius)) >= 4
    for radius in [1.6, 1.9, 2.2, 2.5, 2.8] { expect white_count(tab, 30, 100, radius) <= 4 }
  }
}
