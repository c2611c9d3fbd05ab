// How the page opens, and how it gets by without its GPU. Its other tests are in page/, by subject.
import random
import test_tabs { becomes_true, open_tab, role, wait }
import ./grid { cell_at }
import ./page/helpers {
  is_marked, point_at, step_count, summary, summary_after_skip, title, drag, draw_frame,
  expect_picture, is_wall, open_with_gpu, picture_of, shows,
}

with test_tabs

test "the page opens on the first picture, a grain to a cell" {
  set_time_limit(240s)
  tab = open_with_gpu()
  draw_frame(tab)
  expect_picture(tab, picture_of(0))
}

test "the first walls are drawn, with their gates open" {
  set_time_limit(240s)
  tab = open_with_gpu()
  draw_frame(tab)
  expect is_wall(tab, 10, 60) and is_wall(tab, 150, 60)
  expect not is_wall(tab, 33, 60) and not is_wall(tab, 10, 62)
}

test "README.md's first visit goes just as it's written" {
  set_time_limit(1200s)
  tab = open_with_gpu()
  expect becomes_true(40s, () => summary(tab) == "Every pixel delivered")
  expect becomes_true(7s, () => title(tab) == "Sunset into Butterfly")

  tab.press("p")
  for label in ["No walls", "Start from Sunset", "Turn into Owl"] { tab.click(label) }
  expect step_count(tab) == "Step 0 of 0" and title(tab) == "Sunset into Owl"

  // The loop goes round the sun, and ends across its own start.
  point_at(tab, 85, 25)
  tab.pointer_down()
  for (x, y) in [(140.0, 25.0), (140.0, 70.0), (90.0, 70.0), (90.0, 20.0)] { point_at(tab, x, y) }
  tab.pointer_up()
  draw_frame(tab)
  expect is_marked(tab, 140, 50)
  tab.press("e")
  expect summary_after_skip(tab).ends_with(" grains are walled off. Open a gap!")

  tab.press("g")
  drag(tab, (115.0, 25.0), (115.0, 25.0))
  draw_frame(tab)
  expect is_wall(tab, 140, 50)
  tab.press("e")
  expect summary_after_skip(tab) == "Every pixel delivered"

  tab.press("r")
  wait(1s)
  tab.press("p")
  expect summary(tab).starts_with("Looking back") and tab.is_visible("Play")
}

test "a browser without WebGPU is told so" {
  tab = open_tab("/")
  expect tab.texts(role(:alert)) == ["This page needs a browser that has WebGPU."]
}

test "a delivery carries on after the GPU is lost and found" {
  set_time_limit(240s)
  tab = open_with_gpu()
  tab.click("Start from Planet")
  drag(tab, (30.0, 10.0), (30.0, 50.0))
  wait(100ms)
  tab.click("Pause")
  tab.lose_gpu(missing_for: 1s)
  wait(3s)
  draw_frame(tab)
  expect is_wall(tab, 30, 20)
  expect shows(tab, cell_at(114, 50), picture_of(3)[cell_at(114, 50)])
}

test "the tray is drawn again if the GPU is lost and found while the tab is hidden" {
  set_time_limit(240s)
  tab = open_with_gpu()
  drag(tab, (30.0, 10.0), (30.0, 50.0))
  wait(100ms)
  tab.hide()
  tab.lose_gpu(missing_for: 1s)
  wait(10s)
  tab.show()
  wait(100ms)
  draw_frame(tab)
  expect is_wall(tab, 30, 20)
}

test "however the GPU and the tab come and go, the page ends up drawing and obeying" {
  set_time_limit(480s)
  tab = open_with_gpu()
  var rng = random.new(1)
  tab.click("Pause")
  for round in 0..6 {
    for _ in 0..6 {
      if rng.chance(0.6) { tab.hide() } else { tab.show() }
      if rng.chance(0.5) { tab.lose_gpu(missing_for: Duration.from_ms(rng.below(3000))) }
      wait(Duration.from_ms(rng.below(4000)))
    }

    tab.show()
    wait(6s)
    x = F64(20 + 10 * round)
    drag(tab, (x, 10.0), (x, 50.0))
    draw_frame(tab)
    expect is_wall(tab, 20, 20) and is_wall(tab, x, 20)
  }
}
