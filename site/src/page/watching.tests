// Watching the grains arrive, at each speed, and the tour going on.
import test_tabs { BrowserTab, becomes_true, css, wait }
import ../grid { cell_at }
import ./helpers {
  chosen_layouts, color_at, colored_count, drag, draw_frame, expect_picture, finished,
  open_with_gpu, picture_of, probes, shows, summary, summary_after_skip, title,
}

with test_tabs

// How much red there is at the corners of twenty cells in the sun.
fn corner_light(tab: BrowserTab) -> Int {
  List.filled_by(20, k => color_at(tab, F64(104 + k), 46).r).sum()
}

test "the chosen picture emerges in the first one's colors, and heals after a smear" {
  set_time_limit(480s)
  tab = open_with_gpu()
  for label in [
    "Start from Planet",
    "Turn into Sunflower",
    "No walls",
    "Fast",
    "Go on to the next picture",
  ] {
    tab.click(label)
  }

  draw_frame(tab)
  expect tab.texts(css(".headline"))
    == ["Planet into Sunflower 23,040 grains, each with an address"]
  expect_picture(tab, picture_of(3))

  wait(2s)
  expect summary(tab).starts_with("On their way, with ")
  expect becomes_true(20s, () => summary(tab).ends_with(" of 23,040 delivered"))
  expect becomes_true(20s, () => summary(tab) == "Every pixel delivered")
  wait(4s)
  draw_frame(tab)
  wanted = finished(3, 4)
  expect_picture(tab, wanted)

  // This drags the flower's dark middle out over its petals.
  tab.click("Smear")
  drag(tab, (96.0, 55.0), (140.0, 55.0))
  wait(500ms)
  draw_frame(tab)
  petals = List.filled_by(12, k => cell_at(122 + k, 55))
  expect petals.count(cell => shows(tab, cell, wanted[cell])) <= 6
  expect becomes_true(20s, () => summary(tab) == "Every pixel delivered")
}

test "round beads close up into tiles once they're delivered, and a shake scatters them" {
  set_time_limit(240s)
  tab = open_with_gpu()
  draw_frame(tab)
  between_beads = corner_light(tab)
  tab.click("Turn into Sunset")
  wait(2500ms)
  draw_frame(tab)
  expect summary(tab) == "Every pixel delivered"
  expect corner_light(tab) > between_beads + 200

  tab.click("Shake")
  wait(2s)
  draw_frame(tab)
  expect summary(tab).starts_with("On their way")
  first = picture_of(0)
  sun = List.filled_by(20, k => cell_at(104 + k, 40))
  expect sun.count(cell => shows(tab, cell, first[cell])) < 15
}

test "the currents view is gray while grains are still, and colored where they move" {
  set_time_limit(240s)
  tab = open_with_gpu()
  tab.press("c")
  draw_frame(tab)
  expect colored_count(tab) == 0
  wait(6s)
  draw_frame(tab)
  expect colored_count(tab) >= 10
}

test "the grains wait while the world is paused, and then set off" {
  set_time_limit(240s)
  tab = open_with_gpu()
  first = picture_of(0)
  tab.click("Pause")
  wait(4s)
  draw_frame(tab)
  expect probes.all(cell => shows(tab, cell, first[cell]))

  tab.click("Play")
  wait(8s)
  draw_frame(tab)
  expect probes.count(cell => shows(tab, cell, first[cell])) <= 1
}

test "at the slow speed, a new picture lies still for ten seconds, and then takes twelve steps in five" {
  set_time_limit(240s)
  tab = open_with_gpu()
  for label in ["Pause", "Slow", "Start from Sunset", "Play"] { tab.click(label) }
  wait(9900ms)
  expect tab.texts(css("#count")) == ["Step 0 of 0"]
  wait(5100ms)
  expect tab.texts(css("#count")) == ["Step 12 of 12"]
}

test "the tour goes through the pictures and the layouts in order, and round again" {
  set_time_limit(1200s)
  tab = open_with_gpu()
  tour: List<(Text, Text)> = [
    ("Owl", "Gates"), ("Butterfly", "Rings"), ("Planet", "Funnel"), ("Sunflower", "Arches"),
    ("Lighthouse", "Pinwheel"), ("Sunset", "Maze"), ("Owl", "No walls"), ("Butterfly", "Gates"),
  ]

  for (second, layout) in tour {
    expect becomes_true(7s, () => title(tab) == "Sunset into {second}")
    expect chosen_layouts(tab) == [layout]
    tab.press("e")
    expect summary_after_skip(tab) == "Every pixel delivered"
  }
}
