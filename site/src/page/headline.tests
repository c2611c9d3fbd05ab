// The figures that the headline gives.
import test_tabs { becomes_true, wait }
import ../grid
import ./helpers { destinations, drag, open_with_gpu, summary, summary_after_skip }

with test_tabs

test "the viewer is told how many grains are walled off" {
  set_time_limit(240s)
  tab = open_with_gpu()
  tab.click("No walls")
  tab.click("Fast")
  drag(tab, (96.0, 0.2), (96.0, 125.0))

  // Each grain that has to cross the middle has another that has to cross back.
  var crossing = 0
  for grain, cell in destinations(0, 1) {
    if grid.column(grain) < 96 <= grid.column(cell) { crossing += 2 }
  }

  // At the normal speed, this would take too long.
  expect becomes_true(
    8s,
    () => summary(tab) == "{crossing.with_commas()} grains are walled off. Open a gap!",
  )
}

test "a paused headline gives the grains' distance as soon as a gap lets them through" {
  set_time_limit(480s)
  tab = open_with_gpu()
  for label in ["Pause", "No walls"] { tab.click(label) }
  drag(tab, (0.2, 60.0), (200.0, 60.0))
  tab.press("e")
  expect summary_after_skip(tab).contains("walled off")
  tab.press("g")
  drag(tab, (20.0, 60.0), (20.0, 60.0))
  wait(100ms)
  expect summary(tab) == "On their way, with 49 cells to go on average"
}
