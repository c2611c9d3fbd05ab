// Scrolling the page, which never changes what's happening in the tray.
import test_tabs { BrowserTab, css, wait }
import ./helpers {
  chosen_layouts, is_skipping, open_phone, open_with_gpu, point_at, press_times, slider_at,
  step_count, summary,
}

with test_tabs

fn page_top(tab: BrowserTab) -> F64 { tab.bounding_box(css("main")).y }

// Puts a finger on a control, this far along it, and moves it by each of these in turn.
fn swipe(tab: BrowserTab, target: Str, share: F64, moves: [(F64, F64)]) {
  box = tab.bounding_box(target)
  var x = box.x + box.width * share, y = box.y + box.height / 2
  tab.finger_down(css("main"), x, y - page_top(tab))
  for (across, down) in moves {
    wait(67ms)
    (x, y) = (x + across, y + down)
    tab.finger_move(css("main"), x, y - page_top(tab))
  }

  tab.finger_up()
  wait(67ms)
}

fn swipe_up_from_slider(tab: BrowserTab) {
  tab.scroll_by(css("#count"), 0, -1000)
  swipe(tab, "Time", 0.25, [(0.0, -160.0)])
  expect page_top(tab) < -100
}

// All that shows what's happening in the tray, apart from a count that's running.
fn goings_on(tab: BrowserTab) -> List<Text> {
  wait(67ms)
  tab.texts(css(`[aria-pressed="true"], .headline h2, [aria-label="Play"]`))
    + ["{tab.is_checked("Go on to the next picture")} {tab.is_visible("Play")}"]
    + (if tab.is_visible("Play") { [step_count(tab), summary(tab), tab.value("Time")] } else { [] })
}

test "a swipe that starts on the slider only scrolls, and a tap there goes back in time" {
  set_time_limit(480s)
  tab = open_phone(390, 800)
  wait(8s)
  steps = slider_at(tab)
  swipe_up_from_slider(tab)
  expect tab.is_visible("Pause") and slider_at(tab) > steps
  expect summary(tab).starts_with("On their way")

  tab.scroll_by(css("#count"), 0, -1000)
  steps_then = slider_at(tab)
  swipe(tab, "Time", 0.25, [])
  shown = slider_at(tab)
  expect tab.is_visible("Play") and (4 * shown - steps_then).abs() < 20

  tab.type("Time", "100")
  count = step_count(tab)
  swipe_up_from_slider(tab)
  expect step_count(tab) == count and slider_at(tab) == 100 and tab.is_visible("Play")

  tab.press("e")
  swipe_up_from_slider(tab)
  expect is_skipping(tab)
}

test "wherever a scroll starts, and however it slants, it changes nothing in the tray" {
  set_time_limit(480s)
  tab = open_phone(390, 800)
  press_times(tab, ".", 12)
  tab.press(each("p", ","))
  before = goings_on(tab)
  swipes: List<List<(F64, F64)>> = [
    [(0.0, -90.0)],
    [(-60.0, -70.0)],
    [(6.0, 0.0), (0.0, -90.0)],
    [(0.0, -30.0), (70.0, -10.0)],
  ]

  others = [
    "Rewind", "Step back", "Step forward", "Skip to the end", "Gap", "Shake", "Start from Owl",
  ]
  for (target, share) in others.map(label => (label, 0.5))
      + [("Time", 0.2), ("Time", 0.5), ("Time", 0.8)] {
    for moves in if target == "Time" { swipes[..] } else { swipes[..1] } {
      swipe(tab, target, share, moves)
      expect page_top(tab) < 0 and goings_on(tab) == before
      tab.scroll_by(target, 0, -1000)
      expect page_top(tab) == 0 and goings_on(tab) == before
    }
  }
}

test "scrolling under a mouse that's held on the tray draws nothing" {
  set_time_limit(240s)
  tab = open_with_gpu()
  tab.resize(480, 240)
  tab.click("Pause")
  point_at(tab, 33, 20)
  tab.pointer_down()
  tab.scroll_by(css("#tray"), 0, 40)
  point_at(tab, 33, 59)
  tab.pointer_up()
  expect page_top(tab) < 0 and chosen_layouts(tab) == ["Gates"]
}
