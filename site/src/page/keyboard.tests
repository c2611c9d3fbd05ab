// Using the tools by keyboard, and holding a key down.
import test_tabs { open_tab, wait }
import ../commands { Tool }
import ./helpers {
  chosen_layouts, color_at, draw_frame, is_gold, is_wall, open_with_gpu, press_times, summary,
  tab_to_tray,
}

with test_tabs

test "a wall can be drawn with only the keyboard" {
  set_time_limit(240s)
  tab = open_with_gpu()
  hint = "Arrows move the brush, and Shift drags it."
  expect not tab.is_visible(hint)
  tab_to_tray(tab)
  expect tab.is_visible(hint)

  // The brush starts in the middle, and moves two cells at a time.
  press_times(tab, "up", 5)
  press_times(tab, "shift+left", 10)
  draw_frame(tab)
  expect is_wall(tab, 86, 50) and not is_wall(tab, 96, 55)
}

test "an arrow key draws with Shift, but not if Ctrl or Alt is held too" {
  set_time_limit(240s)
  tab = open_with_gpu()
  tab.click("Pause")
  tab_to_tray(tab)
  for key in ["ctrl+shift+up", "alt+shift+up"] {
    tab.press(key)
    expect chosen_layouts(tab) == ["Gates"]
  }

  tab.press("shift+up")
  expect chosen_layouts(tab).is_empty()
}

test "every tool works with only the keyboard" {
  set_time_limit(480s)
  tab = open_with_gpu()
  tab.press_in("Go on to the next picture", "space")
  for tool in Tool.all {
    // The picture is finished, and has a wall across its middle.
    for label in ["Start from Sunset", "Turn into Sunset", "Gates"] { tab.press_in(label, "enter") }
    tab_to_tray(tab)
    tab.press(tool.key)

    // This drags from the middle to (116, 60), and then takes the brush away.
    press_times(tab, "shift+right", 10)
    press_times(tab, "left", 10)
    wait(2500ms)
    draw_frame(tab)
    expect is_wall(tab, 99, 60) == (tool == :wall)
    expect is_wall(tab, 110, 60) == (tool != :gap)
    expect (summary(tab) != "Every pixel delivered") == (tool == :smear)
    expect is_gold(color_at(tab, 116.5, 63.5)) == (tool == :follow)
  }
}

test "holding P down leaves the world paused" {
  tab = open_tab("/")
  tab.key_down("p")
  tab.key_repeat("p")
  expect tab.is_visible("Play")
}

test "holding any letter down leaves the controls as one press did" {
  tab = open_tab("/")
  for letter in "abcdefghijklmnopqrstuvwxyz".chars {
    tab.key_down("{letter}")
    pressed = tab.screen()
    for _ in 0..2 {
      tab.key_repeat("{letter}")
      expect tab.screen() == pressed
    }

    tab.key_up("{letter}")
  }
}
