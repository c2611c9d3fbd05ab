// Choosing the two pictures, and bringing a photo.
import test_tabs { becomes_true, css, open_tab, wait }
import ../grid { cell_at }
import ./helpers {
  chosen_layouts, draw_frame, open_with_gpu, shows, square_photo, step_count, summary_after_skip,
  title,
}

with test_tabs

// A PNG of 192 by 120, whose left half is transparent, and whose right half is #2040a0.
const half_clear_photo: [u8] = embed "half_clear.png"

test "the thumbnails show the pictures" {
  tab = open_tab("/")
  seen = tab.color_at(css(`[aria-label="Turn into Sunset"] canvas`), 2, 2)
  expect seen.b > seen.r > seen.g and seen.a == 255
}

test "starting from the second picture makes the next one the second, and the list goes round" {
  set_time_limit(240s)
  tab = open_with_gpu()
  for label in ["Turn into Lighthouse", "Start from Lighthouse"] { tab.click(label) }
  wait(100ms)
  expect title(tab) == "Lighthouse into Sunset"
}

test "a refill during the tour's wait brings back the layout that the tour took away" {
  set_time_limit(480s)
  tab = open_with_gpu()
  tab.press("e")
  expect summary_after_skip(tab) == "Every pixel delivered"
  wait(2s)
  expect chosen_layouts(tab) == ["No walls"]
  tab.click("Start from Planet")
  expect chosen_layouts(tab) == ["Gates"]
  expect title(tab) == "Planet into Owl" and step_count(tab) == "Step 0 of 0"
}

test "a photo is cropped to fill the tray, as the first picture or the second" {
  set_time_limit(240s)
  tab = open_with_gpu()
  tab.add_file("square.bmp", "image/bmp", square_photo())
  tab.type(css("aside section:first-of-type input"), "square.bmp")
  expect becomes_true(1s, () => title(tab) == "Photo 1 into Owl")
  draw_frame(tab)
  expect shows(tab, cell_at(20, 1), 0x2040a0) and shows(tab, cell_at(170, 118), 0xe09030)
  expect not tab.is_checked("Go on to the next picture")

  tab.drop_files(css("#tray"), ["square.bmp"])
  expect becomes_true(1s, () => title(tab) == "Photo 1 into Photo 2")
}

test "whatever is transparent in a photo comes out white" {
  set_time_limit(240s)
  tab = open_with_gpu()
  tab.click("Pause")
  tab.add_file("half_clear.png", "image/png", half_clear_photo)
  tab.type(css("aside section:first-of-type input"), "half_clear.png")
  expect becomes_true(1s, () => title(tab) == "Photo 1 into Owl")
  draw_frame(tab)
  expect shows(tab, cell_at(40, 30), 0xffffff) and shows(tab, cell_at(150, 30), 0x2040a0)
}

test "a file that isn't a picture is refused" {
  tab = open_tab("/")
  tab.add_file("notes.txt", "text/plain", "Buy sand.".bytes)
  tab.drop_files(css("#tray"), ["notes.txt"])
  expect becomes_true(1s, () => tab.is_visible("notes.txt couldn't be read as a picture."))
  expect tab.count(css(".thumbnails button")) == 12
}
