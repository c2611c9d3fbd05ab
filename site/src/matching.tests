import ./pictures/gallery

// What the tray shows once every grain has been delivered.
fn delivered(first: Picture, second: Picture) -> Picture {
  var shown = List.filled(cell_count, u32(0))
  for grain, cell in destinations(first, second) { shown[cell] = first[grain] }
  shown
}

fn halves(left: Color, right: Color) -> Picture {
  List.filled_by(cell_count, cell => if grid.column(cell) < grid.width / 2 { left } else { right })
}

expect [0x000000, 0x0000ff, 0xff0000, 0x00ff00, 0xffffff].map(c => brightness(u32(c)))
  == [0, 28, 76, 149, 255]

test "dark grains go to the dark places, even if those are lighter than any grain" {
  expect delivered(halves(0x101010, 0x303030), halves(0xffffff, 0xc0c0c0))
    == halves(0x303030, 0x101010)
}

test "a picture that turns into itself stays as it is" {
  for exhibit in gallery.paint_all() {
    expect destinations(exhibit.picture, exhibit.picture)
      == List.filled_by(cell_count, cell => cell)
  }
}

test "a blank picture is still given a grain for each cell" {
  expect Set.of(destinations(halves(0x101010, 0xff0000), halves(0, 0))).size == cell_count
}

test "in every pair of pictures, grains end up in places of about their own brightness" {
  set_time_limit(120s)
  exhibits = gallery.paint_all()
  for first in exhibits {
    for second in exhibits {
      var total_gap = 0
      for cell, color in delivered(first.picture, second.picture) {
        total_gap += (brightness(color) - brightness(second.picture[cell])).abs()
      }

      // On average, the gap is under a tenth of the way from black to white.
      expect total_gap / cell_count <= 24
    }
  }
}
