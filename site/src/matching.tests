import random
import ./pictures/gallery

// What the tray shows once every grain has been delivered.
fn delivered(first: Picture, second: Picture) -> Picture {
  var shown = List.filled(cell_count, u32(0))
  for grain, cell in destinations(first, second) { shown[cell] = first[grain] }
  shown
}

fn halves(left: Color, right: Color) -> Picture {
  List.filled_by(cell_count, cell => if grid.column(cell) < grid.width / 2 { left } else { right })
}

expect [0x000000, 0x0000ff, 0xff0000, 0x00ff00, 0xffffff].map(c => brightness(u32(c)))
  == [0, 28, 76, 149, 255]

test "dark grains go to the dark places, even if those are lighter than any grain" {
  expect delivered(halves(0x101010, 0x303030), halves(0xffffff, 0xc0c0c0))
    == halves(0x303030, 0x101010)
}

// A black square, ten cells to a side, on white paper.
fn blot(x: Int, y: Int) -> Picture {
  List.filled_by(cell_count, cell => {
    if x <= grid.column(cell) < x + 10 and y <= grid.row(cell) < y + 10 { 0 } else { 0xffffff }
  })
}

test "one small drawing turns into another that has as much ink" {
  wanted = blot(140, 60)
  var misplaced = 0
  for cell, color in delivered(blot(20, 80), wanted) {
    if color != wanted[cell] { misplaced += 1 }
  }

  expect misplaced == 0
}

test "a picture that turns into itself stays as it is" {
  for exhibit in gallery.paint_all() {
    expect destinations(exhibit.picture, exhibit.picture)
      == List.filled_by(cell_count, cell => cell)
  }
}

test "a blank picture is still given a grain for each cell" {
  expect Set.of(destinations(halves(0x101010, 0xff0000), halves(0, 0))).size == cell_count
}

test "in every pair of pictures, grains end up in places of about their own brightness" {
  set_time_limit(120s)
  exhibits = gallery.paint_all()
  for first in exhibits {
    for second in exhibits {
      var total_gap = 0
      for cell, color in delivered(first.picture, second.picture) {
        total_gap += (brightness(color) - brightness(second.picture[cell])).abs()
      }

      // On average, the gap is under a tenth of the way from black to white.
      expect total_gap / cell_count <= 24
    }
  }
}

// Random colors, from a palette that may be small enough for most of them to tie.
fn speckled(seed: u32, palette_size: Int) -> Picture {
  var rng = random.new(seed)
  palette = List.filled_by(palette_size, _ => u32(rng.below(0x100_0000)))
  List.filled_by(cell_count, _ => palette[rng.below(palette_size)])
}

type PaletteSize = Int where 1 <= it <= 2000

test "in any two pictures, each grain lands where the brightness is of about its own rank" (
  seeds: (u32, u32),
  palette_sizes: (PaletteSize, PaletteSize),
) {
  (first, second) = (speckled(seeds.0, palette_sizes.0), speckled(seeds.1, palette_sizes.1))
  wanted = second.map(color => brightness(color)).sorted()
  var darker_than = List.filled(257, 0)
  for color in first { darker_than[brightness(color) + 1] += 1 }
  for level in 0..256 { darker_than[level + 1] += darker_than[level] }

  for grain, place in destinations(first, second) {
    level = brightness(first[grain])
    lowest = max(darker_than[level] - 479, 0)
    highest = min(darker_than[level + 1] + 478, cell_count - 1)
    expect wanted[lowest] <= brightness(second[place]) <= wanted[highest]
  }
}
