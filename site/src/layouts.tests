import ./helpers { room_count }

test "each layout leaves the tray in one piece" {
  for layout in Layout.all {
    expect room_count(layout.walls()) == 1
    expect (layout.walls() == Walls()) == (layout == :open)
  }
}

test "a layout is known by its walls, but not once a piece has been added or taken away" {
  catalog = Catalog()
  for layout in Layout.all {
    var walls = layout.walls()
    expect catalog.layout_with(walls) == layout
    cell = walls.below.find(true) else 0
    walls.below[cell] = not walls.below[cell]
    expect catalog.layout_with(walls) is none
  }
}
