import ./helpers { chamber_count }

test "each layout leaves the tray in one piece" {
  for layout in Layout.all {
    expect chamber_count(layout.walls()) == 1
    expect (layout.walls() == Walls()) == (layout == :open)
  }
}
