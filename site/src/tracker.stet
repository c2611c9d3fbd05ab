// Keeps an eye on one grain, for a viewer who wants to see how it gets home.
import shading { Vec2 }
import ./reports { Report, place_in }
import ./tray { Grain }

const trail_spacing: F32 = 2

pub type Tracker {
  pub readonly grain: Grain,
  pub readonly place: Vec2,
  // Where it has been, oldest first.
  pub readonly trail: List<Vec2>,
}

pub fn Tracker.new(grain: Grain, place: Vec2) -> Tracker {
  Tracker { grain, place, trail: [place] }
}

// A grain is jostled back and forth, so whenever it comes back to its trail, the loop is cut off.
pub fn Tracker.update(edit self, report: Report) {
  @place = place_in(report)
  if @trail.find_where(point => (point - @place).length() < trail_spacing) is some(rejoined) {
    @trail.truncate(rejoined + 1)
  } else {
    @trail.push(@place)
  }
}

test "a trail leaves out jostling and dead ends" {
  var tracker = Tracker(0, place_in(0))
  for report in [1, 0, 1, 2, 3, 4, 5, 6, 7, 6, 5] { tracker.update(u32(report)) }
  expect tracker.trail == [place_in(0), place_in(2), place_in(4)]
  expect tracker.place == place_in(5)
}
