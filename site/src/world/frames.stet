// What happens as time passes, a frame at a time.
part of world

// Moves the world on by one frame. Returns how many steps that was worth, which may be a fraction.
pub fn World.advance(edit self, seconds: F32) -> F32 {
  spec before = old @delivery.tray.grains

  // The grains only move by steps, which keep to the walls that stood when the frame began.
  claim if succeeds {
    any journey: Journey {
      journey.leads(before, @delivery.tray.grains, old @delivery.tray.walls)
        and journey.stops.size == 1 + Delivery.step.calls.size
    }
  }

  claim if old @tour.wall_chooser == :viewer { @delivery.tray.walls == old @delivery.tray.walls }

  // With the tour off, nothing goes on.
  claim @tour.is_on or (@second, @delivery.tray.walls) == old (@second, @delivery.tray.walls)

  // A moment is kept with the second picture and the tour's layout that it had.
  claim before Delivery.step(_, note) {
    (note.second, note.wall_chooser) == old (@second, @tour.wall_chooser)
  }

  // A frame that plays the past changes nothing in the present, and any other stays there.
  claim if (old self).is_looking_back() or @is_rewinding {
    @has_present_of(old self)
  } else {
    not @is_looking_back()
  }

  // A frame leaves a skip to its turns, so the tour can't go on in the middle of one.
  claim @is_skipping == old @is_skipping
  claim if @is_skipping { identical(self, old self) }

  // A frame that makes no step is a journey too.
  prove Journey { stops: [before] }.leads(before, before, @delivery.tray.walls)

  if @is_skipping { return 0 }
  if @is_looking_back() or @is_rewinding { return @replay(seconds) }
  @delivery.survey(maps_per_frame)
  @clock += seconds
  steps = if @clock < 0 { 0 } else { seconds * steps_per_second(@clock) }
  @steps_owed += steps
  var steps_due: Size = 0
  while @steps_owed >= 1 {
    @steps_owed -= 1
    steps_due += 1
  }

  _ = @make_steps(:frame(steps_due))
  if @tour.is_on and @clock >= 0 {
    if @delivery.summary() == :delivered {
      @linger(seconds, complete_wait)
    } else if @delivery.is_finished() {
      @linger(seconds, walled_off_wait)
    }
  }

  steps
}

// The tour takes its walls away to show the finished picture, and then sends the same grains on.
fn World.linger(edit self, seconds: F32, whole_wait: F32) {
  proved require not @is_looking_back()
  claim @stands_still_since(old self)
  claim if old @tour.wall_chooser == :viewer { @delivery.tray.walls == old @delivery.tray.walls }

  if @tour.wall_chooser is :tour(_) { @set_walls(Walls()) }
  if not @tour.wait(seconds, whole_wait) { return }
  @tour.go_to_next_layout()
  @send_to(@exhibit_after(@second))
}
