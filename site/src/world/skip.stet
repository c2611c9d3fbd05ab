// Skipping to the end of a delivery, in turns that are short enough to answer the viewer between.
part of world

// Takes one turn of the skip that's under way, and returns how many steps that was. The caller
// answers the viewer between turns.
pub fn World.skip_on(edit self) -> Size {
  spec before = old @delivery.tray

  // The grains get there by swaps that keep to the walls, as they would if they were watched.
  claim any journey: Journey {
    journey.leads(before.grains, @delivery.tray.grains, before.walls)
      and journey.stops.size == 1 + result
  }

  claim before Delivery.step(_, note) {
    (note.second, note.wall_chooser) == old (@second, @tour.wall_chooser)
  }

  // A turn is short, and only stops early at the end.
  claim Delivery.step.calls.size == result and result <= 4
  claim if @is_skipping { result == 4 }

  // The skip stops just when the delivery has finished, and leaves the tour its whole wait.
  claim if old @is_skipping {
    @is_skipping != @delivery.is_finished() and @tour.seconds_waited == 0
  } else {
    identical(self, old self)
  }

  // It never goes on to another delivery, or disturbs one that has finished.
  claim (@delivery.tray.destinations, @delivery.tray.walls) == (before.destinations, before.walls)
  claim (@first, @second, @tour.wall_chooser, @tour.is_on)
    == old (@first, @second, @tour.wall_chooser, @tour.is_on)
  claim if (old @delivery).is_finished() { @delivery.tray == before }
  claim @tracker?.grain == old @tracker?.grain

  // A turn that makes no step is a journey too.
  prove Journey { stops: [before.grains] }.leads(before.grains, before.grains, before.walls)

  if not @is_skipping { return 0 }
  @delivery.survey(maps_per_frame)
  steps = @make_steps(:skip_turn)
  @is_skipping = not @delivery.is_finished()
  @tour.restart_wait()
  @skip_turns += 1
  steps
}
