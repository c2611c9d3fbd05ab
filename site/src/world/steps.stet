// Making new steps at the present, and the pace that they come at.
part of world

// Redrawing this many of the atlas's maps takes about two milliseconds.
const maps_per_frame = 6

// A turn of a skip is no more work than a frame at the normal speed can be.
const steps_per_turn = 4

// What some steps are made for: a frame's worth of time, Step forward, or a turn of a skip.
type Occasion = frame(steps_due: Size) | by_hand | skip_turn

// Makes as many steps as the occasion calls for, or fewer if the delivery finishes first. Returns
// how many it made. All of the world's steps are made here.
fn World.make_steps(edit self, occasion: Occasion) -> Size {
  spec before = old @delivery.tray
  proved require not @is_looking_back()

  // The grains get there by swaps that keep to the walls.
  claim any journey: Journey {
    journey.leads(before.grains, @delivery.tray.grains, before.walls)
      and journey.stops.size == 1 + result
  }

  claim Delivery.step.calls.size == result and @delivery.history.grows_from(old @delivery.history)
  claim (@delivery.tray.destinations, @delivery.tray.walls) == (before.destinations, before.walls)
  claim if (old @delivery).is_finished() { @delivery.tray == before }
  claim not @is_looking_back() and @tracker?.grain == old @tracker?.grain

  // A moment is kept with the second picture and the tour's layout that it had.
  claim before Delivery.step(_, note) {
    (note.second, note.wall_chooser) == old (@second, @tour.wall_chooser)
  }

  claim if occasion == :by_hand { @has_stepped(old self) }
  claim if occasion == :skip_turn { result == 4 or (result < 4 and @delivery.is_finished()) }

  // Hurrying counts on wide gaps and on no grain's being walled off, as in every layout.
  is_hurried = occasion == :skip_turn and @layout is not none
  start = @delivery.span()
  var steps: Size = 0
  spec var journey = Journey { stops: [before.grains] }
  while occasion.calls_for_more(steps, @delivery.span() != start) and not @delivery.is_finished() {
    invariant journey.leads(before.grains, @delivery.tray.grains, before.walls)
    invariant journey.stops.size == 1 + steps and Delivery.step.calls.size == steps
    invariant shut_cells(@delivery.tray) == shut_cells(before)

    // Steps add to the kept moments, and rewrite none.
    invariant @delivery.history.grows_from(old @delivery.history)
    invariant @delivery.tray.walls == before.walls and @delivery.history.past is none

    // A frame has already moved the clock on.
    if occasion is not :frame(_) { @clock = one_step_later(@clock) }
    spec earlier = @delivery.history
    note = Note { second: @second, wall_chooser: @tour.wall_chooser, clock: @clock }
    @delivery.step(note, is_hurried: is_hurried)
    if edit @tracker is some(tracker) { tracker.update(@delivery.cell_of(tracker.grain), @walls) }
    proof history.goes_on_growing(old @delivery.history, earlier, @delivery.history)
    spec journey = Journey { stops: journey.stops + [@delivery.tray.grains] }
    steps += 1
  }

  @reports = @delivery.reports()
  steps
}

fn Occasion.calls_for_more(self, steps_made: Size, has_grain_moved: Bool) -> Bool {
  match self {
    :frame(steps_due) => steps_made < steps_due
    // Only a step that moves a grain counts, so Step forward goes on until there has been one.
    :by_hand => not has_grain_moved
    :skip_turn => steps_made < steps_per_turn
  }
}

// The steps start slowly, while everything's on the move, and quicken as the traffic thins.
fn steps_per_second(clock: F32) -> F32 { mix(12, 130, smoothstep(0, 20, clock)) }

// The clock keeps up with a step that doesn't wait for it, so that a replay has the usual pace.
fn one_step_later(clock: F32) -> F32 { max(clock, 0) + 1 / steps_per_second(clock) }
