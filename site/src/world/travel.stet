// Moving in time: showing a kept moment, playing the past again, and taking over there.
part of world

pub fn World.is_looking_back(self) -> Bool {
  span = @delivery.span()
  span.shown < span.present
}

// Only Step forward at the present makes a step. Any other move just changes what's shown.
spec fn World.has_traveled(self, travel: Travel, from: World) -> Bool {
  span = from.delivery.span()
  wanted = match travel {
    :to(step) => step
    :back => span.shown - 1
    :forward => span.shown + 1
    :rewind | :stay => span.shown
    :skip => span.present
  }

  if travel == :forward and span.shown == span.present {
    @has_stepped(from)
  } else {
    @delivery.span().shown == max(span.oldest, min(wanted, span.present)) and @has_present_of(from)
  }
}

// Whether there has been just one step that counts, or else none and the delivery has finished.
spec fn World.has_stepped(self, from: World) -> Bool {
  (before, after) = (from.delivery.tray, @delivery.tray)
  (@walls, @second, after.destinations) == (from.walls, from.second, before.destinations)
    and not @is_looking_back()
    and if @delivery.span() == from.delivery.span() {
      after.grains == before.grains and @delivery.is_finished()
    } else {
      @delivery.span().present == from.delivery.span().present + 1
        and is_one_step(before.grains, after.grains, before.walls)
    }
}

fn World.travel(edit self, travel: Travel) {
  claim @has_traveled(travel, old self) and @is_rewinding == (travel == :rewind)
  claim @is_skipping == (travel == :skip)

  shown = @delivery.span().shown

  // A skip is always at the present, so the world has to be there before one starts.
  if travel == :skip { @go_to(@delivery.span().present) }
  (@is_rewinding, @is_skipping, @replay_seconds_owed) = (travel == :rewind, travel == :skip, 0)
  match travel {
    :to(step) => @go_to(step)
    :back => @go_to(shown - 1)
    :forward => if @is_looking_back() { @go_to(shown + 1) } else { _ = @make_steps(:by_hand) }
    :rewind | :stay | :skip => {}
  }

  if @delivery.span().shown != shown { @jumps += 1 }
}

// A step that isn't kept stands for the nearest one that is.
fn World.go_to(edit self, step: Int) {
  proved require not @is_skipping or step == @delivery.span().present
  claim @has_traveled(:to(step), old self) and @is_rewinding == old @is_rewinding

  span = @delivery.span()
  nearest = step.clamp(span.oldest, span.present)
  if nearest != span.shown { @show(nearest) }
}

fn World.show(edit self, step: Size) {
  proved require not @is_skipping
  claim @has_present_of(old self)
    and @delivery.span().shown == step
    and @is_rewinding == old @is_rewinding

  is_next = step == @delivery.span().shown + 1
  has_other_walls = @delivery.show(step)
  @reports = @delivery.reports()
  if edit @tracker is some(tracker) {
    // A step kept to the walls of the moment before it, which are still the ones here.
    cell = @delivery.cell_of(tracker.grain)
    if is_next { tracker.update(cell, @walls) } else { tracker = Tracker(tracker.grain, cell) }
  }

  if not has_other_walls { return }
  @walls = @delivery.walls()
  @layout = @catalog.layout_with(@walls)
  @walls_edition += 1
}

// Shows the kept steps again, either way, each at the pace that it first had. Returns how many
// steps the time was worth.
fn World.replay(edit self, seconds: F32) -> F32 {
  proved require not @is_skipping
  claim @has_present_of(old self)

  @replay_seconds_owed += seconds
  var pace: F32 = 0
  loop {
    // However many moments go by, the present stays as it was, and the scene misses no change.
    invariant @has_present_of(old self)
    invariant @walls_edition > old @walls_edition
      or ((@walls_edition, @walls) == old (@walls_edition, @walls)
        and shut_cells(@delivery.shown()) == shut_cells((old @delivery).shown()))

    span = @delivery.span()
    next = span.shown + (if @is_rewinding { -1 } else { 1 })
    if not (span.oldest <= next <= span.present) { break }
    pace = steps_per_second(@delivery.note_at(min(span.shown, next)).clock)
    if @replay_seconds_owed * pace < 1 { break }
    @replay_seconds_owed -= 1 / pace
    @show(next)
  }

  seconds * pace
}

// Makes the moment that's shown the present.
fn World.take_over(edit self) {
  spec span = (old @delivery).span()
  claim @delivery.tray == (old @delivery).shown() and not (@is_rewinding or @is_skipping)
  claim @delivery.span() == Span { ..span, present: span.shown } and @delivery.history.past is none
  claim identical((@exhibits, @first, @filling), old (@exhibits, @first, @filling))

  claim @second == (old self).shown_second()

  // The tour goes on from where it had got to then, unless the viewer has chosen the walls since.
  claim if span.shown < span.present and old @tour.wall_chooser != :viewer {
    @tour.wall_chooser == (old @delivery).history.moment(span.shown).note.wall_chooser
  }

  (@is_rewinding, @is_skipping) = (false, false)
  if not @is_looking_back() { return }
  note = @delivery.note_at(@delivery.span().shown)
  @delivery.take_over()
  (@second, @clock) = (note.second, note.clock)
  @tour.go_back_to(note.wall_chooser)
}
