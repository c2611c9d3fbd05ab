// What the viewer watches and changes: the pictures in play, the walls, and how fast steps come.
import shading { mix, smoothstep }
import ./blame { shut_cells }
import ./commands { Command, Tool, Travel }
import ./delivery { Delivery, Summary }
import ./grid { Cell, PerCell }
import ./history { History, Note, Span }
import ./layouts { Catalog, Layout }
import ./masonry
import ./matching { are_in_rank, keep_contrast }
import ./pictures/gallery { Exhibit }
import ./reports { Report }
import ./tracker { Tracker }
import ./tray { Journey, Picture, Tray, is_one_step }
import ./walls { Walls }

// A new first picture lies still for this many seconds, so that it can be seen.
const opening_pause: F32 = 2

// The tour stays on a complete picture for this many seconds, and for longer on one whose last
// grains are walled off, so that the viewer has time to open a gap.
const tour_pause: F32 = 6
const blocked_pause: F32 = 20

// Redrawing this many of the atlas's maps takes about two milliseconds.
const maps_per_frame = 6

// A turn of a skip is no more work than a frame at the normal speed can be.
const steps_per_turn = 4

pub type World {
  pub readonly exhibits: List<Exhibit>,
  // The exhibit that the grains came from, and the one that they're making at the present.
  pub readonly first: Size = 0,
  pub readonly second: Size = 0,
  pub readonly delivery: Delivery,
  // The page's copies of what's in the tray at the moment that's shown, which it draws from.
  pub readonly reports: PerCell<Report>,
  pub readonly walls: Walls = Walls(),
  pub readonly tracker: Tracker? = none,
  // The layout that has just these walls, if there is one.
  layout: Layout? = :open,
  // Each layout's walls are kept, since they're compared at every stroke.
  catalog: Catalog = Catalog(),
  // These go up whenever the tray is refilled, and whenever the walls or their marks may change.
  pub readonly filling: Size = 0,
  pub readonly walls_edition: Size = 0,
  // This goes up whenever the viewer moves to another moment, by the slider or by a step.
  pub readonly jumps: Size = 0,
  // A skip is under way. It's made in turns, which are counted.
  pub readonly is_skipping: Bool = false,
  pub readonly skip_turns: Size = 0,
  is_touring: Bool = true,
  // The tour has a layout for each picture, until the viewer takes charge of the walls.
  tour_layout: Layout? = :gates,
  // The seconds since the grains set off, which is negative until they do.
  clock: F32 = -opening_pause,
  seconds_finished: F32 = 0,
  steps_owed: F32 = 0,
  // Replays keep their own time, so that they leave the present's alone.
  replay_seconds_owed: F32 = 0,
  is_rewinding: Bool = false,
}
  // The walls that are drawn are the ones that stop the grains.
  claim @walls == @delivery.shown().walls
  // The beads are painted from the first picture and placed by the reports, so they're the grains.
  claim @first < @exhibits.size and @exhibits[@first].picture == @delivery.tray.colors
  claim reports.tell_of(@reports, @delivery.shown())
  // The grains are addressed to the picture that the headline names.
  claim @second < @exhibits.size
  claim are_in_rank(@delivery.tray.destinations, @delivery.tray.colors, @exhibits[@second].picture)
  claim keep_contrast(
    @delivery.tray.destinations,
    @delivery.tray.colors,
    @exhibits[@second].picture,
  )
  claim are_addressed(@delivery.history, @exhibits)
  // The layout that's shown as chosen is the one that stands, if any does.
  claim if @layout is some(layout) {
    @walls == layout.walls()
  } else {
    every layout: Layout { @walls != layout.walls() }
  }
  // The scene keeps its walls and their marks until the edition changes, and its colors until the
  // filling does. So it misses no change.
  claim every method {
    @walls_edition > old @walls_edition
      or shut_cells(@delivery.shown()) == shut_cells((old @delivery).shown())
  }
  claim every method {
    @walls_edition > old @walls_edition or (@walls_edition, @walls) == old (@walls_edition, @walls)
  }
  claim every method {
    @filling > old @filling
      or (@filling, @delivery.tray.colors) == old (@filling, @delivery.tray.colors)
  }
  // A moment stays as it happened for as long as it's kept, however often the viewer takes over.
  claim every method {
    @filling > old @filling or @delivery.history.agrees_with(old @delivery.history)
  }
  // A skip is always at the present, and going forward.
  claim if @is_skipping { @delivery.history.past is none and not @is_rewinding }
  // The tour never takes the walls back from the viewer.
  claim every method {
    if old @tour_layout is none { @tour_layout is none }
  }
  // Only a refill changes the colors, and apart from that, grains only move as time passes.
  claim every method except [obey, refill_from] {
    @delivery.tray.colors == old @delivery.tray.colors
  }
  claim every method except [
    obey,
    refill_from,
    advance,
    skip_on,
    travel,
    step_by_hand,
    take_over,
    rebuild,
  ] { @delivery.tray.grains == old @delivery.tray.grains }
  // Only these change what's kept of the past, which moment is shown, or which way it's played.
  claim every method except [
    obey,
    refill_from,
    advance,
    skip_on,
    travel,
    step_by_hand,
    take_over,
    rebuild,
    go_to,
    show,
    replay,
  ] {
    identical(@delivery.history, old @delivery.history) and @is_rewinding == old @is_rewinding
  }

// Whether each kept moment's grains are addressed to the picture that its note names.
spec fn are_addressed(history: History, exhibits: [Exhibit]) -> Bool {
  every k in 0..history.moments.size {
    (then, second) = (history.moments[k].tray, history.moments[k].note.second)
    second < exhibits.size and is_addressed(then, exhibits[second].picture)
  }
}

spec fn is_addressed(tray: Tray, picture: Picture) -> Bool {
  opaque
  are_in_rank(tray.destinations, tray.colors, picture)
    and keep_contrast(tray.destinations, tray.colors, picture)
}

// Whether the two have the same present, down to the tour's wait, and keep the same moments.
spec fn World.has_present_of(self, other: World) -> Bool {
  @delivery.has_present_of(other.delivery)
    and (@first, @second, @tour_layout) == (other.first, other.second, other.tour_layout)
    and identical(
      (@clock, @seconds_finished, @steps_owed),
      (other.clock, other.seconds_finished, other.steps_owed),
    )
}

pub fn World.new(take exhibits: List<Exhibit>) -> World {
  require exhibits.size >= 2

  delivery = Delivery(exhibits[0].picture)
  var world = World { reports: delivery.reports(), delivery, exhibits }
  world.send_to(1)
  world
}

// ## Commands

pub fn World.obey(edit self, command: Command) {
  spec before = (old @delivery).shown()
  spec span = (old @delivery).span()

  // A refill lays out the chosen picture. No other command changes a color, and only a move in time
  // moves a grain.
  claim if command is :refill_from(exhibit) {
    @first == exhibit and @delivery.tray.picture() == @exhibits[exhibit].picture
  } else {
    @delivery.shown().colors == before.colors
      and (command is :travel(_) or @delivery.shown().grains == before.grains)
  }

  // Only choosing a picture changes a destination.
  claim if command is :send_to(exhibit) { @second == exhibit }
  claim command is :refill_from(_) | :send_to(_) | :travel(_)
    or @delivery.shown().destinations == before.destinations

  // Once the viewer has chosen the walls, they stay until the viewer changes them.
  claim if command is :lay_out(layout) { @walls == layout.walls() and @tour_layout is none }
  claim if command is :stroke(_, _, _) and @walls != old @walls { @tour_layout is none }
  claim if old @tour_layout is none and @walls != old @walls {
    command is :lay_out(_) | :stroke(:wall | :gap, _, _) | :travel(_)
      or (command is :refill_from(_) and @walls == old @delivery.tray.walls)
  }

  // Taking over drops the later steps and keeps the earlier ones. Short of that or a refill,
  // nothing that's done in the past changes the present.
  claim if command is :refill_from(_) {
    @delivery.span() == Span {}
  } else if command is :stroke(:smear, _, _) | :shake | :lay_out(_) | :send_to(_)
      or (command is :stroke(_, _, _) and @walls != old @walls) {
    @delivery.span() == Span { ..span, present: span.shown } and not @is_rewinding
  } else {
    (command is :travel(_) or @delivery.span() == span)
      and (span.shown == span.present or @has_present_of(old self))
  }

  // A move in time goes where it's asked, or as near as it can.
  claim if command is :travel(travel) { @has_traveled(travel, old self) }

  // Only the viewer starts a skip, and just these commands call it off.
  claim @is_skipping
    == if command is :travel(travel) {
      travel == :skip
    } else {
      old @is_skipping
        and command is not :stroke(:smear, _, _)
          | :shake
          | :lay_out(_)
          | :send_to(_)
          | :refill_from(_)
        and @walls == old @walls
    }

  // So a skip never finds itself in another delivery than the one that was under way.
  claim if @is_skipping {
    (@first, @second, @tour_layout) == old (@first, @second, @tour_layout)
      and @delivery.tray == old @delivery.tray
  }

  if command is :stroke(:smear, _, _) | :shake | :lay_out(_) | :send_to(_) { @take_over() }
  if command is not :travel(_) and not @is_looking_back() { @seconds_finished = 0 }
  match command {
    :stroke(:wall, from, to) => @rebuild((edit walls) => masonry.build(edit walls, from, to))
    :stroke(:gap, from, to) =>
      @rebuild((edit walls) => masonry.knock_down(edit walls, from, to, Tool.gap.radius))
    :stroke(:smear, from, to) => @delivery.smear_along(from, to)
    :stroke(:follow, _, to) => @follow(grid.cell_near(to))
    :lay_out(layout) => @take_charge(layout.walls())
    :shake => @delivery.shake()
    :add(exhibit) => @exhibits.push(exhibit)
    :refill_from(exhibit) => {
      @travel(:to(@delivery.span().present))
      @refill_from(exhibit)
    }
    :send_to(exhibit) => @send_to(exhibit)
    :stop_following => @tracker = none
    :set_touring(is_on) => @is_touring = is_on
    :travel(travel) => @travel(travel)
  }
}

fn World.follow(edit self, cell: Cell) { @tracker = Tracker(@delivery.grain_in(cell), cell) }

fn World.rebuild(edit self, change: fn(edit Walls)) {
  spec span = (old @delivery).span()
  claim if @walls == old @walls {
    identical(self, old self)
  } else {
    @tour_layout is none
      and not (@is_rewinding or @is_skipping)
      and @delivery.span() == Span { ..span, present: span.shown }
  }

  claim @delivery.shown().grains == (old @delivery).shown().grains
  claim @delivery.shown().destinations == (old @delivery).shown().destinations

  var walls = @walls
  change(edit walls)
  if walls == @walls { return }
  @take_over()
  @take_charge(walls)
}

// Once the viewer has chosen the walls, the tour leaves them alone.
fn World.take_charge(edit self, take walls: Walls) {
  proved require not @is_looking_back()
  claim @walls == walls and @tour_layout is none
  claim @delivery.tray.destinations == old @delivery.tray.destinations

  @tour_layout = none
  @set_walls(walls)
}

fn World.set_walls(edit self, take walls: Walls) {
  proved require not @is_looking_back()

  if walls == @walls { return }
  @delivery.set_walls(walls)
  @layout = @catalog.layout_with(walls)
  @walls = walls
  @walls_edition += 1
}

// This swaps the tray for a new one, and is the only way that the colors ever change.
fn World.refill_from(edit self, exhibit: Size) {
  proved require not @is_looking_back()
  claim if old @tour_layout is none { @walls == old @walls }

  next = if @second == exhibit { @exhibit_after(exhibit) } else { @second }
  @delivery = Delivery(@exhibits[exhibit].picture)
  @delivery.set_walls(@walls)
  @reports = @delivery.reports()
  (@first, @second, @clock, @tracker) = (exhibit, exhibit, -opening_pause, none)
  @filling += 1
  @send_to(next)
}

fn World.send_to(edit self, exhibit: Size) {
  proved require not @is_looking_back()
  claim (@first, @second) == (old @first, exhibit)
  claim if old @tour_layout is none { @walls == old @walls }

  @delivery.send_to(@exhibits[exhibit].picture)
  @reports = @delivery.reports()
  (@second, @clock, @seconds_finished) = (exhibit, min(@clock, 0), 0)
  @walls_edition += 1
  if @tour_layout is some(layout) { @set_walls(layout.walls()) }
}

fn World.exhibit_after(self, exhibit: Size) -> Size { (exhibit + 1) % @exhibits.size }

// ## Moving in time

pub fn World.is_looking_back(self) -> Bool {
  span = @delivery.span()
  span.shown < span.present
}

// Only Step forward at the present makes a step. Any other move just changes what's shown.
spec fn World.has_traveled(self, travel: Travel, from: World) -> Bool {
  span = from.delivery.span()
  wanted = match travel {
    :to(step) => step
    :back => span.shown - 1
    :forward => span.shown + 1
    :rewind | :stop_rewinding => span.shown
    :skip => span.present
  }

  if travel == :forward and span.shown == span.present {
    @has_stepped(from)
  } else {
    @delivery.span().shown == max(span.oldest, min(wanted, span.present)) and @has_present_of(from)
  }
}

// Whether there has been just one step that counts, or else none and the delivery has finished.
spec fn World.has_stepped(self, from: World) -> Bool {
  (before, after) = (from.delivery.tray, @delivery.tray)
  (@walls, @second, after.destinations) == (from.walls, from.second, before.destinations)
    and not @is_looking_back()
    and if @delivery.span() == from.delivery.span() {
      after.grains == before.grains and @delivery.is_finished()
    } else {
      @delivery.span().present == from.delivery.span().present + 1
        and is_one_step(before.grains, after.grains, before.walls)
    }
}

fn World.travel(edit self, travel: Travel) {
  claim @has_traveled(travel, old self) and @is_rewinding == (travel == :rewind)
  claim @is_skipping == (travel == :skip)

  (@is_rewinding, @is_skipping, @replay_seconds_owed) = (travel == :rewind, false, 0)
  shown = @delivery.span().shown
  match travel {
    :to(step) => @go_to(step)
    :back => @go_to(shown - 1)
    :forward => if @is_looking_back() { @go_to(shown + 1) } else { @step_by_hand() }
    :skip => @go_to(@delivery.span().present)
    :rewind | :stop_rewinding => {}
  }

  @is_skipping = travel == :skip
  if @delivery.span().shown != shown { @jumps += 1 }
}

// A step that isn't kept stands for the nearest one that is.
fn World.go_to(edit self, step: Int) {
  proved require not @is_skipping
  claim @has_traveled(:to(step), old self) and @is_rewinding == old @is_rewinding

  span = @delivery.span()
  nearest = step.clamp(span.oldest, span.present)
  if nearest != span.shown { @show(nearest) }
}

fn World.show(edit self, step: Size) {
  proved require not @is_skipping
  claim @has_present_of(old self)
    and @delivery.span().shown == step
    and @is_rewinding == old @is_rewinding

  is_next = step == @delivery.span().shown + 1
  has_other_walls = @delivery.show(step)
  @reports = @delivery.reports()
  if edit @tracker is some(tracker) {
    // A step kept to the walls of the moment before it, which are still the ones here.
    cell = @delivery.cell_of(tracker.grain)
    if is_next { tracker.update(cell, @walls) } else { tracker = Tracker(tracker.grain, cell) }
  }

  if not has_other_walls { return }
  @walls = @delivery.walls()
  @layout = @catalog.layout_with(@walls)
  @walls_edition += 1
}

// Shows the kept steps again, either way, each at the pace that it first had. Returns how many
// steps the time was worth.
fn World.replay(edit self, seconds: F32) -> F32 {
  proved require not @is_skipping
  claim @has_present_of(old self)

  @replay_seconds_owed += seconds
  var pace: F32 = 0
  loop {
    // However many moments go by, the present stays as it was, and the scene misses no change.
    invariant @has_present_of(old self)
    invariant @walls_edition > old @walls_edition
      or ((@walls_edition, @walls) == old (@walls_edition, @walls)
        and shut_cells(@delivery.shown()) == shut_cells((old @delivery).shown()))

    span = @delivery.span()
    next = span.shown + (if @is_rewinding { -1 } else { 1 })
    if not (span.oldest <= next <= span.present) { break }
    pace = steps_per_second(@delivery.note_at(min(span.shown, next)).clock)
    if @replay_seconds_owed * pace < 1 { break }
    @replay_seconds_owed -= 1 / pace
    @show(next)
  }

  seconds * pace
}

// Goes on until a grain has moved, since no other step counts.
fn World.step_by_hand(edit self) {
  proved require not @is_looking_back()
  claim @has_stepped(old self)
  claim before Delivery.step(_, note) {
    (note.second, note.tour_layout) == old (@second, @tour_layout)
  }

  start = @delivery.span()
  while @delivery.span() == start and not @delivery.is_finished() {
    @clock = one_step_later(@clock)
    step(
      edit @delivery,
      Note { second: @second, tour_layout: @tour_layout, clock: @clock },
      edit @tracker,
      @walls,
    )
  }

  @reports = @delivery.reports()
}

// Takes one turn of the skip that's under way, and returns how many steps that was. The caller
// answers the viewer between turns.
pub fn World.skip_on(edit self) -> Size {
  spec before = old @delivery.tray

  // The grains get there by swaps that keep to the walls, as they would if they were watched.
  claim any journey: Journey {
    journey.leads(before.grains, @delivery.tray.grains, before.walls)
      and journey.stops.size == 1 + result
  }

  claim before Delivery.step(_, note) {
    (note.second, note.tour_layout) == old (@second, @tour_layout)
  }

  // A turn is short, and only stops early at the end.
  claim Delivery.step.calls.size == result and result <= 4
  claim if @is_skipping { result == 4 }

  // The skip stops just when the delivery has finished, and leaves the tour its whole wait.
  claim if old @is_skipping {
    @is_skipping != @delivery.is_finished() and @seconds_finished == 0
  } else {
    identical(self, old self)
  }

  // It never goes on to another delivery, or disturbs one that has finished.
  claim (@delivery.tray.destinations, @delivery.tray.walls) == (before.destinations, before.walls)
  claim (@first, @second, @tour_layout, @is_touring)
    == old (@first, @second, @tour_layout, @is_touring)
  claim if (old @delivery).is_finished() { @delivery.tray == before }
  claim @tracker?.grain == old @tracker?.grain

  if not @is_skipping { return 0 }
  @delivery.survey(maps_per_frame)

  // Hurrying counts on wide gaps and on no grain's being walled off, as in every layout.
  is_hurried = @layout is not none
  var steps: Size = 0
  spec var journey = Journey { stops: [before.grains] }
  while steps < steps_per_turn and not @delivery.is_finished() {
    invariant journey.leads(before.grains, @delivery.tray.grains, before.walls)
    invariant journey.stops.size == 1 + steps and Delivery.step.calls.size == steps
    invariant shut_cells(@delivery.tray) == shut_cells(before)
    invariant @delivery.history.grows_from(old @delivery.history)
    invariant @delivery.tray.walls == before.walls and @delivery.history.past is none

    spec earlier = @delivery.history
    @clock = one_step_later(@clock)
    step(
      edit @delivery,
      Note { second: @second, tour_layout: @tour_layout, clock: @clock },
      edit @tracker,
      @walls,
      is_hurried: is_hurried,
    )
    proof history.goes_on_growing(old @delivery.history, earlier, @delivery.history)
    spec journey = Journey { stops: journey.stops + [@delivery.tray.grains] }
    steps += 1
  }

  @reports = @delivery.reports()
  (@is_skipping, @seconds_finished) = (not @delivery.is_finished(), 0)
  @skip_turns += 1
  steps
}

// Makes the moment that's shown the present.
fn World.take_over(edit self) {
  spec span = (old @delivery).span()
  claim @delivery.tray == (old @delivery).shown() and not (@is_rewinding or @is_skipping)
  claim @delivery.span() == Span { ..span, present: span.shown } and @delivery.history.past is none
  claim identical((@exhibits, @first, @filling), old (@exhibits, @first, @filling))

  claim @second == (old self).shown_second()

  // The tour goes on from where it had got to then, unless the viewer has chosen the walls since.
  claim if span.shown < span.present and old @tour_layout is not none {
    @tour_layout == (old @delivery).history.moment(span.shown).note.tour_layout
  }

  (@is_rewinding, @is_skipping) = (false, false)
  if not @is_looking_back() { return }
  note = @delivery.note_at(@delivery.span().shown)
  @delivery.take_over()
  (@second, @clock, @seconds_finished) = (note.second, note.clock, 0)
  if @tour_layout is not none { @tour_layout = note.tour_layout }
}

// ## Time

// Moves the world on by one frame. Returns how many steps that was worth, which may be a fraction.
pub fn World.advance(edit self, seconds: F32) -> F32 {
  spec before = old @delivery.tray.grains

  // The grains only move by steps, which keep to the walls that stood when the frame began.
  claim if succeeds {
    any journey: Journey {
      journey.leads(before, @delivery.tray.grains, old @delivery.tray.walls)
        and journey.stops.size == 1 + Delivery.step.calls.size
    }
  }

  claim if old @tour_layout is none { @delivery.tray.walls == old @delivery.tray.walls }

  // With the tour off, nothing goes on.
  claim @is_touring or (@second, @delivery.tray.walls) == old (@second, @delivery.tray.walls)

  // A moment is kept with the second picture and the tour's layout that it had.
  claim before Delivery.step(_, note) {
    (note.second, note.tour_layout) == old (@second, @tour_layout)
  }

  // A frame that plays the past changes nothing in the present, and any other stays there.
  claim if (old self).is_looking_back() or @is_rewinding {
    @has_present_of(old self)
  } else {
    not @is_looking_back()
  }

  // A frame leaves a skip to its turns, so the tour can't go on in the middle of one.
  claim @is_skipping == old @is_skipping
  claim if @is_skipping { identical(self, old self) }

  if @is_skipping { return 0 }
  if @is_looking_back() or @is_rewinding { return @replay(seconds) }
  @delivery.survey(maps_per_frame)
  @clock += seconds
  steps = if @clock < 0 { 0 } else { seconds * steps_per_second(@clock) }
  @steps_owed += steps
  spec var journey = Journey { stops: [before] }
  while @steps_owed >= 1 {
    invariant journey.leads(before, @delivery.tray.grains, old @walls)
    invariant journey.stops.size == 1 + Delivery.step.calls.size
    invariant shut_cells(@delivery.tray) == shut_cells(old @delivery.tray)

    // Steps add to the kept moments, and rewrite none.
    invariant @delivery.history.grows_from(old @delivery.history)
    invariant @delivery.tray.walls == old @delivery.tray.walls and @delivery.history.past is none

    if not @delivery.is_finished() {
      spec earlier = @delivery.history
      step(
        edit @delivery,
        Note { second: @second, tour_layout: @tour_layout, clock: @clock },
        edit @tracker,
        @walls,
      )
      proof history.goes_on_growing(old @delivery.history, earlier, @delivery.history)
      spec journey = Journey { stops: journey.stops + [@delivery.tray.grains] }
    }

    @steps_owed -= 1
  }

  @reports = @delivery.reports()
  if @is_touring and @clock >= 0 {
    if @delivery.summary() == :delivered {
      @linger(seconds, tour_pause)
    } else if @delivery.is_finished() {
      @linger(seconds, blocked_pause)
    }
  }

  steps
}

fn step(
  edit delivery: Delivery,
  note: Note,
  edit tracker: Tracker?,
  walls: Walls,
  is_hurried: Bool = false,
) {
  claim delivery.history.grows_from(old delivery.history)

  delivery.step(note, is_hurried: is_hurried)
  if edit tracker is some(following) { following.update(delivery.cell_of(following.grain), walls) }
}

// The steps start slowly, while everything's on the move, and quicken as the traffic thins.
fn steps_per_second(clock: F32) -> F32 { mix(12, 130, smoothstep(0, 20, clock)) }

// The clock keeps up with a step that doesn't wait for it, so that a replay has the usual pace.
fn one_step_later(clock: F32) -> F32 { max(clock, 0) + 1 / steps_per_second(clock) }

// The tour takes its walls away to show the finished picture, and then sends the same grains on.
fn World.linger(edit self, seconds: F32, pause: F32) {
  proved require not @is_looking_back()
  claim if old @tour_layout is none { @delivery.tray.walls == old @delivery.tray.walls }

  if @tour_layout is not none { @set_walls(Walls()) }
  @seconds_finished += seconds
  if @seconds_finished < pause { return }
  @tour_layout = @tour_layout.map(layout => Layout.all[(Int(layout) + 1) % Layout.all.size])
  @send_to(@exhibit_after(@second))
}

// ## What the page shows

spec fn World.shown_second(self) -> Int {
  if @delivery.history.past is some(past) {
    @delivery.history.moment(past.step).note.second
  } else {
    @second
  }
}

// There's no summary until the grains have had time for a step.
pub data Status {
  first: Size = 0,
  second: Size = 1,
  layout: Layout? = :gates,
  summary: Summary? = none,
  span: Span = Span {},
  is_rewinding: Bool = false,
  is_skipping: Bool = false,
}

pub fn World.status(self) -> Status {
  claim (result.first, result.layout) == (@first, @layout)
  claim result.span == @delivery.span() and result.is_skipping == @is_skipping
  claim result.second == @shown_second()
  claim is_addressed(@delivery.shown(), @exhibits[result.second].picture)
  claim if result.summary is some(summary) {
    summary.is_true_of(@delivery.shown()) and (summary is :looking_back(_)) == @is_looking_back()
  } else {
    @clock < 0.1 and not @is_looking_back()
  }

  span = @delivery.span()
  var status = Status {
    first: @first,
    second: @second,
    layout: @layout,
    span,
    is_rewinding: @is_rewinding,
    is_skipping: @is_skipping,
  }

  if @is_looking_back() {
    status.second = @delivery.note_at(span.shown).second
    status.summary = :looking_back(@delivery.delivered_count())
  } else if not (@clock < 0.1) {
    status.summary = @delivery.summary()
  }

  status
}
