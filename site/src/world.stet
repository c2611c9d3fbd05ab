// What the viewer watches and changes: the pictures in play, the walls, and how fast steps come.
import shading { mix, smoothstep }
import ./blame { shut_cells }
import ./commands { Command, Tool, Travel }
import ./delivery { Delivery, Summary }
import ./grid { Cell, PerCell }
import ./history { Note, Span }
import ./layouts { Catalog, Layout }
import ./masonry
import ./matching { are_in_rank, keep_contrast }
import ./pictures/gallery { Exhibit }
import ./reports { Report }
import ./tracker { Tracker }
import ./tray { Journey }
import ./walls { Walls }

// A new first picture lies still for this many seconds, so that it can be seen.
const opening_pause: F32 = 2

// The tour stays on a complete picture for this many seconds, and for longer on one whose last
// grains are walled off, so that the viewer has time to open a gap.
const tour_pause: F32 = 6
const blocked_pause: F32 = 20

// Redrawing this many of the atlas's maps takes about two milliseconds.
const maps_per_frame = 6

pub type World {
  pub readonly exhibits: List<Exhibit>,
  // The exhibit that the grains came from, and the one that they're making at the present.
  pub readonly first: Size = 0,
  pub readonly second: Size = 0,
  pub readonly delivery: Delivery,
  // The page's copies of what's in the tray at the moment that's shown, which it draws from.
  pub readonly reports: PerCell<Report>,
  pub readonly walls: Walls = Walls(),
  pub readonly tracker: Tracker? = none,
  // The layout that has just these walls, if there is one.
  layout: Layout? = :open,
  // Each layout's walls are kept, since they're compared at every stroke.
  catalog: Catalog = Catalog(),
  // These go up whenever the tray is refilled, and whenever the walls or their marks may change.
  pub readonly filling: Size = 0,
  pub readonly walls_edition: Size = 0,
  // This goes up whenever the viewer moves to another moment, by the slider or by a step.
  pub readonly jumps: Size = 0,
  is_touring: Bool = true,
  // The tour has a layout for each picture, until the viewer takes charge of the walls.
  tour_layout: Layout? = :gates,
  // The seconds since the grains set off, which is negative until they do.
  clock: F32 = -opening_pause,
  seconds_finished: F32 = 0,
  steps_owed: F32 = 0,
  // Replays keep their own time, so that they leave the present's alone.
  replay_seconds_owed: F32 = 0,
  is_rewinding: Bool = false,
}
  // The walls that are drawn are the ones that stop the grains.
  claim @walls == @delivery.shown().walls
  // The beads are painted from the first picture and placed by the reports, so they're the grains.
  claim @first < @exhibits.size and @exhibits[@first].picture == @delivery.tray.colors
  claim reports.tell_of(@reports, @delivery.shown())
  // The grains are addressed to the picture that the headline names.
  claim @second < @exhibits.size
  claim are_in_rank(@delivery.tray.destinations, @delivery.tray.colors, @exhibits[@second].picture)
  claim keep_contrast(
    @delivery.tray.destinations,
    @delivery.tray.colors,
    @exhibits[@second].picture,
  )
  // The layout that's shown as chosen is the one that stands, if any does.
  claim if @layout is some(layout) {
    @walls == layout.walls()
  } else {
    every layout: Layout { @walls != layout.walls() }
  }
  // The scene keeps its walls and their marks until the edition changes, and its colors until the
  // filling does. So it misses no change.
  claim every method {
    @walls_edition > old @walls_edition
      or shut_cells(@delivery.shown()) == shut_cells((old @delivery).shown())
  }
  claim every method {
    @walls_edition > old @walls_edition or (@walls_edition, @walls) == old (@walls_edition, @walls)
  }
  claim every method {
    @filling > old @filling
      or (@filling, @delivery.tray.colors) == old (@filling, @delivery.tray.colors)
  }
  // The tour never takes the walls back from the viewer.
  claim every method {
    if old @tour_layout is none { @tour_layout is none }
  }
  // Only a refill changes the colors, and apart from that, grains only move as time passes.
  claim every method except [obey, refill_from] {
    @delivery.tray.colors == old @delivery.tray.colors
  }
  claim every method except [obey, refill_from, advance, travel, step_by_hand, take_over, rebuild] {
    @delivery.tray.grains == old @delivery.tray.grains
  }

pub fn World.new(take exhibits: List<Exhibit>) -> World {
  require exhibits.size >= 2

  delivery = Delivery(exhibits[0].picture)
  var world = World { reports: delivery.reports(), delivery, exhibits }
  world.send_to(1)
  world
}

// ## Commands

pub fn World.obey(edit self, command: Command) {
  spec before = (old @delivery).shown()

  // A refill lays out the chosen picture. No other command changes a color, and only a move in time
  // moves a grain.
  claim if command is :refill_from(exhibit) {
    @first == exhibit and @delivery.tray.picture() == @exhibits[exhibit].picture
  } else {
    @delivery.shown().colors == before.colors
      and (command is :travel(_) or @delivery.shown().grains == before.grains)
  }

  // Only choosing a picture changes a destination.
  claim if command is :send_to(exhibit) { @second == exhibit }
  claim command is :refill_from(_) | :send_to(_) | :travel(_)
    or @delivery.shown().destinations == before.destinations

  // Once the viewer has chosen the walls, they stay until the viewer changes them.
  claim if command is :lay_out(layout) { @walls == layout.walls() and @tour_layout is none }
  claim if command is :stroke(_, _, _) and @walls != old @walls { @tour_layout is none }
  claim if old @tour_layout is none and @walls != old @walls {
    command is :lay_out(_) | :stroke(:wall | :gap, _, _) | :travel(_)
      or (command is :refill_from(_) and @walls == old @delivery.tray.walls)
  }

  if command is :stroke(:smear, _, _) | :shake | :lay_out(_) | :send_to(_) { @take_over() }
  if command is not :travel(_) and not @is_looking_back() { @seconds_finished = 0 }
  match command {
    :stroke(:wall, from, to) => @rebuild((edit walls) => masonry.build(edit walls, from, to))
    :stroke(:gap, from, to) =>
      @rebuild((edit walls) => masonry.knock_down(edit walls, from, to, Tool.gap.radius))
    :stroke(:smear, from, to) => @delivery.smear_along(from, to)
    :stroke(:follow, _, to) => @follow(grid.cell_near(to))
    :lay_out(layout) => @take_charge(layout.walls())
    :shake => @delivery.shake()
    :add(exhibit) => @exhibits.push(exhibit)
    :refill_from(exhibit) => {
      @travel(:to(@delivery.span().present))
      @refill_from(exhibit)
    }
    :send_to(exhibit) => @send_to(exhibit)
    :stop_following => @tracker = none
    :set_touring(is_on) => @is_touring = is_on
    :travel(travel) => @travel(travel)
  }
}

fn World.follow(edit self, cell: Cell) { @tracker = Tracker(@delivery.grain_in(cell), cell) }

fn World.rebuild(edit self, change: fn(edit Walls)) {
  claim @walls == old @walls or @tour_layout is none

  var walls = @walls
  change(edit walls)
  if walls == @walls { return }
  @take_over()
  @take_charge(walls)
}

// Once the viewer has chosen the walls, the tour leaves them alone.
fn World.take_charge(edit self, take walls: Walls) {
  claim @walls == walls

  @tour_layout = none
  @set_walls(walls)
}

fn World.set_walls(edit self, take walls: Walls) {
  if walls == @walls { return }
  @delivery.set_walls(walls)
  @layout = @catalog.layout_with(walls)
  @walls = walls
  @walls_edition += 1
}

// This swaps the tray for a new one, and is the only way that the colors ever change.
fn World.refill_from(edit self, exhibit: Size) {
  claim if old @tour_layout is none { @walls == old @walls }

  next = if @second == exhibit { @exhibit_after(exhibit) } else { @second }
  @delivery = Delivery(@exhibits[exhibit].picture)
  @delivery.set_walls(@walls)
  @reports = @delivery.reports()
  (@first, @second, @clock, @tracker) = (exhibit, exhibit, -opening_pause, none)
  @filling += 1
  @send_to(next)
}

fn World.send_to(edit self, exhibit: Size) {
  claim if old @tour_layout is none { @walls == old @walls }

  @delivery.send_to(@exhibits[exhibit].picture)
  @reports = @delivery.reports()
  (@second, @clock, @seconds_finished) = (exhibit, min(@clock, 0), 0)
  @walls_edition += 1
  if @tour_layout is some(layout) { @set_walls(layout.walls()) }
}

fn World.exhibit_after(self, exhibit: Size) -> Size { (exhibit + 1) % @exhibits.size }

// ## Moving in time

pub fn World.is_looking_back(self) -> Bool {
  span = @delivery.span()
  span.shown < span.present
}

fn World.travel(edit self, travel: Travel) {
  (@is_rewinding, @replay_seconds_owed) = (travel == :rewind, 0)
  shown = @delivery.span().shown
  match travel {
    :to(step) => @go_to(step)
    :back => @go_to(shown - 1)
    :forward => if @is_looking_back() { @go_to(shown + 1) } else { @step_by_hand() }
    :rewind | :stop_rewinding => {}
  }

  if @delivery.span().shown != shown { @jumps += 1 }
}

// A step that isn't kept stands for the nearest one that is.
fn World.go_to(edit self, step: Int) {
  span = @delivery.span()
  nearest = step.clamp(span.oldest, span.present)
  if nearest != span.shown { @show(nearest) }
}

fn World.show(edit self, step: Size) {
  is_next = step == @delivery.span().shown + 1
  has_other_walls = @delivery.show(step)
  @reports = @delivery.reports()
  if edit @tracker is some(tracker) {
    // A step kept to the walls of the moment before it, which are still the ones here.
    cell = @delivery.cell_of(tracker.grain)
    if is_next { tracker.update(cell, @walls) } else { tracker = Tracker(tracker.grain, cell) }
  }

  if not has_other_walls { return }
  @walls = @delivery.walls()
  @layout = @catalog.layout_with(@walls)
  @walls_edition += 1
}

// Shows the kept steps again, either way, each at the pace that it first had. Returns how many
// steps the time was worth.
fn World.replay(edit self, seconds: F32) -> F32 {
  @replay_seconds_owed += seconds
  var pace: F32 = 0
  loop {
    span = @delivery.span()
    next = span.shown + (if @is_rewinding { -1 } else { 1 })
    if not (span.oldest <= next <= span.present) { break }
    pace = steps_per_second(@delivery.note_at(min(span.shown, next)).clock)
    if @replay_seconds_owed * pace < 1 { break }
    @replay_seconds_owed -= 1 / pace
    @show(next)
  }

  seconds * pace
}

// Goes on until a grain has moved, since no other step counts.
fn World.step_by_hand(edit self) {
  start = @delivery.span()
  while @delivery.span() == start and not @delivery.is_finished() {
    @clock = max(@clock, 0) + 1 / steps_per_second(@clock)
    step(
      edit @delivery,
      Note { second: @second, tour_layout: @tour_layout, clock: @clock },
      edit @tracker,
      @walls,
    )
  }

  @reports = @delivery.reports()
}

// Makes the moment that's shown the present.
fn World.take_over(edit self) {
  @is_rewinding = false
  if not @is_looking_back() { return }
  note = @delivery.note_at(@delivery.span().shown)
  @delivery.take_over()
  (@second, @clock, @seconds_finished) = (note.second, note.clock, 0)
  if @tour_layout is not none { @tour_layout = note.tour_layout }
}

// ## Time

// Moves the world on by one frame. Returns how many steps that was worth, which may be a fraction.
pub fn World.advance(edit self, seconds: F32) -> F32 {
  spec before = old @delivery.tray.grains

  // The grains only move by steps, which keep to the walls that stood when the frame began.
  claim if succeeds {
    any journey: Journey {
      journey.leads(before, @delivery.tray.grains, old @walls)
        and journey.stops.size == 1 + Delivery.step.calls.size
    }
  }

  claim if old @tour_layout is none { @walls == old @walls }

  // With the tour off, nothing goes on.
  claim @is_touring or (@second, @walls) == old (@second, @walls)

  if @is_looking_back() or @is_rewinding { return @replay(seconds) }
  @delivery.survey(maps_per_frame)
  @clock += seconds
  steps = if @clock < 0 { 0 } else { seconds * steps_per_second(@clock) }
  @steps_owed += steps
  spec var journey = Journey { stops: [before] }
  while @steps_owed >= 1 {
    invariant journey.leads(before, @delivery.tray.grains, old @walls)
    invariant journey.stops.size == 1 + Delivery.step.calls.size
    invariant shut_cells(@delivery.tray) == shut_cells(old @delivery.tray)

    if not @delivery.is_finished() {
      step(
        edit @delivery,
        Note { second: @second, tour_layout: @tour_layout, clock: @clock },
        edit @tracker,
        @walls,
      )
      spec journey = Journey { stops: journey.stops + [@delivery.tray.grains] }
    }

    @steps_owed -= 1
  }

  @reports = @delivery.reports()
  if @is_touring and @clock >= 0 {
    if @delivery.summary() == :delivered {
      @linger(seconds, tour_pause)
    } else if @delivery.is_finished() {
      @linger(seconds, blocked_pause)
    }
  }

  steps
}

fn step(edit delivery: Delivery, note: Note, edit tracker: Tracker?, walls: Walls) {
  delivery.step(note)
  if edit tracker is some(following) { following.update(delivery.cell_of(following.grain), walls) }
}

// The steps start slowly, while everything's on the move, and quicken as the traffic thins.
fn steps_per_second(clock: F32) -> F32 { mix(12, 130, smoothstep(0, 20, clock)) }

// The tour takes its walls away to show the finished picture, and then sends the same grains on.
fn World.linger(edit self, seconds: F32, pause: F32) {
  claim if old @tour_layout is none { @walls == old @walls }

  if @tour_layout is not none { @set_walls(Walls()) }
  @seconds_finished += seconds
  if @seconds_finished < pause { return }
  @tour_layout = @tour_layout.map(layout => Layout.all[(Int(layout) + 1) % Layout.all.size])
  @send_to(@exhibit_after(@second))
}

// ## What the page shows

// There's no summary until the grains have had time for a step.
pub data Status {
  first: Size = 0,
  second: Size = 1,
  layout: Layout? = :gates,
  summary: Summary? = none,
  span: Span = Span {},
  is_rewinding: Bool = false,
}

pub fn World.status(self) -> Status {
  claim (result.first, result.layout) == (@first, @layout)
  claim @is_looking_back() or result.second == @second
  claim if result.summary is some(summary) {
    summary.is_true_of(@delivery.shown()) and (summary is :looking_back(_)) == @is_looking_back()
  } else {
    @clock < 0.1 and not @is_looking_back()
  }

  span = @delivery.span()
  var status = Status {
    first: @first,
    second: @second,
    layout: @layout,
    span,
    is_rewinding: @is_rewinding,
  }

  if @is_looking_back() {
    status.second = @delivery.note_at(span.shown).second
    status.summary = :looking_back(@delivery.delivered_count())
  } else if not (@clock < 0.1) {
    status.summary = @delivery.summary()
  }

  status
}
