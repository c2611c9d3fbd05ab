// Gets the grains to their destinations, by planning each of the tray's steps. This is the
// heavy work, so the page runs it as Wasm, which is why its methods are marked `export`.
import shading { Vec2 }
import ./atlas { Atlas }
import ./floor { Floor, unreachable }
import ./front { Front }
import ./grid { Cell, PerCell, cell_count }
import ./history { History, Note, Span }
import ./marks { Marks }
import ./matching
import ./plan { Plan }
import ./reports { Report, reports_from }
import ./rooms { Rooms }
import ./smear { Smear }
import ./sorter { Sorter }
import ./traffic { Traffic }
import ./tray { Grain, Picture, Tray, is_one_step }
import ./walls { Walls }

// How far the picture has got. While they're streaming, all the grains move at once, and a blurred
// picture appears. Then a front sets it, cell by cell.
type Phase = streaming(Progress) | setting(Front)

// The ways to plan a step. A step that's watched goes by the phase. A hurried one is planned by the
// sorter in either phase, and leaves the phase as it was, so a skip can be called off at any step.
// Once sorting has delivered every grain, the streaming winds up without waiting to stall.
type Tactic = stream | set | sort | wind_up

// All that has been worked out from a tray, which is thrown away whenever that's disturbed.
data Workings {
  // Where each grain is making for, which is its destination unless it's walled off.
  goals: PerCell<Cell>,
  // How many grains were found to be walled off.
  walled_off: Int = 0,
  floor: Floor,
  phase: Phase = :streaming(Progress {}),
  // There's a sorter from one sorting step to the next, since any other step would spoil it.
  sorter: Sorter? = none,
  // How many of the atlas's maps were drawn before the floor last changed.
  stale_maps: Size = atlas.map_count,
}

// The grains start streaming to their own destinations, and no cell is closed.
fn Workings.new(tray: Tray) -> Workings {
  Workings { goals: tray.destinations, floor: Floor(tray.walls) }
}

pub unique type Delivery {
  // The page only has a handle on a delivery, so it reads this in its claims and tests alone.
  pub readonly tray: Tray,
  pub readonly history: History = History(),
  workings: Workings,
  atlas: Atlas = Atlas(),
  traffic: Traffic = Traffic(),
  smear: Smear = Smear(),
}
  // Until the front closes some cells, only the walls are in the way.
  claim if @workings.phase is :streaming(_) { @workings.floor.matches(@tray.walls) }
  // The walled-off grains have been counted by the time that the front sets off.
  claim @workings.walled_off == @tray.walled_off_count()
    or (@workings.walled_off == 0 and @workings.phase is :streaming(_))
  // Only a grain that's walled off makes for a borrowed place.
  claim every grain: Grain {
    @tray.is_walled_off(grain) or @workings.goals[grain] == @tray.destinations[grain]
  }
  // A cell that the front has passed holds the grain that was making for it, and is closed.
  claim if @workings.phase is :setting(front) {
    every cell, grain in @tray.grains {
      front.open_cells().has(cell)
        or (@workings.floor.isolates(cell) and @workings.goals[grain] == cell)
    }
  }
  // The moments that are kept are the ones that led to this tray.
  claim @history.leads_to(@tray)
  // Only a step or taking over moves a grain or changes what's kept, so a method that's added later
  // can't.
  claim every method except [step, take_over] { @tray.grains == old @tray.grains }
  claim every method except [step, take_over, show] { identical(@history, old @history) }

export fn Delivery.new(first: Picture) -> Delivery {
  claim result.tray.colors == first and result.tray.picture() == first
  claim result.history.present_step() == 0 and result.history.past is none
  claim matching.are_in_rank(result.tray.destinations, first, first)
  claim matching.keep_contrast(result.tray.destinations, first, first)

  tray = Tray(first)
  proof matching.is_in_rank_with_itself(first, tray.destinations)
  Delivery { workings: Workings(tray), tray }
}

// ## What's shown

// The tray of the moment that's being looked at, or else the present one.
pub fn Delivery.shown(self) -> read Tray { history.tray_of(@history.past, @tray) }

export fn Delivery.reports(self) -> PerCell<Report> { reports_from(@shown()) }

// The reports from this many steps earlier, or from the oldest moment if that one isn't kept.
export fn Delivery.earlier_reports(self, steps: Size) -> PerCell<Report> {
  span = @span()
  step = max(span.shown - steps, span.oldest)
  if step == span.shown { @reports() } else { reports_from(@history.tray_at(step, @tray)) }
}

export fn Delivery.walls(self) -> Walls { @shown().walls }
export fn Delivery.marks(self) -> Marks { Marks.of(@shown()) }
export fn Delivery.delivered_count(self) -> Int { @shown().delivered_count() }

export fn Delivery.grain_in(self, cell: Cell) -> Grain { @shown().grains[cell] }
export fn Delivery.destination_of(self, grain: Grain) -> Cell { @shown().destinations[grain] }

export fn Delivery.cell_of(self, grain: Grain) -> Cell {
  @shown().grains.find(grain) else panic("every grain is in the tray")
}

// ## The past

export fn Delivery.span(self) -> Span { @history.span() }
export fn Delivery.note_at(self, step: Int) -> Note { @history.moment(step).note }

// Whether the two differ in nothing but the moment that they show.
pub spec fn Delivery.has_present_of(self, other: Delivery) -> Bool {
  identical((@history.oldest, @history.moments), (other.history.oldest, other.history.moments))
    and identical((@tray, @workings), (other.tray, other.workings))
    and identical((@atlas, @traffic, @smear), (other.atlas, other.traffic, other.smear))
}

// Returns false if the walls and their marks are sure to be the same as before.
export fn Delivery.show(edit self, step: Size) -> Bool {
  spec before = (old self).shown()
  claim @has_present_of(old self) and @span().shown == step
  claim result
    or (@shown().walls == before.walls and marks.shut_cells(@shown()) == marks.shut_cells(before))

  @history.show(step, @tray)
}

// Makes the moment that's shown the present, and forgets any smear.
export fn Delivery.take_over(edit self) {
  claim @tray == (old self).shown() and @history.past is none
  claim @history.oldest == old @history.oldest
    and @history.present_step() == (old self).span().shown
  claim @history.agrees_with(old @history)

  @tray = @history.cut() else return
  (@workings, @smear) = (Workings(@tray), Smear())
}

// ## The present

// Sends the grains to their places in another picture, from wherever they are.
export fn Delivery.send_to(edit self, second: Picture) {
  claim (@tray.grains, @tray.colors, @tray.walls) == old (@tray.grains, @tray.colors, @tray.walls)
  claim matching.are_in_rank(@tray.destinations, @tray.colors, second)
  claim matching.keep_contrast(@tray.destinations, @tray.colors, second)

  destinations = matching.destinations(@tray.colors, second)
  @tray.address(destinations)
  @workings = Workings(@tray)
}

export fn Delivery.set_walls(edit self, take walls: Walls) {
  claim (@tray.grains, @tray.colors) == old (@tray.grains, @tray.colors)
  claim @tray.destinations == old @tray.destinations and @tray.walls == walls

  @tray.walls = walls
  @workings = Workings(@tray)
}

export fn Delivery.smear_along(edit self, from: Vec2, to: Vec2) {
  claim identical(@tray, old @tray)

  @smear.drag(@tray, from, to)
  @stop_setting()
}

export fn Delivery.shake(edit self) {
  claim identical(@tray, old @tray)

  @smear.shake(@tray)
  @stop_setting()
}

// A smear has to be able to move the grains in cells that the front has closed.
fn Delivery.stop_setting(edit self) {
  if @workings.phase is :setting(_) { @workings = Workings(@tray) }
}

pub type Summary =
  | streaming(mean_distance: Int)
  | arriving(delivered: Int)
  | walled_off(grains: Int)
  | delivered
  | looking_back(delivered: Int)

pub spec fn Summary.is_true_of(self, tray: Tray) -> Bool {
  is_complete = every cell: Cell { tray.destination_from(cell) == cell }
  (self is :looking_back(_) or (self == :delivered) == is_complete) and match self {
    :arriving(delivered) | :looking_back(delivered) =>
      delivered == grid.all_cells().count(cell => tray.destination_from(cell) == cell)
    :walled_off(grains) => grains == tray.walled_off_count() and grains > 0
    // The distance is the mean of the straight lines, to the nearest cell.
    :streaming(distance) => {
      tenths = grid.all_cells().sum(cell => grid.tenths_apart(cell, tray.destination_from(cell)))
      (10 * distance * cell_count - tenths).abs() <= 5 * cell_count
    }
    :delivered => true
  }
}

export fn Delivery.summary(self) -> Summary {
  claim result.is_true_of(@tray) and result is not :looking_back(_)

  delivered = @tray.delivered_count()
  if delivered == cell_count { return :delivered }
  if @workings.walled_off > 0 { return :walled_off(@workings.walled_off) }

  // While the grains have far to go, hardly any are delivered, so the distance says more.
  if @workings.phase is :setting(_) { return :arriving(delivered) }
  distance = @tray.mean_distance()
  if distance > 1 { :streaming(distance) } else { :arriving(delivered) }
}

// Brings up to this many maps up to date.
export fn Delivery.survey(edit self, most_maps: Size) {
  claim identical(@tray, old @tray)

  for _ in 0..min(most_maps, @workings.stale_maps) {
    @atlas.redraw_next(@workings.floor)
    @workings.stale_maps -= 1
  }
}

// Whether every grain that can reach its destination is there, and nothing more will move.
export fn Delivery.is_finished(self) -> Bool {
  claim if result {
    every cell, grain in @tray.grains {
      @tray.destinations[grain] == cell or @tray.walls.cut_off(cell, @tray.destinations[grain])
    }
  }

  claim if result { @summary() is :delivered | :walled_off(_) }

  @workings.phase is :setting(front) and front.open_cells().is_empty()
}

// If a grain moves, the moment that's left behind is kept, with the note. Hurried steps reach
// the same end with far less work, so long as no grain is walled off.
export fn Delivery.step(edit self, note: Note = Note {}, is_hurried: Bool = false) {
  require @history.past is none
  claim (@tray.colors, @tray.walls) == old (@tray.colors, @tray.walls)
  claim @tray.destinations == old @tray.destinations
  claim is_one_step(old @tray.grains, @tray.grains, @tray.walls)
  claim marks.shut_cells(@tray) == marks.shut_cells(old @tray)
  claim @history.past is none
  claim if @tray.grains == old @tray.grains {
    identical(@history, old @history)
  } else {
    @history.extends(old @history, old @tray, note)
  }

  plan = @plan_step(@tactic(is_hurried))
  spec before = @tray
  grains = copy @tray.grains
  @tray.step(plan)
  proof tray.stay_walled_off(before, @tray)
  proof marks.stay_shut(before, @tray)
  if @tray.grains != grains { @history.add(grains, @tray, note, proof_only(before)) }
  @smear.tick()
}

// ## Planning a step

fn Delivery.tactic(self, is_hurried: Bool) -> Tactic {
  // The sorter only knows the grains' real destinations, so a smear has to wear off first.
  can_hurry = is_hurried and not @smear.is_active()
  if can_hurry and @tray.delivered_count() < cell_count { return :sort }
  if @workings.phase is :setting(_) { return :set }
  if can_hurry { :wind_up } else { :stream }
}

fn Delivery.plan_step(edit self, tactic: Tactic) -> Plan {
  proved require if tactic is :stream | :wind_up { @workings.phase is :streaming(_) }

  var plan = Plan()
  if tactic != :sort { @workings.sorter = none }
  match tactic {
    :stream => {
      distance = @plan_streaming(edit plan)
      if @has_stalled(distance) { @end_streaming() }
    }
    :set => @plan_setting(edit plan)
    :sort => @plan_sorting(edit plan)
    :wind_up => {
      _ = @plan_streaming(edit plan)
      @end_streaming()
    }
  }

  plan
}

// Returns the mean distance that the grains still have to go.
fn Delivery.plan_streaming(edit self, edit plan: Plan) -> F32 {
  proved require @workings.phase is :streaming(_)

  var total_distance: F32 = 0
  for cell, grain in @tray.grains {
    way = @atlas.way(@workings.floor, cell, @smear.aim_of(grain) else @workings.goals[grain])
    @traffic.set_wish(cell, way)
    total_distance += way.length()
  }

  @traffic.plan_by_distance(@workings.floor, edit plan)
  total_distance / cell_count
}

// The steps of a smear don't count, since its grains aren't making for their goals.
fn Delivery.has_stalled(edit self, distance: F32) -> Bool {
  if @smear.is_active() { return false }
  if edit @workings.phase is :streaming(progress) { progress.has_stalled(distance) } else { false }
}

// Grains that are walled off have piled up against a wall by now. They stream on to borrowed places
// before the picture is set.
fn Delivery.end_streaming(edit self) {
  proved require @workings.phase is :streaming(_)

  rooms = Rooms.of(@workings.floor)
  goals = rooms.goals(@tray)
  @workings.phase = if goals == @workings.goals {
    :setting(Front(rooms))
  } else {
    :streaming(Progress {})
  }

  @workings.walled_off = rooms.walled_off(@tray).size
  @workings.goals = goals
}

fn Delivery.plan_setting(edit self, edit plan: Plan) {
  proved require plan.keeps_to(@workings.floor)
  claim plan.keeps_to(@workings.floor)

  if edit @workings.phase is :setting(front) {
    front.advance(cell => @workings.goals[@tray.grains[cell]], edit @workings.floor, edit plan)

    // Closed cells are in the way as walls are, so the maps have to keep up with them.
    @atlas.redraw_next(@workings.floor)
    @traffic.clear_wishes()
    for cell in front.open_cells() {
      @traffic.set_wish(
        cell,
        @atlas.way(@workings.floor, cell, @workings.goals[@tray.grains[cell]]),
      )
    }

    @traffic.plan_by_seniority(
      @workings.floor,
      edit plan,
      cell => front.depth(@workings.goals[@tray.grains[cell]]),
    )
  }
}

fn Delivery.plan_sorting(edit self, edit plan: Plan) {
  if @workings.sorter is none { @workings.sorter = Sorter(@workings.floor, @tray) }
  if edit @workings.sorter is some(sorter) { sorter.plan(@workings.floor, @tray, edit plan) }
}

// Streaming has stalled once a whole spell of steps has brought the grains hardly any nearer.
const spell_steps = 50
const least_gain: F32 = 0.15

data Progress { steps: Size = 0, last_distance: F32 = unreachable }

// Call this once a step, with the mean distance that the grains still have to go.
fn Progress.has_stalled(edit self, distance: F32) -> Bool {
  @steps += 1
  @steps % spell_steps == 1
    and (replace(edit @last_distance, distance) - distance).abs() < least_gain
}
