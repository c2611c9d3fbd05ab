// The moments before the present, and the one of them that's being looked at.
//
// A moment keeps the swaps of the step that came next, and not its grains. They're found by undoing
// steps from the present, or from one of the few moments that do keep them.
import ./grid { Cell, PerCell }
import ./marks { shut_cells }
import ./sides { Sides }
import ./tour { WallChooser }
import ./tray { Grain, Tray, is_one_step }

pub const most_moments = 10_000

// One moment in this many keeps its grains, which bounds the steps that a jump has to undo.
const landmark_spacing = 100

// What the world was doing at a moment, beyond what's in the tray.
pub data Note { second: Size = 0, wall_chooser: WallChooser = :viewer, clock: F32 = 0 }

// How many steps have been made at the oldest moment that's kept, at the one that's shown, and at
// the present.
pub data Span { oldest: Int = 0, shown: Int = 0, present: Int = 0 }

// Moments share their walls and their destinations for as long as those stay the same.
pub type KeptMoment {
  pub readonly note: Note,
  walls: Frozen<Sides>,
  destinations: Frozen<PerCell<Cell>>,
  swaps: Sides,
  grains: PerCell<u16>?,
  // For proofs, the tray as it really stood, and where the next step really put its grains.
  pub readonly tray: ProofOnly<Tray>,
  pub readonly next: ProofOnly<PerCell<Grain>>,
}
  // The next step moved a grain, and kept to this moment's walls.
  claim @next != @tray.grains and is_one_step(@tray.grains, @next, @tray.walls)
  // What's kept is enough to bring the tray back.
  claim @walls.are_those_of(@tray.walls) and @destinations.value == @tray.destinations
  claim @swaps.turn(@tray.grains, @next) and @swaps.turn(@next, @tray.grains)
  claim if @grains is some(grains) {
    every cell: Cell { grains[cell] == @tray.grains[cell] }
  }

// The moment that's being looked at.
pub data Past { step: Size, tray: Tray }

pub fn tray_of(past: Past?, present: Tray) -> read Tray {
  if past is some(earlier) { earlier.tray } else { present }
}

// The first of the moments is the one with `oldest` steps made.
pub type History {
  pub readonly oldest: Size = 0,
  pub readonly moments: Deque<KeptMoment> = Deque(),
  pub readonly past: Past? = none,
}
  claim @moments.size <= 10_000
  // Each moment's step leads to the next moment.
  claim every k in 1..@moments.size { @moments[k - 1].next == @moments[k].tray.grains }
  // The past that's shown is the tray as it really stood.
  claim if @past is some(past) {
    @oldest <= past.step < @oldest + @moments.size
      and past.tray == @moments[past.step - @oldest].tray
  }

pub fn History.new() -> History { History {} }

pub fn History.present_step(self) -> Int { @oldest + @moments.size }

pub fn History.span(self) -> Span {
  Span { oldest: @oldest, shown: @past?.step else @present_step(), present: @present_step() }
}

pub fn History.moment(self, step: Int) -> read KeptMoment {
  require @oldest <= step < @oldest + @moments.size
  claim never panics

  @moments[step - @oldest]
}

// Whether these are the moments before this present.
pub spec fn History.leads_to(self, present: Tray) -> Bool {
  (every k in 0..@moments.size { @moments[k].tray.colors == present.colors })
    and (@moments.size == 0 or @moments[@moments.size - 1].next == present.grains)
}

// The tray as it really stood at a kept moment, or at the present.
pub spec fn History.true_tray(self, step: Int, present: Tray) -> Tray {
  if @oldest <= step < @present_step() { @moment(step).tray } else { present }
}

// Whether each moment that both have is the same in both.
pub spec fn History.agrees_with(self, other: History) -> Bool {
  every step in max(@oldest, other.oldest)..min(@present_step(), other.present_step()) {
    identical(@moment(step), other.moment(step))
  }
}

// Whether this is an earlier history, which may have gained moments and lost its oldest ones.
pub spec fn History.grows_from(self, earlier: History) -> Bool {
  @oldest >= earlier.oldest and @present_step() >= earlier.present_step() and @agrees_with(earlier)
}

pub proof fn goes_on_growing(first: History, second: History, third: History) {
  require second.grows_from(first), third.grows_from(second)
  claim third.grows_from(first)
}

// Whether this is an earlier history with one more moment, and as many of its own as there's room
// for.
pub spec fn History.extends(self, earlier: History, left: Tray, note: Note) -> Bool {
  step = earlier.present_step()
  @present_step() == step + 1
    and @oldest == max(earlier.oldest, step + 1 - 10_000)
    and @moment(step).tray == left
    and identical(@moment(step).note, note)
    and @agrees_with(earlier)
}

// Each kept moment leads to the next by one legal step among its own walls.
pub proof fn leads_on(history: History, present: Tray, step: Int) {
  require history.leads_to(present), history.oldest <= step < history.present_step()

  claim history.true_tray(step + 1, present).grains == history.moment(step).next
  claim is_one_step(
    history.moment(step).tray.grains,
    history.true_tray(step + 1, present).grains,
    history.moment(step).tray.walls,
  )
}

// Keeps the moment that a step has just left, given where the grains were then.
pub fn History.add(
  edit self,
  before: PerCell<Grain>,
  after: Tray,
  note: Note,
  left: ProofOnly<Tray>,
) {
  proved require @past is none and @leads_to(left)
  proved require (left.grains, left.colors) == (before, after.colors)
  proved require (left.destinations, left.walls) == (after.destinations, after.walls)
  proved require after.grains != before and is_one_step(before, after.grains, after.walls)
  claim @past is none and @leads_to(after) and @extends(old self, left, note)

  walls = Sides.walled(after.walls)
  moment = KeptMoment {
    note,
    walls: if @moments.last() is some(last) and last.walls.value == walls {
      last.walls
    } else {
      Frozen.of(walls)
    },
    destinations: @shared(after.destinations, note.second),
    swaps: Sides.crossed(before, after),
    grains: if @present_step() % landmark_spacing == 0 {
      before.map(grain => u16(grain))
    } else {
      none
    },
    tray: left,
    next: proof_only(after.grains),
  }

  @moments.push_back(moment)
  if @moments.size > most_moments {
    @moments.pop_front()
    @oldest += 1
  }
}

// Each picture's destinations are only kept once, however often the viewer goes back to it.
fn History.shared(self, destinations: PerCell<Cell>, second: Size) -> Frozen<PerCell<Cell>> {
  claim result.value == destinations

  for k in reverse 0..@moments.size {
    kept = @moments[k]
    if kept.note.second == second and kept.destinations.value == destinations {
      return kept.destinations
    }
  }

  Frozen.of(destinations)
}

// The tray as it stood at a kept moment.
pub fn History.tray_at(self, step: Size, present: Tray) -> Tray {
  proved require @leads_to(present)
  require @oldest <= step < @present_step()
  claim result == @moment(step).tray

  moment = @moment(step)
  present.rearranged(
    @grains_at(step, present),
    moment.destinations.value,
    moment.walls.walls(),
    moment.tray,
  )
}

fn History.grains_at(self, step: Size, present: Tray) -> PerCell<Grain> {
  proved require @leads_to(present) and @oldest <= step < @present_step()
  claim result == @moment(step).tray.grains

  if @past is some(past) and past.step + 1 == step {
    return @moment(past.step).swaps.swapped(past.tray.grains)
  }

  (known, start) = @known_from(step, present)
  var grains = start
  for earlier in reverse step..known {
    invariant grains == @true_tray(earlier, present).grains

    grains = @moment(earlier).swaps.swapped(grains)
  }

  grains
}

// The first moment, from this step on, whose grains are at hand.
fn History.known_from(self, step: Size, present: Tray) -> (Size, PerCell<Grain>) {
  proved require @oldest <= step <= @present_step()
  claim step <= result.0 <= @present_step() and result.1 == @true_tray(result.0, present).grains

  for later in step..@present_step() {
    if @past is some(past) and past.step == later { return (later, past.tray.grains) }
    if @moment(later).grains is some(grains) { return (later, grains.map(grain => Grain(grain))) }
  }

  (@present_step(), present.grains)
}

// Looks at a kept moment, or else at the present. Returns false if the walls and their marks are
// sure to be the same as before.
pub fn History.show(edit self, step: Size, present: Tray) -> ignorable Bool {
  spec before = tray_of(old @past, present)
  proved require @leads_to(present)
  claim identical((@oldest, @moments), old (@oldest, @moments)) and @span().shown == step
  claim result
    or (tray_of(@past, present).walls == before.walls
      and shut_cells(tray_of(@past, present)) == shut_cells(before))

  past: Past? = if step == @present_step() {
    none
  } else {
    Past { step, tray: @tray_at(step, present) }
  }

  is_adjacent = (step - @span().shown).abs() == 1
  (from, to) = (tray_of(@past, present), tray_of(past, present))
  is_alike = is_adjacent and from.walls == to.walls and from.destinations == to.destinations
  proof if is_alike {
    earlier = min(step, @span().shown)
    leads_on(self, present, earlier)
    marks.stay_shut(@true_tray(earlier, present), @true_tray(earlier + 1, present))
  }

  @past = past
  not is_alike
}

// Drops the moment that's being looked at and all the later ones, and returns its tray.
pub fn History.cut(edit self) -> Tray? {
  claim @past is none and @oldest == old @oldest and @present_step() == (old self).span().shown
  claim every k in 0..@moments.size { identical(@moments[k], old @moments[k]) }
  claim result == old @past?.tray

  past = try @past.take()
  while @oldest + @moments.size > past.step { @moments.pop_back() }

  past.tray
}
