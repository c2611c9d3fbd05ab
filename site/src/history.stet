// The moments before the present, and the one of them that's being looked at.
//
// A moment keeps the swaps of the step that came next, and not its grains. They're found by undoing
// steps from the present, or from one of the few moments that do keep them.
import ./grid { Cell, PerCell }
import ./layouts { Layout }
import ./sides { Sides }
import ./tray { Grain, Tray, is_one_step }

pub const most_moments = 10_000

// One moment in this many keeps its grains, which bounds the steps that a jump has to undo.
const landmark_spacing = 100

// What the world was doing at a moment, beyond what's in the tray.
pub data Note { second: Size = 0, tour_layout: Layout? = none, clock: F32 = 0 }

// How many steps have been made at the oldest moment that's kept, at the one that's shown, and at
// the present.
pub data Span { oldest: Int = 0, shown: Int = 0, present: Int = 0 }

// Moments share their walls and their destinations for as long as those stay the same.
pub type KeptMoment {
  pub readonly note: Note,
  walls: Frozen<Sides>,
  destinations: Frozen<PerCell<Cell>>,
  swaps: Sides,
  grains: PerCell<u16>?,
  // For proofs, the tray as it really stood, and where the next step really put its grains.
  pub readonly tray: ProofOnly<Tray>,
  pub readonly next: ProofOnly<PerCell<Grain>>,
}

// The moment that's being looked at.
pub data Past { step: Size, tray: Tray }

pub fn tray_of(past: Past?, present: Tray) -> read Tray {
  if past is some(earlier) { earlier.tray } else { present }
}

// The first of the moments is the one with `oldest` steps made.
pub type History {
  pub readonly oldest: Size = 0,
  pub readonly moments: Deque<KeptMoment> = Deque(),
  pub readonly past: Past? = none,
}

pub fn History.new() -> History { History {} }

pub fn History.present_step(self) -> Int { @oldest + @moments.size }

pub fn History.span(self) -> Span {
  Span { oldest: @oldest, shown: @past?.step else @present_step(), present: @present_step() }
}

pub fn History.moment(self, step: Int) -> read KeptMoment { @moments[step - @oldest] }

// Keeps the moment that a step has just left, given where the grains were then.
pub fn History.add(
  edit self,
  before: PerCell<Grain>,
  after: Tray,
  note: Note,
  left: ProofOnly<Tray>,
) {
  walls = Sides.walled(after.walls)
  moment = KeptMoment {
    note,
    walls: if @moments.last() is some(last) and last.walls.value == walls {
      last.walls
    } else {
      Frozen.of(walls)
    },
    destinations: @shared(after.destinations, note.second),
    swaps: Sides.crossed(before, after.grains),
    grains: if @present_step() % landmark_spacing == 0 {
      before.map(grain => u16(grain))
    } else {
      none
    },
    tray: left,
    next: proof_only(after.grains),
  }

  @moments.push_back(moment)
  if @moments.size > most_moments {
    @moments.pop_front()
    @oldest += 1
  }
}

// Each picture's destinations are only kept once, however often the viewer goes back to it.
fn History.shared(self, destinations: PerCell<Cell>, second: Size) -> Frozen<PerCell<Cell>> {
  for k in reverse 0..@moments.size {
    kept = @moments[k]
    if kept.note.second == second and kept.destinations.value == destinations {
      return kept.destinations
    }
  }

  Frozen.of(destinations)
}

// The tray as it stood at a kept moment.
pub fn History.tray_at(self, step: Size, present: Tray) -> Tray {
  moment = @moment(step)
  present.rearranged(@grains_at(step, present), moment.destinations.value, moment.walls.walls())
}

fn History.grains_at(self, step: Size, present: Tray) -> PerCell<Grain> {
  if @past is some(past) and past.step + 1 == step {
    return @moment(past.step).swaps.swapped(past.tray.grains)
  }

  (known, start) = @known_from(step, present)
  var grains = start
  for earlier in reverse step..known { grains = @moment(earlier).swaps.swapped(grains) }
  grains
}

// The first moment, from this step on, whose grains are at hand.
fn History.known_from(self, step: Size, present: Tray) -> (Size, PerCell<Grain>) {
  for later in step..@present_step() {
    if @past is some(past) and past.step == later { return (later, past.tray.grains) }
    if @moment(later).grains is some(grains) { return (later, grains.map(grain => Grain(grain))) }
  }

  (@present_step(), present.grains)
}

// Looks at a kept moment, or else at the present. Returns false if the walls and their marks are
// sure to be the same as before.
pub fn History.show(edit self, step: Size, present: Tray) -> ignorable Bool {
  past: Past? = if step == @present_step() {
    none
  } else {
    Past { step, tray: @tray_at(step, present) }
  }

  is_adjacent = (step - @span().shown).abs() == 1
  (from, to) = (tray_of(@past, present), tray_of(past, present))
  is_alike = is_adjacent and from.walls == to.walls and from.destinations == to.destinations
  @past = past
  not is_alike
}

// Drops the moment that's being looked at and all the later ones, and returns its tray.
pub fn History.cut(edit self) -> Tray? {
  past = try @past.take()
  while @present_step() > past.step { @moments.pop_back() }
  past.tray
}
