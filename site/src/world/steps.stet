// Making new steps at the present, and the pace that they come at.
part of world

// Redrawing this many of the atlas's maps takes about two milliseconds.
const maps_per_frame = 6

fn step(
  edit delivery: Delivery,
  note: Note,
  edit tracker: Tracker?,
  walls: Walls,
  is_hurried: Bool = false,
) {
  claim delivery.history.grows_from(old delivery.history)

  delivery.step(note, is_hurried: is_hurried)
  if edit tracker is some(following) { following.update(delivery.cell_of(following.grain), walls) }
}

// The steps start slowly, while everything's on the move, and quicken as the traffic thins.
fn steps_per_second(clock: F32) -> F32 { mix(12, 130, smoothstep(0, 20, clock)) }

// The clock keeps up with a step that doesn't wait for it, so that a replay has the usual pace.
fn one_step_later(clock: F32) -> F32 { max(clock, 0) + 1 / steps_per_second(clock) }
