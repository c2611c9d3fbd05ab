// The tour sends the same grains on to the next picture whenever a delivery has ended, and gives
// each picture the next layout of walls.
import ./layouts { Layout }

// The tour stays on a complete picture for this many seconds, and for longer on one whose last
// grains are walled off, so that the viewer has time to open a gap.
pub const complete_wait: F32 = 6
pub const walled_off_wait: F32 = 20

// The tour chooses the walls until the viewer does. Its layout is the one that it has got to, even
// while it has taken those walls away to show the picture.
pub type WallChooser = tour(Layout) | viewer

pub type Tour {
  pub is_on: Bool = true,
  pub readonly wall_chooser: WallChooser = :tour(:gates),
  pub readonly seconds_waited: F32 = 0,
}

pub fn Tour.new() -> Tour { Tour {} }

pub fn Tour.leave_walls_to_viewer(edit self) { @wall_chooser = :viewer }

pub fn Tour.restart_wait(edit self) { @seconds_waited = 0 }

// Counts these seconds toward a wait, and returns whether it's over.
pub fn Tour.wait(edit self, seconds: F32, whole_wait: F32) -> Bool {
  @seconds_waited += seconds
  @seconds_waited >= whole_wait
}

pub fn Tour.go_to_next_layout(edit self) {
  if @wall_chooser is :tour(layout) {
    @wall_chooser = :tour(Layout.all[(Int(layout) + 1) % Layout.all.size])
  }
}

// Goes on from where it had got to at an earlier moment, unless the viewer has chosen walls since.
pub fn Tour.go_back_to(edit self, earlier: WallChooser) {
  if @wall_chooser != :viewer { @wall_chooser = earlier }
  @restart_wait()
}
