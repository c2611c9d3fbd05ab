// When the Time slider moves the world in time.
//
// A browser moves a slider as soon as a finger lands on it, before it knows whether that finger is
// going to scroll. So the move that it asks for is held back until it's lifted, or is dragged
// sideways. A pen counts as a finger. A mouse and the keys can't scroll, so they never wait.
import ./commands { Travel }

// A finger that has moved no more than this many pixels may still be tapping.
const tap_reach = 10.0

// Once a finger is known to be dragging the slider, it's `absent`, since nothing waits for it.
pub type Finger = absent | undecided(x: F64, y: F64, held_back: Travel) | scrolling

// Places are in pixels, from the window's top left corner.
pub type SliderEvent =
  // A mouse was pressed, or one of the keys that move a slider.
  | pressed
  | finger_landed(x: F64, y: F64)
  | pointer_moved(x: F64, y: F64)
  | pointer_lifted
  // The browser has moved the slider to this step.
  | slid(step: Int)
  // The browser has taken the finger for a scroll. It won't be lifted, but may still slide.
  | scroll_began
  // The touch is over, or another key was pressed.
  | touch_ended

// The finger after an event, and any move in time that's to be made now. A press that slides
// nowhere still pauses the page, which `stay` does.
pub fn Finger.after(self, event: SliderEvent) -> (Finger, Travel?) {
  match (self, event) {
    (_, :pressed) => (:absent, :stay)
    (:absent, :slid(step)) => (:absent, :to(step))
    (_, :finger_landed(x, y)) => (:undecided(x, y, :stay), none)
    (:undecided(x, y, _), :slid(step)) => (:undecided(x, y, :to(step)), none)
    (:undecided(_, _, held_back), :pointer_lifted) => (:absent, held_back)
    (:undecided(x, y, held_back), :pointer_moved(to_x, to_y)) => {
      (across, down) = ((to_x - x).abs(), (to_y - y).abs())
      if max(across, down) <= tap_reach { return (self, none) }
      if across > down { (:absent, held_back) } else { (:scrolling, none) }
    }
    (_, :scroll_began) => (:scrolling, none)
    (_, :pointer_lifted | :touch_ended) => (:absent, none)
    (:scrolling, :slid(_)) | (_, :pointer_moved(_, _)) => (self, none)
  }
}
