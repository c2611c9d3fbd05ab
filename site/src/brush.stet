// The brush on the tray. A mouse, a finger or the arrow keys move it, and dragging it makes strokes
// of the chosen tool.
import browser
import shading { Vec2, vec2 }
import ./controls
import ./grid

// Where the brush is, in cells, while a pointer or the arrow keys have it on the tray.
pub var place: Vec2? = none

// The pointer that's drawing, and where the tray's top left corner was in the window at its last
// event.
data Drag { pointer: Int, tray_corner: Vec2 }

// Only one pointer draws at a time, or a second finger would be joined to the first by a wall.
var drag: Drag? = none

fn stroke(from: Vec2, to: Vec2) { controls.send(:stroke(controls.tool, from, to)) }

// Takes the brush off the tray, unless a pointer is drawing with it.
pub fn put_away() {
  if @drag is none { @place = none }
}

// ## A mouse or a finger

pub fn press(event: PointerEvent) {
  // A pointer that's pressed again has been let go since its last stroke.
  release(event)
  if @drag is not none or event.button != 0 { return }
  here = place_of(event)
  (@drag, @place) = (drag_at(event), here)
  stroke(here, here)
}

pub fn move(event: PointerEvent) {
  notice_lost_release(event)
  here = place_of(event)
  if @drag is some(drag) {
    if drag.pointer != event.id { return }

    // If the tray has been scrolled under the pointer, the stroke goes on from its new place.
    from = @place else here
    if from != here and not drag.has_scrolled_by(event) { stroke(from, here) }
    @drag = drag_at(event)
  }

  @place = here
}

pub fn release(event: PointerEvent) {
  if @drag?.pointer == event.id { @drag = none }
}

pub fn leave(event: PointerEvent) {
  notice_lost_release(event)
  put_away()
}

// A context menu can swallow a release, so the page also finds out from the pointer's next event.
fn notice_lost_release(event: PointerEvent) {
  buttons = browser.event_of(event.handle)?.as<MouseEvent>()?.buttons
  if buttons == 0 and not event.touch { release(event) }
}

fn place_of(event: PointerEvent) -> Vec2 {
  share = vec2(F32(event.x / max(event.width, 1.0)), F32(event.y / max(event.height, 1.0)))
  share * vec2(grid.width, grid.height)
}

fn drag_at(event: PointerEvent) -> Drag {
  tray_corner = vec2(F32(event.client_x - event.x), F32(event.client_y - event.y))
  Drag { pointer: event.id, tray_corner }
}

// A shift of under a tenth of a pixel is only rounding.
fn Drag.has_scrolled_by(self, event: PointerEvent) -> Bool {
  (@tray_corner - drag_at(event).tray_corner).length() > 0.1
}

// ## The keyboard

// The arrow keys move the brush two cells at a time, and with Shift they drag it.
pub fn steer(event: KeyEvent) {
  if @drag is not none or event.alt or event.ctrl or event.meta { return }
  stride = match event.key {
    "ArrowLeft" => vec2(-2, 0)
    "ArrowRight" => vec2(2, 0)
    "ArrowUp" => vec2(0, -2)
    "ArrowDown" => vec2(0, 2)
    else => return
  }

  event.prevent_default()
  corner = vec2(grid.width, grid.height)
  from = @place else corner / 2
  to = (from + stride).max(Vec2.zero()).min(corner)
  if event.shift { stroke(from, to) }
  @place = to
}
