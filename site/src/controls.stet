// The state of the page's controls, and the commands that are waiting for the next frame.
import browser
import shading { Vec2, vec2 }
import ./commands { Command, Tool, Travel }
import ./grid

pub table Speed | title: Str | factor: F32 {
  slow          | "Slow"     | 0.2
  normal        | "Normal"   | 1
  fast          | "Fast"     | 2
}

pub var tool = Tool.wall
pub var speed = Speed.normal
pub var is_paused = false
pub var shows_currents = false
pub var is_touring = true

// Where the brush is, in cells, while a pointer or the arrow keys have it on the tray.
pub var pointer: Vec2? = none

// Only one pointer draws at a time, or a second finger would be joined to the first by a wall.
var drawing_pointer: Int? = none

// Where the tray's top left corner was in the window, at that pointer's last event.
var tray_corner = Vec2.zero()

var waiting = List<Command>()

// A grain is followed until another tool is chosen.
pub fn choose_tool(chosen: Tool) {
  if chosen != :follow { send(:stop_following) }
  @tool = chosen
}

pub fn choose_speed(chosen: Speed) { @speed = chosen }
pub fn toggle_currents() { @shows_currents = not @shows_currents }

// Either one ends a rewind or a skip, so Play always goes forward.
pub fn toggle_pause() {
  @is_paused = not @is_paused
  send(:travel(:stay))
}

pub fn pause() { move_in_time(:stay) }

pub fn move_in_time(travel: Travel) {
  @is_paused = true
  send(:travel(travel))
}

pub fn rewind() {
  @is_paused = false
  send(:travel(:rewind))
}

// Unlike the other moves in time, this leaves the page paused or playing.
pub fn skip() { send(:travel(:skip)) }

pub fn set_touring(is_on: Bool) {
  @is_touring = is_on
  send(:set_touring(is_on))
}

pub fn send(take command: Command) { @waiting.push(command) }
pub fn take_commands() -> List<Command> { replace(edit @waiting, []) }

fn place_of(event: PointerEvent) -> Vec2 {
  share = vec2(F32(event.x / max(event.width, 1.0)), F32(event.y / max(event.height, 1.0)))
  share * vec2(grid.width, grid.height)
}

fn corner_at(event: PointerEvent) -> Vec2 {
  vec2(F32(event.client_x - event.x), F32(event.client_y - event.y))
}

// A context menu can swallow a release, so the page also finds out from the pointer's next event.
pub fn notice_release(event: PointerEvent) {
  buttons = browser.event_of(event.handle)?.as<MouseEvent>()?.buttons
  if buttons == 0 and not event.touch { release(event) }
}

pub fn press(event: PointerEvent) {
  // A pointer that's pressed again has been let go since its last stroke.
  release(event)
  if @drawing_pointer is not none or event.button != 0 { return }
  (@drawing_pointer, @pointer, @tray_corner) = (event.id, place_of(event), corner_at(event))
  send(:stroke(@tool, place_of(event), place_of(event)))
}

pub fn move(event: PointerEvent) {
  notice_release(event)
  if @drawing_pointer is some(id) {
    if id != event.id { return }

    // If the tray has been scrolled under the pointer, the stroke goes on from its new place.
    has_scrolled = (replace(edit @tray_corner, corner_at(event)) - corner_at(event)).length() > 0.1
    from = @pointer else place_of(event)
    if not has_scrolled and from != place_of(event) { send(:stroke(@tool, from, place_of(event))) }
  }

  @pointer = place_of(event)
}

pub fn release(event: PointerEvent) {
  if @drawing_pointer == event.id { @drawing_pointer = none }
}

pub fn leave() {
  if @drawing_pointer is none { @pointer = none }
}

// The arrow keys move the brush two cells at a time, and with Shift they drag it.
pub fn steer(event: KeyEvent) {
  if @drawing_pointer is not none or event.alt or event.ctrl or event.meta { return }
  stride = match event.key {
    "ArrowLeft" => vec2(-2, 0)
    "ArrowRight" => vec2(2, 0)
    "ArrowUp" => vec2(0, -2)
    "ArrowDown" => vec2(0, 2)
    else => return
  }

  event.prevent_default()
  corner = vec2(grid.width, grid.height)
  from = @pointer else corner / 2
  to = (from + stride).max(Vec2.zero()).min(corner)
  if event.shift { send(:stroke(@tool, from, to)) }
  @pointer = to
}
