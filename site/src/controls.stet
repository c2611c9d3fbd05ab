// The state of the page's buttons, and the commands that are waiting for the next frame.
import ./commands { Command, Tool, Travel }

pub table Speed | title: Str | factor: F32 {
  slow          | "Slow"     | 0.2
  normal        | "Normal"   | 1
  fast          | "Fast"     | 2
}

pub var tool = Tool.wall
pub var speed = Speed.normal
pub var is_paused = false
pub var shows_currents = false
pub var is_touring = true

var waiting = List<Command>()

// A grain is followed until another tool is chosen.
pub fn choose_tool(chosen: Tool) {
  if chosen != :follow { send(:stop_following) }
  @tool = chosen
}

pub fn choose_speed(chosen: Speed) { @speed = chosen }
pub fn toggle_currents() { @shows_currents = not @shows_currents }

// Either one ends a rewind or a skip, so Play always goes forward.
pub fn toggle_pause() {
  @is_paused = not @is_paused
  send(:travel(:stay))
}

pub fn pause() { move_in_time(:stay) }

pub fn move_in_time(travel: Travel) {
  @is_paused = true
  send(:travel(travel))
}

pub fn rewind() {
  @is_paused = false
  send(:travel(:rewind))
}

// Unlike the other moves in time, this leaves the page paused or playing.
pub fn skip() { send(:travel(:skip)) }

pub fn set_touring(is_on: Bool) {
  @is_touring = is_on
  send(:set_touring(is_on))
}

pub fn send(take command: Command) { @waiting.push(command) }
pub fn take_commands() -> List<Command> { replace(edit @waiting, []) }
