// The keyboard's shortcuts. Each one's button shows it in a tooltip.
import widgets/shortcuts { Command, Listener }
import ./commands { Tool }
import ./controls

type Shortcut = choose(Tool) | shake | currents | pause | rewind | step_back | step_forward | skip

live bindings = Tool.all.map(tool => Command {
  id: Shortcut.choose(tool),
  label: tool.title,
  keys: tool.key,
})
  + [
    Command { id: Shortcut.shake, label: "Shake", keys: "x" },
    Command { id: Shortcut.currents, label: "Currents", keys: "c" },
    Command { id: Shortcut.pause, label: "Pause", keys: "p" },
    Command { id: Shortcut.rewind, label: "Rewind", keys: "r" },
    Command { id: Shortcut.step_back, label: "Step back", keys: "," },
    Command { id: Shortcut.step_forward, label: "Step forward", keys: "." },
    Command { id: Shortcut.skip, label: "Skip to the end", keys: "e" },
  ]

var listener = Listener()

pub fn press(event: KeyEvent) {
  shortcut = @listener.press(event, @bindings) else return

  // A key that's held goes on shaking or stepping, but does anything else just once.
  if event.repeat and shortcut is not :shake | :step_back | :step_forward { return }
  match shortcut {
    :choose(tool) => controls.choose_tool(tool)
    :shake => controls.send(:shake)
    :currents => controls.toggle_currents()
    :pause => controls.toggle_pause()
    :rewind => controls.rewind()
    :step_back => controls.move_in_time(:back)
    :step_forward => controls.move_in_time(:forward)
    :skip => controls.skip()
  }
}
