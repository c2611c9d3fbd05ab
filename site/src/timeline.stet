// The row under the tray that pauses it, and moves it back and forth in time.
import icons { Icon }
import ./controls
import ./finger { Finger, SliderEvent }
import ./history { Span }

// A slider says nothing when one of these leaves it where it was, but it should still pause.
const slider_keys: List<Text> = [
  "ArrowLeft", "ArrowRight", "ArrowUp", "ArrowDown", "Home", "End", "PageUp", "PageDown",
]

pub view Timeline(span: Span, is_rewinding: Bool, is_skipping: Bool) {
  live count = "Step {span.shown.with_commas()} of {span.present.with_commas()}"
  live pause_label = if controls.is_paused { "Play" } else { "Pause" }

  <div class="timeline" role="group" aria-label="Timeline">
    <TimeButton label="Rewind" keys="R" aria-pressed={is_rewinding} on.click={controls.rewind()}>
      <Icon name={icons.rewind}/>
    </TimeButton>
    <TimeButton label="Step back" keys="," on.click={controls.move_in_time(:back)}>
      <Icon name={icons.step_back}/>
    </TimeButton>
    <TimeButton label={@pause_label} keys="P" on.click={controls.toggle_pause()}>
      <Icon name={if controls.is_paused { icons.play } else { icons.pause }}/>
    </TimeButton>
    <TimeButton label="Step forward" keys="." on.click={controls.move_in_time(:forward)}>
      <Icon name={icons.step_forward}/>
    </TimeButton>

    // A browser clicks a button again and again while Enter is held.
    <TimeButton
      label="Skip to the end"
      keys="E"
      aria-pressed={is_skipping}
      on.click={controls.skip()}
      on.keydown.enter={if event.repeat { event.prevent_default() }}
    >
      <Icon name={icons.chevrons_right}/>
    </TimeButton>
    <Slider span={span} count={@count}/>

    // A screen reader can't keep up with the count while it runs.
    <p id="count" aria-live={if controls.is_paused and not is_skipping { "polite" } else { "off" }}>
      {@count}
    </p>
  </div>
}

// The handlers only say what has happened, and finger.stet has the rule for what comes of it.
view Slider(span: Span, count: Str) {
  var finger = Finger.absent

  fn hear(happened: SliderEvent) {
    (next, travel) = @finger.after(happened)
    @finger = next
    if travel is some(wanted) { controls.move_in_time(wanted) }
  }

  <input
    type="range"
    aria-label="Time"
    aria-valuetext={count}
    min={span.oldest}
    max={span.present}
    value={span.shown}
    on.input={hear(:slid(value))}
    on.pointerdown={hear(
      if event.touch or event.pen {
        :finger_landed(event.client_x, event.client_y)
      } else {
        :pressed
      }
    )}
    on.pointermove={hear(:pointer_moved(event.client_x, event.client_y))}
    on.pointerup={hear(:pointer_lifted)}
    on.pointercancel={hear(:scroll_began)}
    on.touchend={hear(:touch_ended)}
    on.touchcancel={hear(:touch_ended)}
    on.keydown={hear(if slider_keys.has(event.key) { :pressed } else { :touch_ended })}
  />
}

view TimeButton(label: Str, keys: Str, children: view(), ...button) {
  <button class="icon" aria-label={label} data-tip={label} data-tip-keys={keys} ...>
    children()
  </button>
}
