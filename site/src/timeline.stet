// The row under the tray that pauses it, and moves it back and forth in time.
import icons { Icon }
import ./controls
import ./history { Span }

// A slider says nothing when one of these leaves it where it was, but it should still pause.
const slider_keys: List<Text> = [
  "ArrowLeft", "ArrowRight", "ArrowUp", "ArrowDown", "Home", "End", "PageUp", "PageDown",
]

pub view Timeline(span: Span, is_rewinding: Bool, is_skipping: Bool) {
  live count = "Step {span.shown.with_commas()} of {span.present.with_commas()}"
  live pause_label = if controls.is_paused { "Play" } else { "Pause" }

  <div class="timeline" role="group" aria-label="Timeline">
    <TimeButton label="Rewind" keys="R" aria-pressed={is_rewinding} on.click={controls.rewind()}>
      <Icon name={icons.rewind}/>
    </TimeButton>
    <TimeButton label="Step back" keys="," on.click={controls.move_in_time(:back)}>
      <Icon name={icons.step_back}/>
    </TimeButton>
    <TimeButton label={@pause_label} keys="P" on.click={controls.toggle_pause()}>
      <Icon name={if controls.is_paused { icons.play } else { icons.pause }}/>
    </TimeButton>
    <TimeButton label="Step forward" keys="." on.click={controls.move_in_time(:forward)}>
      <Icon name={icons.step_forward}/>
    </TimeButton>

    // A browser clicks a button again and again while Enter is held.
    <TimeButton
      label="Skip to the end"
      keys="E"
      aria-pressed={is_skipping}
      on.click={controls.skip()}
      on.keydown.enter={if event.repeat { event.prevent_default() }}
    >
      <Icon name={icons.chevrons_right}/>
    </TimeButton>
    <Slider span={span} count={@count}/>

    // A screen reader can't keep up with the count while it runs.
    <p id="count" aria-live={if controls.is_paused and not is_skipping { "polite" } else { "off" }}>
      {@count}
    </p>
  </div>
}

// A browser moves a slider as soon as a finger lands on it, before it knows whether that finger is
// going to scroll. So the step that it landed on waits until it's lifted, or is dragged along.
type Finger = undecided(x: F64, y: F64, step: Int?) | scrolling

// A finger that has moved no more than this many pixels may still be tapping.
const tap_reach = 10.0

view Slider(span: Span, count: Str) {
  var finger: Finger? = none

  fn go_ahead() {
    some(:undecided(_, _, landed_on)) = @finger else return
    @finger = none
    if landed_on is some(step) { controls.move_in_time(:to(step)) } else { controls.pause() }
  }

  <input
    type="range"
    aria-label="Time"
    aria-valuetext={count}
    min={span.oldest}
    max={span.present}
    value={span.shown}
    on.input={match @finger {
      none => controls.move_in_time(:to(value))
      some(:undecided(x, y, _)) => @finger = :undecided(x, y, value)
      some(:scrolling) => {}
    }}
    on.pointerdown={
      @finger = :undecided(event.client_x, event.client_y, none)
      if not (event.touch or event.pen) { go_ahead() }
    }
    on.pointermove={
      some(:undecided(x, y, _)) = @finger else return
      (across, down) = ((event.client_x - x).abs(), (event.client_y - y).abs())
      if max(across, down) <= tap_reach { return }
      if across > down { go_ahead() } else { @finger = :scrolling }
    }
    on.pointerup={
      go_ahead()
      @finger = none
    }
    // A finger that the browser has taken over sends no pointerup, but may still move the slider.
    on.pointercancel={@finger = :scrolling}
    on.touchend={@finger = none}
    on.touchcancel={@finger = none}
    on.keydown={
      @finger = none
      if slider_keys.has(event.key) { controls.pause() }
    }
  />
}

view TimeButton(label: Str, keys: Str, children: view(), ...button) {
  <button class="icon" aria-label={label} data-tip={label} data-tip-keys={keys} ...>
    children()
  </button>
}
