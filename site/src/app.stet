// The page. On each frame it passes the viewer's commands to the world, moves it on, and draws it.
import browser
import gpu
import graphics
import site
import uploads { DropZone }
import widgets/toasts { ToastList }
import widgets/tooltips { Tooltips }
import ./brush
import ./controls
import ./headline { Headline }
import ./keys
import ./scene/outlines
import ./scene/scene { Scene }
import ./shelf
import ./sidebar { Sidebar }
import ./timeline { Timeline }
import ./toolbar { Toolbar }
import ./world { Status, World }

const config = site.Config { wasm: ["site/src/delivery"] }

// On a slow device the world slows down, since catching up would make the next frame later still.
const longest_frame_ms = 34.0

// A skip leaves time for frames even on a clock that work doesn't move, such as a test's.
const shortest_turn = 1ms

var screen: HTMLCanvasElement? = none
var has_gpu: Bool? = none
var gpu_losses = 0
var status = Status {}

// A browser may take its GPU away, as after a long sleep, and then have none for a while.
task find_gpu {
  loop {
    @has_gpu = await gpu.start()
    if @has_gpu == true {
      await gpu.lost()
      @has_gpu = none
      @gpu_losses += 1
    }

    await sleep(2s)
  }
}

// The world outlasts the GPU, so a delivery carries on from where it was.
task play {
  var world = World(shelf.exhibits)
  loop {
    await until @has_gpu == true and @screen is not none
    if @screen is some(canvas) { await animate(edit world, canvas) }
  }
}

// A scene goes with the GPU that it was made on, so this ends once that's lost. A hidden tab has no
// frames, and may have found another GPU by the next one.
fn animate(edit world: World, canvas: HTMLCanvasElement) {
  earlier_losses = @gpu_losses
  var scene = Scene(world)
  var last_frame = await Window.next_frame()
  var last_turn = Clock.monotonic(), skipped_steps = 0
  loop {
    // A skip has turns between the frames too, so that a slow GPU doesn't hold it up.
    frame: F64? = if world.is_skipping {
      await frame_within(max(shortest_turn - (Clock.monotonic() - last_turn), 0s))
    } else {
      await Window.next_frame()
    }

    last_turn = Clock.monotonic()
    if @gpu_losses != earlier_losses { return }
    for command in controls.take_commands() { world.obey(command) }
    skipped_steps += world.skip_on()

    now = frame else continue
    seconds = F32(min(now - last_frame, longest_frame_ms) / 1000)
    last_frame = now
    steps = world.advance(if controls.is_paused { 0 } else { seconds * controls.speed.factor })
    @status = world.status()
    if @status.is_rewinding and @status.span.shown == @status.span.oldest { controls.pause() }
    scene.follow(world, steps + F32(replace(edit skipped_steps, 0)), seconds, controls.is_paused)
    graphics.resize_to_display(canvas)
    brush_outlines = brush.place.map(center => outlines.brush_of(controls.tool, center)) else []
    scene.draw(canvas, brush_outlines, controls.shows_currents)
  }
}

// The next frame's time, if it comes that soon. Even a wait of 0s lets the viewer's events in.
fn frame_within(time: Duration) -> F64? {
  await race(
    () => some(await Window.next_frame()),
    () => {
      await sleep(time)
      none
    },
  )
}

view Page() {
  <main class="dark" on.keydown={keys.press(event)}>
    <Headline status={@status}/>
    <DropZone class="stage" on.files={shelf.add_photo(:second, value)}>
      <canvas
        id="tray"
        role="application"
        tabindex="0"
        aria-label="A tray of colored grains, which are sorting themselves into a picture"
        aria-describedby="key-hint"
        on.mount={@screen = element}
        on.pointerdown={brush.press(event)}
        on.pointermove={brush.move(event)}
        on.pointerup={brush.release(event)}
        on.pointercancel={brush.release(event)}
        on.pointerleave={brush.leave(event)}
        on.keydown={brush.steer(event)}
        on.blur={brush.put_away()}
      ></canvas>
      if @has_gpu == false {
        <p role="alert">"This page needs a browser that has WebGPU."</p>
      }
    </DropZone>
    <Timeline
      span={@status.span}
      is_rewinding={@status.is_rewinding}
      is_skipping={@status.is_skipping}
    />
    <Toolbar/>
    <Sidebar status={@status}/>
    <Tooltips/>
    <ToastList/>
  </main>
}
