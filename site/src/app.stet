// The page. On each frame it passes the viewer's commands to the world, moves it on, and draws it.
import browser
import gpu
import graphics
import site
import uploads { DropZone }
import widgets/toasts { ToastList }
import widgets/tooltips { Tooltips }
import ./controls
import ./headline { Headline }
import ./keys
import ./scene/marks
import ./scene/scene { Scene }
import ./shelf
import ./sidebar { Sidebar }
import ./timeline { Timeline }
import ./toolbar { Toolbar }
import ./world { Status, World }

const config = site.Config { wasm: ["site/src/delivery"] }

// On a slow device the world slows down, since catching up would make the next frame later still.
const longest_frame_ms = 34.0

var screen: HTMLCanvasElement? = none
var has_gpu: Bool? = none
var gpu_losses = 0
var status = Status {}

// A browser may take its GPU away, as after a long sleep, and then have none for a while.
task find_gpu {
  loop {
    @has_gpu = await gpu.start()
    if @has_gpu == true {
      await gpu.lost()
      @has_gpu = none
      @gpu_losses += 1
    }

    await sleep(2s)
  }
}

// The world outlasts the GPU, so a delivery carries on from where it was.
task play {
  var world = World(shelf.exhibits)
  loop {
    await until @has_gpu == true and @screen is not none
    if @screen is some(canvas) { await animate(edit world, canvas) }
  }
}

// A scene goes with the GPU that it was made on, so this ends once that's lost. A hidden tab has no
// frames, and may have found another GPU by the next one.
fn animate(edit world: World, canvas: HTMLCanvasElement) {
  earlier_losses = @gpu_losses
  var scene = Scene(world)
  var last_frame = await Window.next_frame()
  loop {
    now = await Window.next_frame()
    if @gpu_losses != earlier_losses { return }
    seconds = F32(min(now - last_frame, longest_frame_ms) / 1000)
    last_frame = now

    for command in controls.take_commands() { world.obey(command) }
    steps = world.advance(if controls.is_paused { 0 } else { seconds * controls.speed.factor })
    @status = world.status()
    if @status.is_rewinding and @status.span.shown == @status.span.oldest { controls.pause() }
    scene.follow(world, steps, seconds, controls.is_paused)
    graphics.resize_to_display(canvas)
    brush = controls.pointer.map(center => marks.brush_of(controls.tool, center)) else []
    scene.draw(canvas, brush, controls.shows_currents)
  }
}

view Page() {
  <main class="dark" on.keydown={keys.press(event)}>
    <Headline status={@status}/>
    <DropZone class="stage" on.files={shelf.add_photo(:second, value)}>
      <canvas
        id="tray"
        role="application"
        tabindex="0"
        aria-label="A tray of colored grains, which are sorting themselves into a picture"
        aria-describedby="key-hint"
        on.mount={@screen = element}
        on.pointerdown={controls.press(event)}
        on.pointermove={controls.move(event)}
        on.pointerup={controls.release(event)}
        on.pointercancel={controls.release(event)}
        on.pointerleave={
          controls.notice_release(event)
          controls.leave()
        }
        on.keydown={controls.steer(event)}
        on.blur={controls.leave()}
      ></canvas>
      if @has_gpu == false {
        <p role="alert">"This page needs a browser that has WebGPU."</p>
      }
    </DropZone>
    <Timeline span={@status.span} is_rewinding={@status.is_rewinding}/>
    <Toolbar/>
    <Sidebar status={@status}/>
    <Tooltips/>
    <ToastList/>
  </main>
}
