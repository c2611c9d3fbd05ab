// The page. On each frame it passes the viewer's commands to the world, moves it on, and draws it.
import browser
import gpu
import graphics
import site
import uploads { DropZone }
import widgets/toasts { ToastList }
import widgets/tooltips { Tooltips }
import ./controls
import ./headline { Headline }
import ./keys
import ./scene/marks
import ./scene/scene { Scene }
import ./shelf
import ./sidebar { Sidebar }
import ./toolbar { Toolbar }
import ./world { Status, World }

const config = site.Config { wasm: ["site/src/delivery"] }

// On a slow device the world slows down, since catching up would make the next frame later still.
const longest_frame_ms = 34.0

var screen: HTMLCanvasElement? = none
var has_gpu: Bool? = none
var status = Status {}

// A browser may take its GPU away, as after a long sleep, and then have none for a while.
task find_gpu {
  loop {
    @has_gpu = await gpu.start()
    if @has_gpu == true {
      await gpu.lost()
      @has_gpu = none
    }

    await sleep(2s)
  }
}

// The world outlasts the GPU, so a delivery carries on from where it was.
task play {
  var world = World(shelf.exhibits)
  loop {
    await until @has_gpu == true and @screen is not none
    if @screen is some(canvas) { await animate(edit world, canvas) }
  }
}

fn animate(edit world: World, canvas: HTMLCanvasElement) {
  var scene = Scene(world)
  var last_frame = await Window.next_frame()
  loop {
    now = await Window.next_frame()
    if @has_gpu != true { return }
    seconds = F32(min(now - last_frame, longest_frame_ms) / 1000)
    last_frame = now

    for command in controls.take_commands() { world.obey(command) }
    steps = world.advance(if controls.is_paused { 0 } else { seconds * controls.speed.factor })
    @status = world.status()
    scene.follow(world, steps, seconds)
    graphics.resize_to_display(canvas)
    brush = controls.pointer.map(center => marks.ring(center, controls.tool.radius))
    scene.draw(canvas, brush, controls.shows_currents)
  }
}

view Page() {
  <main class="dark" on.keydown={keys.press(event)}>
    <Headline status={@status}/>
    <DropZone class="stage" on.files={shelf.add_photo(:second, value)}>
      <canvas
        id="tray"
        role="img"
        aria-label="A tray of colored grains, which are sorting themselves into a picture"
        on.mount={@screen = element}
        on.pointerdown={controls.press(event)}
        on.pointermove={controls.move(event)}
        on.pointerup={controls.release(event)}
        on.pointercancel={controls.release(event)}
        on.pointerleave={controls.leave()}
      ></canvas>
      if @has_gpu == false {
        <p role="alert">"This page needs a browser that has WebGPU."</p>
      }
    </DropZone>
    <Toolbar/>
    <Sidebar status={@status}/>
    <Tooltips/>
    <ToastList/>
  </main>
}
