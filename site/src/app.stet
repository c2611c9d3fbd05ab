// The page, which draws the tray on each frame.
import browser
import gpu
import graphics
import site
import ./pictures/gallery
import ./scene/scene { Scene }
import ./world { World }

const config = site.Config { wasm: ["site/src/delivery"] }

// On a slow device the world slows down, since catching up would make the next frame later still.
const longest_frame_ms = 34.0

var screen: HTMLCanvasElement? = none
var has_gpu: Bool? = none

// A browser may take its GPU away, as after a long sleep, and then have none for a while.
task find_gpu {
  loop {
    @has_gpu = await gpu.start()
    if @has_gpu == true {
      await gpu.lost()
      @has_gpu = none
    }

    await sleep(2s)
  }
}

// The world outlasts the GPU, so a delivery carries on from where it was.
task play {
  var world = World(gallery.paint_all())
  loop {
    await until @has_gpu == true and @screen is not none
    if @screen is some(canvas) { await animate(edit world, canvas) }
  }
}

fn animate(edit world: World, canvas: HTMLCanvasElement) {
  var scene = Scene(world.exhibits[0].picture, world.walls)
  var last_frame = await Window.next_frame()
  loop {
    now = await Window.next_frame()
    if @has_gpu != true { return }
    seconds = F32(min(now - last_frame, longest_frame_ms) / 1000)
    last_frame = now

    steps = world.advance(seconds)
    scene.follow(world.delivery.reports(), steps, seconds)
    graphics.resize_to_display(canvas)
    scene.draw(canvas)
  }
}

view Page() {
  <main class="dark">
    <div class="stage">
      <canvas
        id="tray"
        role="img"
        aria-label="A tray of colored grains"
        on.mount={@screen = element}
      ></canvas>
      if @has_gpu == false {
        <p role="alert">"This page needs a browser that has WebGPU."</p>
      }
    </div>
  </main>
}
