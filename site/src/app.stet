// The page, which draws the tray on each frame.
import browser
import gpu
import graphics
import ./pictures/paint
import ./pictures/sunset
import ./scene/scene { Scene }
import ./tray { Tray }

var screen: HTMLCanvasElement? = none
var has_gpu: Bool? = none

// A browser may take its GPU away, as after a long sleep, and then have none for a while.
task find_gpu {
  loop {
    @has_gpu = await gpu.start()
    if @has_gpu == true {
      await gpu.lost()
      @has_gpu = none
    }

    await sleep(2s)
  }
}

task play {
  run while @has_gpu == true and @screen is some(canvas)

  tray = Tray(paint.picture_of(sunset.color_at))
  var scene = Scene(tray)
  loop {
    _ = await Window.next_frame()
    graphics.resize_to_display(canvas)
    scene.follow(tray, 1, 1.0 / 60)
    scene.draw(canvas)
  }
}

view Page() {
  <main class="dark">
    <div class="stage">
      <canvas
        id="tray"
        role="img"
        aria-label="A tray of colored grains"
        on.mount={@screen = element}
      ></canvas>
      if @has_gpu == false {
        <p role="alert">"This page needs a browser that has WebGPU."</p>
      }
    </div>
  </main>
}
