// The panel beside the tray, which chooses what's in it.
import browser
import icons { Icon }
import uploads { FileButton }
import ./controls { Speed }
import ./grid
import ./layouts { Layout }
import ./shelf { Part }
import ./tray { Picture }
import ./world { Status }

pub view Sidebar(status: Status) {
  <aside>
    <hgroup>
      <h1>"Every Pixel Delivered"</h1>
      <p>"No grain ever changes color. Each one swaps with its neighbors until it's home."</p>
    </hgroup>
    <Picker part={:first} chosen={status.first}/>
    <Picker part={:second} chosen={status.second}/>
    <section>
      <h2>"Walls"</h2>
      <div class="layouts">
        for layout in Layout.all {
          <button
            class="small"
            aria-pressed={status.layout == layout}
            on.click={controls.send(:lay_out(layout))}
          >
            {layout.title}
          </button>
        }
      </div>
    </section>
    <Pace/>
    <label>
      <input
        type="checkbox"
        role="switch"
        checked={controls.is_touring}
        on.change={controls.set_touring(checked)}
      />
      "Go on to the next picture"
    </label>
  </aside>
}

view Pace() {
  <div class="segmented" role="group" aria-label="Speed">
    for speed in Speed.all {
      <button aria-pressed={controls.speed == speed} on.click={controls.choose_speed(speed)}>
        {speed.title}
      </button>
    }
  </div>
}

view Picker(part: Part, chosen: Size) {
  <section>
    <header>
      <h2>{part.title}</h2>
      <FileButton
        class="ghost small"
        aria-label="{part.title} your photo"
        accept="image/*"
        multiple={false}
        on.files={shelf.add_photo(part, value)}
      >
        <Icon name={icons.image_plus}/>
        "Your photo"
      </FileButton>
    </header>
    <div class="thumbnails">
      for index, exhibit in shelf.exhibits key index {
        <button
          class="plain"
          aria-label="{part.title} {exhibit.title}"
          aria-pressed={index == chosen}
          data-tip={exhibit.title}
          on.click={shelf.choose(part, index)}
        >
          <canvas
            width={grid.width}
            height={grid.height}
            aria-hidden="true"
            on.mount={paint_on(element, exhibit.picture)}
          ></canvas>
        </button>
      }
    </div>
  </section>
}

fn paint_on(canvas: HTMLCanvasElement, picture: Picture) {
  pen = canvas.get_context("2d") else return
  var bytes = List<u8>()
  for color in picture { bytes.put_be32((color <<% 8) | 255) }
  pen.put_image_data(ImageData(Uint8ClampedArray(bytes), grid.width), 0, 0)
}
