// The panel beside the tray, which chooses what's in it.
import ./controls
import ./layouts { Layout }

pub view Sidebar() {
  <aside>
    <hgroup>
      <h1>"Every Pixel Delivered"</h1>
      <p>"One picture becomes another, by swapping neighbors."</p>
    </hgroup>
    <section>
      <h2>"Walls"</h2>
      <div class="layouts">
        for layout in Layout.all {
          <button class="small" on.click={controls.send(:lay_out(layout))}>{layout.title}</button>
        }
      </div>
    </section>
  </aside>
}
