// The buttons under the tray.
import icons { Icon }
import ./commands { Tool }
import ./controls

pub view Toolbar() {
  <div class="toolbar">
    <div class="segmented" role="group" aria-label="Tool">
      for tool in Tool.all {
        <button
          aria-pressed={controls.tool == tool}
          data-tip={tool.hint}
          data-tip-keys={tool.key.upper_ascii()}
          on.click={controls.choose_tool(tool)}
        >
          match tool {
            :wall => <Icon name={icons.pencil_line}/>
            :gap => <Icon name={icons.eraser}/>
            :smear => <Icon name={icons.pointer}/>
            :follow => <Icon name={icons.route}/>
          }
          {tool.title}
        </button>
      }
    </div>
    <button data-tip="Scatter the grains" data-tip-keys="X" on.click={controls.send(:shake)}>
      <Icon name={icons.vibrate}/>
      "Shake"
    </button>
    <p class="muted hint">{controls.tool.hint}</p>
    <p id="key-hint" class="muted">"Arrows move the brush, and Shift drags it."</p>
    <button
      aria-pressed={controls.shows_currents}
      data-tip="Color each grain by the way that it's heading"
      data-tip-keys="C"
      on.click={controls.toggle_currents()}
    >
      <Icon name={icons.wind}/>
      "Currents"
    </button>
  </div>
}
