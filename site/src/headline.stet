// The line above the tray, which says how the delivery is going.
import icons { Icon }
import ./delivery { Summary }
import ./grid { cell_count }
import ./shelf
import ./world { Status }

pub view Headline(status: Status) {
  <header class="headline" class.done={status.summary == :delivered}>
    <h2>
      {shelf.exhibits[status.first].title}
      <Icon name={icons.move_right}/>
      <span class="sr-only">" into "</span>
      {shelf.exhibits[status.second].title}
    </h2>
    <div class="sentence" data-longest={describe(:looking_back(cell_count))}>
      <p id="summary" class.warning={status.summary is some(:walled_off(_))}>
        {describe(status.summary)}
      </p>
    </div>
  </header>
}

fn describe(summary: Summary?) -> Text {
  known = summary else return "{cell_count.with_commas()} grains, each with an address"
  match known {
    :streaming(distance) =>
      "On their way, with {distance.with_noun("cell", "cells")} to go on average"
    :arriving(delivered) => "{delivered.with_commas()} of {cell_count.with_commas()} delivered"
    :walled_off(grains) => "{grains.with_commas()} grains are walled off. Open a gap!"
    :delivered => "Every pixel delivered"
    :looking_back(delivered) => "Looking back, with {describe(:arriving(delivered))}"
  }
}

expect describe(:arriving(1234)) == "1,234 of 23,040 delivered"
expect describe(:looking_back(1234)) == "Looking back, with 1,234 of 23,040 delivered"
expect describe(:walled_off(2880)) == "2,880 grains are walled off. Open a gap!"
