fn moves_after(events: [SliderEvent]) -> List<Travel> {
  var finger = Finger.absent, moves = List<Travel>()
  for event in events {
    (next, travel) = finger.after(event)
    finger = next
    if travel is some(made) { moves.push(made) }
  }

  moves
}

const landing: List<SliderEvent> = [:finger_landed(100, 100), :slid(5)]

test "a mouse pauses as it's pressed, and then goes wherever it slides" {
  expect moves_after([:pressed, :slid(5), :pointer_moved(0, 90), :slid(6), :pointer_lifted])
    == [:stay, :to(5), :to(6)]
}

test "a tap does nothing until it's lifted, even if it wobbles" {
  wobble = landing + [SliderEvent.pointer_moved(110, 90)]
  expect moves_after(wobble) == []
  expect moves_after(wobble + [SliderEvent.pointer_lifted]) == [:to(5)]
  expect moves_after([:finger_landed(100, 100), :pointer_lifted]) == [:stay]
}

test "a finger that's dragged sideways goes to where it landed, and then wherever it slides" {
  expect moves_after(landing + [SliderEvent.pointer_moved(111, 110), :slid(6), :pointer_lifted])
    == [:to(5), :to(6)]
}

test "a finger that scrolls does nothing, and the slider works again once it has gone" {
  scroll: SliderEvent = each(:pointer_moved(111, 111), :pointer_moved(100, 89), :scroll_began)
  end: SliderEvent = each(:pointer_lifted, :touch_ended)
  expect moves_after(landing + [scroll, :pointer_moved(300, 100), :slid(6), end, :slid(7)])
    == [:to(7)]
}
