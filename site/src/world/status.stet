// What the page says about the moment that's shown.
part of world

spec fn World.shown_second(self) -> Int {
  if @delivery.history.past is some(past) {
    @delivery.history.moment(past.step).note.second
  } else {
    @second
  }
}

// The first step comes a twelfth of a second after the grains set off, so this is time enough.
const seconds_to_first_step: F32 = 0.1

// There's no summary until the grains have had time for a step.
pub data Status {
  first: Size = 0,
  second: Size = 1,
  layout: Layout? = :gates,
  summary: Summary? = none,
  span: Span = Span {},
  is_rewinding: Bool = false,
  is_skipping: Bool = false,
}

pub fn World.status(self) -> Status {
  claim (result.first, result.layout) == (@first, @layout)
  claim result.span == @delivery.span() and result.is_skipping == @is_skipping
  claim result.second == @shown_second()
  claim is_addressed(@delivery.shown(), @exhibits[result.second].picture)

  // A summary is true, and is only missing until a tenth of a second after the grains set off.
  claim if result.summary is some(summary) {
    summary.is_true_of(@delivery.shown()) and (summary is :looking_back(_)) == @is_looking_back()
  } else {
    @clock < 0.1 and not @is_looking_back()
  }

  span = @delivery.span()
  var status = Status {
    first: @first,
    second: @second,
    layout: @layout,
    span,
    is_rewinding: @is_rewinding,
    is_skipping: @is_skipping,
  }

  if @is_looking_back() {
    status.second = @delivery.note_at(span.shown).second
    status.summary = :looking_back(@delivery.delivered_count())
  } else if not (@clock < seconds_to_first_step) {
    status.summary = @delivery.summary()
  }

  status
}
