// Where and when a resident means to park.
import ./clock { CalendarMinute, Period }
import ./permit { PermitCode }
import ./restriction { Meter, Span }

pub data Stay {
  street_id: Text,
  span: Span,
  permit: PermitCode?,
  start: CalendarMinute,
  end: CalendarMinute,
}

pub fn Stay.period(self) -> Period { Period { start: @start, end: @end } }

// Where a stay's car is, and from when. An address names a saved stay by this.
pub data Spot { street_id: Text, span: Span, start: CalendarMinute }

pub fn Stay.spot(self) -> Spot { Spot { street_id: @street_id, span: @span, start: @start } }

pub fn Spot.meters_on(self, street_id: Str) -> Span? {
  if @street_id == street_id { @span } else { none }
}

pub fn Spot.text(self) -> Text { "{@start}-{@span.start}-{@span.end}-{@street_id}" }

pub fn Spot.parse(text: Str) -> Spot? {
  [start, first, last, street_id] = text.split('-').list() else return none
  (from, to) = (try Meter.of(try first.to_int()), try Meter.of(try last.to_int()))
  if from >= to { return none }
  Spot {
    street_id,
    span: Span { start: from, end: to },
    start: try CalendarMinute.of(try start.to_int()),
  }
}
