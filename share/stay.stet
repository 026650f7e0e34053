// Where and when a resident means to park.
import ./clock { CalendarMinute, Period }
import ./permit { PermitCode }
import ./restriction { Span }

pub data Stay {
  street_id: Text,
  span: Span,
  permit: PermitCode?,
  start: CalendarMinute,
  end: CalendarMinute,
}

pub fn Stay.period(self) -> Period { Period { start: @start, end: @end } }
