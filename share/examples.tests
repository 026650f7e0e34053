// Short ways for tests to write times and restrictions.
import time
import ./clock { CalendarDate, ClockTime, Minute, Weekday }
import ./restriction {
  Allowed, Kind, Limit, Meter, Priority, Restriction, Rule, ShortStayers, ShortStays, Span,
}
import ./schedule { Days, Schedule }

pub const weekdays: Days = [:monday, :tuesday, :wednesday, :thursday, :friday]
pub const every_day: Days = weekdays + [:saturday, :sunday]

pub fn date(text: Str) -> CalendarDate {
  CalendarDate.of(time.Date.parse(text) else panic("not a date")) else panic("a far-off year")
}

pub fn clock_time(text: Str) -> ClockTime {
  ClockTime.of(time.TimeOfDay.parse(text) else panic("not a time")) else panic("has seconds")
}

pub fn at(day: Str, time_text: Str) -> Minute { clock.minute_at(date(day), clock_time(time_text)) }

// A time in March 2027, whose first day is a Monday.
pub fn march(day: Int, time_text: Str) -> Minute { at("2027-03-{day.zero_pad(2)}", time_text) }

pub fn hours(days: Days, starts: Str, ends: Str) -> Schedule {
  Schedule { days, starts: clock_time(starts), ends: clock_time(ends) }
}

pub fn between(usual: Schedule, first: Str, last: Str) -> Schedule {
  Schedule { ..usual, first_date: date(first), last_date: date(last) }
}

pub fn rule(kind: Kind, priority: Priority, schedule: Schedule, allows: Allowed) -> Rule {
  Rule { kind, note: "", priority, schedule, allows }
}

pub fn covering(start: Meter, end: Meter, what: Rule) -> Restriction {
  Restriction { span: Span { start, end }, rule: what }
}

// The three restrictions that the brief imagines on one stretch.
pub fn resident_hours() -> Rule {
  rule(:permit_bay, 10, hours(weekdays, "08:30", "18:30"), :holders(["R1"]))
}

pub fn loading_period() -> Rule {
  rule(:loading, 50, hours(weekdays, "07:00", "10:00"), :nobody)
}

pub fn suspension() -> Rule {
  dates = between(hours(every_day, "00:00", "00:00"), "2027-03-10", "2027-03-12")
  rule(:suspension, 90, dates, :nobody)
}

pub fn with_limit(usual: Rule, limit: Limit, allows: ShortStayers = :anyone_else) -> Rule {
  Rule { ..usual, short_stays: ShortStays { allows, limit } }
}

// Resident hours, during which anyone else may make a short stay.
pub fn shared_bay(limit: Limit = 120) -> Rule {
  Rule { ..with_limit(resident_hours(), limit), note: "No return within 1 hour" }
}

pub fn paid_bay() -> Rule {
  Rule { ..shared_bay(), note: "Pay at the machine, £5 an hour" }
}

pub fn phone_bay() -> Rule {
  Rule { ..resident_hours(), kind: :free_parking, allows: :everyone, note: "Pay by phone" }
}

pub fn disabled_bay() -> Rule {
  closed = rule(:disabled_bay, 30, hours(every_day, "00:00", "00:00"), :nobody)
  with_limit(closed, 180, allows: :holders(["BLUE"]))
}
