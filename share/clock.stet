// Time as a parking sign means it: what London's clocks show, to the minute. Only src/london.stet
// knows how that relates to UTC.
import time

pub const minutes_per_day = 1_440

// Both count from 00:00 on 1 January 1970, as if the clocks never changed.
pub type Minute = Int
pub type Day = Int

// The range catches a mistyped year, and keeps any date that's worked out from one printable.
pub type CalendarDate = time.Date where 2000 <= it.year <= 2199, "Check the year."
pub type ClockTime = time.TimeOfDay where it.second == 0 and it.ms == 0, "Leave out the seconds."

// A minute in those same years.
pub type CalendarMinute = Minute where 15_778_080 <= it < 120_968_640, "Check the year."

pub table Weekday | short: Str {
  monday          | "Mon"
  tuesday         | "Tue"
  wednesday       | "Wed"
  thursday        | "Thu"
  friday          | "Fri"
  saturday        | "Sat"
  sunday          | "Sun"
}

// The minutes from `start` up to, but not including, `end`.
pub data Period { start: Minute, end: Minute }

// Each has the start of the hour that's skipped, or that comes twice.
pub type ClockChange = forward(Minute) | back(Minute)

pub fn ClockChange.hour(self) -> Minute {
  match self {
    :forward(hour) | :back(hour) => hour
  }
}

pub fn day_of(minute: Minute) -> Day { minute.floor_div(minutes_per_day) }
pub fn midnight(day: Day) -> Minute { day * minutes_per_day }
pub fn minute_of_day(clock: time.TimeOfDay) -> Int { clock.hour * 60 + clock.minute }

// Day 0 was a Thursday.
pub fn weekday_of(day: Day) -> Weekday { Weekday.all[(day + 3).floor_mod(7)] }
pub fn monday_of(day: Day) -> Day { day - Int(weekday_of(day)) }

pub fn minute_at(date: time.Date, clock: time.TimeOfDay) -> Minute {
  midnight(date.day_number()) + minute_of_day(clock)
}

pub fn date_of(day: Day) -> time.Date { time.Date.from_day_number(day) }

pub fn clock_of(minute: Minute) -> time.TimeOfDay {
  time.TimeOfDay.from_ms_since_midnight(minute.floor_mod(minutes_per_day) * 60_000)
}
