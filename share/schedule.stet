// When a restriction is in force.
import ./clock { CalendarDate, ClockTime, Day, Minute, Weekday, minutes_per_day }

pub type Days = List<Weekday> where 1 <= it.size <= 7, "Choose at least one day."

// On each of its days, a schedule runs from `starts` until the clock next shows `ends`, which may
// be on the day after. A date that's none sets no limit.
pub data Schedule {
  days: Days,
  starts: ClockTime,
  ends: ClockTime,
  first_date: CalendarDate? = none,
  last_date: CalendarDate? = none,
}

pub fn Schedule.starts_on(self, day: Day) -> Bool {
  claim result == @has_run_on(day)

  if @first_date is some(first) and day < first.day_number() { return false }
  if @last_date is some(last) and day > last.day_number() { return false }
  @days.has(clock.weekday_of(day))
}

pub fn Schedule.is_in_force(self, minute: Minute) -> Bool {
  claim result == @includes(minute)

  (starts, ends) = (clock.minute_of_day(@starts), clock.minute_of_day(@ends))
  (day, time) = (clock.day_of(minute), minute.floor_mod(minutes_per_day))
  if starts < ends { return starts <= time < ends and @starts_on(day) }
  (time >= starts and @starts_on(day)) or (time < ends and @starts_on(day - 1))
}

pub spec fn Schedule.includes(self, minute: Int) -> Bool {
  opaque

  day = minute.floor_div(1_440)
  @run_has(day, minute) or @run_has(day - 1, minute)
}

// Whether a run of the schedule starts on `day`, and lasts through `minute`.
spec fn Schedule.run_has(self, day: Int, minute: Int) -> Bool {
  @has_run_on(day) and day * 1_440 + @starts.hour * 60 + @starts.minute <= minute < @run_end(day)
}

spec fn Schedule.has_run_on(self, day: Int) -> Bool {
  @days.has(Weekday.all[(day + 3).floor_mod(7)])
    and (if @first_date is some(first) { first.day_number() <= day })
    and (if @last_date is some(last) { day <= last.day_number() })
}

// The minute at which a run that starts on `day` is over.
spec fn Schedule.run_end(self, day: Int) -> Int {
  starts = @starts.hour * 60 + @starts.minute
  ends = @ends.hour * 60 + @ends.minute
  last_day = if ends > starts { day } else { day + 1 }
  last_day * 1_440 + ends
}

// Returns a later minute, before which the schedule neither starts nor ends. A search can skip to
// it.
pub fn Schedule.steady_until(self, minute: Minute) -> Minute {
  claim result > minute
  claim every later in minute..result { @includes(later) == @includes(minute) }

  time = minute.floor_mod(minutes_per_day)
  (starts, ends) = (clock.minute_of_day(@starts), clock.minute_of_day(@ends))
  var next = minutes_per_day
  if starts > time { next = starts }
  if ends > time { next = min(next, ends) }
  minute - time + next
}

// Whether it's never in force from this day on. Hours that run past midnight outlast their date.
pub fn Schedule.has_ended(self, today: Day) -> Bool {
  claim result == not any day: Day { @has_run_on(day) and @run_end(day) > today * 1_440 }
  claim if result {
    every minute: Minute {
      if minute >= today * 1_440 { not @includes(minute) }
    }
  }

  not @runs_from(if @runs_past_midnight() { today - 1 } else { today })
}

pub fn Schedule.runs_past_midnight(self) -> Bool {
  0 < clock.minute_of_day(@ends) and @ends <= @starts
}

// A schedule that starts on none of its first seven days never does.
fn Schedule.runs_from(self, day: Day) -> Bool {
  claim result == any later: Day { later >= day and @has_run_on(later) }

  first = max(day, @first_date?.day_number() else day)
  for offset in 0..7 {
    invariant every earlier in first..first + offset { not @has_run_on(earlier) }

    if @starts_on(first + offset) { return true }
  }

  // Any later run would have had one on the same weekday of the first week.
  prove every later: Day {
    if later >= day { not @has_run_on(later) }
  } by {
    prove not @has_run_on(first + (later - first).floor_mod(7))
    prove (first + (later - first).floor_mod(7) + 3).floor_mod(7) == (later + 3).floor_mod(7)
  }

  false
}

// Whether it begins or has just ended on this day, or on one of the seven before it.
pub spec fn Schedule.has_date_before(self, day: Int) -> Bool {
  (@first_date is some(first) and day - 8 < first.day_number() <= day)
    or (@last_date is some(last) and day - 8 < last.day_number() + 1 <= day)
}

pub proof fn repeats_weekly(it: Schedule, minute: Int) {
  require not it.has_date_before(minute.floor_div(1_440))
  claim it.includes(minute) == it.includes(minute - 7 * 1_440)
}
