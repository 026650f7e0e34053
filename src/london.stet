// London's clocks, which every restriction and stay follows.
import tzdata
import zone { LocalResult, LocalTime, Zone }
import ../share/clock { ClockChange, Day, Minute, Period }
import ../share/counting { Visit, look_ahead }

fn london_zone() -> Zone { tzdata.load("Europe/London") else panic("tzdata has London") }

pub fn minute_at(moment: Moment) -> Minute {
  local = london_zone().to_local(moment)
  clock.minute_at(local.date, local.time)
}

pub fn day_at(moment: Moment) -> Day { clock.day_of(minute_at(moment)) }

fn moments_at(minute: Minute) -> LocalResult {
  london_zone().to_moment(LocalTime {
    date: clock.date_of(clock.day_of(minute)),
    time: clock.clock_of(minute),
  })
}

pub fn is_skipped(minute: Minute) -> Bool { moments_at(minute) is :skipped(_, _) }

// The first change on any day that the period touches. London's are always at 01:00.
pub fn change_around(period: Period) -> ClockChange? {
  for day in clock.day_of(period.start)..=clock.day_of(period.end) {
    one_am = clock.midnight(day) + 60
    match moments_at(one_am) {
      :skipped(_, _) => return :forward(one_am)
      :ambiguous(_, _) => return :back(one_am)
      else => {}
    }
  }

  none
}

// Every minute that the clocks may show during a stay. When they go back, an hour comes twice. A
// stay that starts or ends in that hour could mean either, so it's taken to include the whole of
// it.
pub fn minutes_passed(stay: Period) -> Period {
  // Whatever tzdata says, no minute that was entered is left out, and it adds an hour at most.
  claim stay.start - 60 < result.start <= stay.start and stay.end <= result.end <= stay.end + 60

  var passed = stay
  if moments_at(stay.start) is :ambiguous(_, _) { passed.start -= stay.start.floor_mod(60) }
  if moments_at(stay.end) is :ambiguous(_, _) { passed.end += 60 - stay.end.floor_mod(60) }
  passed
}

// A car that arrives as the stay starts. A stay and its week are too short for two clock changes.
pub fn visit(stay: Period) -> Visit {
  claim result.period == minutes_passed(stay) and result.arrival == result.period.start

  period = minutes_passed(stay)
  clock_change = change_around(Period { start: stay.start, end: stay.end + look_ahead })
  Visit { arrival: period.start, period, clock_change }
}

// Minutes that have passed can no longer earn a fine, but they still count toward a limit.
pub fn rest_of_visit(stay: Period, now: Minute) -> Visit {
  spec rest = Period { start: if now > stay.start { now } else { stay.start }, end: stay.end }
  claim result.period == minutes_passed(rest)
  claim result.arrival == visit(stay).arrival and result.clock_change == visit(stay).clock_change

  Visit { ..visit(stay), period: minutes_passed(Period { ..stay, start: max(stay.start, now) }) }
}
