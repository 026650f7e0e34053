// These check London's clocks against the law.
import ../share/clock { CalendarMinute }
import ./helpers/summer_time { Summer, summer_of }

// Minutes on either side of a change, and of the hours that it skips or repeats.
const offsets: List<Int> = [-1_500, -121, -61, -60, -59, -30, -1, 0, 1, 30, 59, 60, 61, 121, 1_500]

test "the clocks change when the law says, in every year that can be entered" {
  for year in 2000..=2199 {
    summer = summer_of(year)
    for offset in offsets {
      for utc in [summer.start + offset, summer.end + offset] {
        moment = Moment.epoch() + Duration.from_ms(utc * 60_000)
        expect minute_at(moment) == summer.shown(utc)
          and minute_at(moment + 59s) == summer.shown(utc)
        expect day_at(moment) == summer.shown(utc) / 1_440
      }

      expect is_skipped(summer.start + offset) == (0 <= offset < 60)
      expect not is_skipped(summer.end + offset)
    }
  }
}

test "a period is given the change on any day that it touches, and no other, in every year" {
  for year in 2000..=2199 {
    summer = summer_of(year)
    changes: List<(Minute, ClockChange)> = [
      (summer.start, :forward(summer.start)),
      (summer.end, :back(summer.end)),
    ]
    for (hour, change) in changes {
      (midnight, week) = (hour - 60, 7 * 1_440)
      for start in [midnight - week, hour, midnight + 1_439] {
        expect change_around(Period { start, end: start + week }) == change
      }

      for start in [midnight - week - 1, midnight + 1_440] {
        expect change_around(Period { start, end: start + week }) is none
      }
    }
  }
}

// A car arrives and leaves at these minutes of UTC, and its driver enters what the clocks show.
fn check_covers(summer: Summer, arrives: Int, leaves: Int) {
  passed = minutes_passed(Period { start: summer.shown(arrives), end: summer.shown(leaves) })
  for utc in arrives..leaves { expect passed.start <= summer.shown(utc) < passed.end }
}

test "a stay covers every minute that the clocks show during it, at each change in every year" {
  for year in 2000..=2199 {
    summer = summer_of(year)
    for change in [summer.start, summer.end] {
      for first in offsets {
        for last in offsets { check_covers(summer, change + first, change + last) }
      }
    }
  }
}

test "so does any stay in the hours around a change, to the minute" {
  summer = summer_of(2027)
  for change in [summer.start, summer.end] {
    for arrives in change - 90..change + 90 {
      for leaves in arrives + 1..=change + 90 { check_covers(summer, arrives, leaves) }
    }
  }
}

type Minutes = Int where 1 <= it <= 31 * 1_440

test "so does a stay at any other time" (arrives: CalendarMinute, length: Minutes) {
  year = clock.date_of(arrives / 1_440).year
  check_covers(summer_of(year), arrives, arrives + length)
}

test "a stay is only widened at an end that's in the hour that comes twice" {
  for year in 2000..=2199 {
    summer = summer_of(year)
    for change in [summer.start, summer.end] {
      for offset in offsets {
        (minute, is_twice) = (change + offset, change == summer.end and 0 <= offset < 60)
        expect minutes_passed(Period { start: minute, end: minute + 9_000 })
          == Period { start: if is_twice { change } else { minute }, end: minute + 9_000 }
        expect minutes_passed(Period { start: minute - 9_000, end: minute })
          == Period { start: minute - 9_000, end: if is_twice { change + 60 } else { minute } }
      }
    }
  }
}
