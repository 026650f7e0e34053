// London's clocks by the law, which shares nothing with tzdata: summer time runs from 01:00 UTC on
// the last Sunday of March to 01:00 UTC on the last Sunday of October.
import ../../share/clock { Minute }
import ../../share/examples { date }

// Both count minutes in UTC.
pub data Summer { start: Int, end: Int }

pub fn summer_of(year: Int) -> Summer {
  Summer { start: last_sunday("{year}-03-31") + 60, end: last_sunday("{year}-10-31") + 60 }
}

fn last_sunday(last_date: Str) -> Int {
  day = date(last_date).day_number()
  (day - (day - 3) % 7) * 1_440  // Day 3 was a Sunday.
}

pub fn Summer.shown(self, utc: Int) -> Minute {
  if @start <= utc < @end { utc + 60 } else { utc }
}
