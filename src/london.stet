// London's clocks, which every restriction and stay follows.
import tzdata
import zone { Zone }
import ../share/clock { Day, Minute }

fn london_zone() -> Zone { tzdata.load("Europe/London") else panic("tzdata has London") }

pub fn minute_at(moment: Moment) -> Minute {
  local = london_zone().to_local(moment)
  clock.minute_at(local.date, local.time)
}

pub fn day_at(moment: Moment) -> Day { clock.day_of(minute_at(moment)) }
