// What a driver is told about when to move, on the nights that the clocks change.
import test_tabs { css }
import server/scenarios
import ../share/clock { CalendarDate, Minute }
import ../share/examples { at, clock_time, covering, hours, rule }
import ../share/restriction { Meter }
import ../share/schedule { Schedule }
import ./account { joined }
import ./helpers/driver { open_search }
import ./helpers/office { open_office }
import ./helpers/summer_time { Summer, summer_of }
import ./main { play }

with scenarios, test_tabs

test "a time to move by says when it's in an hour that the clocks skip or repeat" {
  play(() => {
    (starts, saturday, expected): (Str, Str, Str) = each(
      ("01:30", "2027-03-27", "Sun 28 Mar, 01:00, when the clocks go forward"),
      ("01:30", "2027-03-20", "Sun 21 Mar, 01:30"),
      ("01:30", "2027-10-30", "Sun 31 Oct, 01:30, before the clocks go back"),
      ("02:00", "2027-03-27", "Sun 28 Mar, 02:00"),
      ("02:00", "2027-10-30", "Sun 31 Oct, 02:00"),
    )
    no_waiting = rule(:no_waiting, 70, hours([:sunday], starts, "06:00"), :nobody)
    open_office().publish([covering(10, 60, no_waiting)])

    tab = open_search(joined("ann"), "none", at(saturday, "20:00"), at(saturday, "23:00"))
    said: List<Text> = ["10–60 m", "Move by {expected} (No waiting)"]
    expect tab.texts(css(".offers li:nth-child(2) div :is(a, small)")) == said
    tab.click("Save Amwell Street, 10–60 m")
    tab.click("Saved")
    expect tab.texts(css(".stay li :is(a, small)")) == said
  })
}

// The minutes of UTC that a driver could take these words to mean, on the day that starts at
// `midnight`.
fn meanings(words: Str, summer: Summer, midnight: Minute) -> List<Int> {
  parts = words.replace(" (No waiting)", "").split_text(", ").list()
  expect parts[0].starts_with("Move by Sun {clock.date_of(clock.day_of(midnight)).day} ")
  named = midnight + clock.minute_of_day(clock_time(parts[1]))
  shown_at = [named - 60, named].filter(utc => summer.shown(utc) == named)
  match parts[2..] {
    [] => shown_at
    ["when the clocks go forward"] if named == summer.start => [named]
    ["before the clocks go back"] if shown_at.size == 2 => [shown_at[0]]
    else => []
  }
}

test "a time to move by means just one moment, when the clocks first reach the restriction" {
  set_time_limit(2m)
  play(() => {
    (office, ann) = (open_office(), joined("ann"))
    summer = summer_of(each(2027, 2199))
    day = clock.day_of(each(summer.start, summer.end)) - each(0, 7)
    (midnight, sunday) = (clock.midnight(day), CalendarDate(clock.date_of(day)))

    // Each meter closes at another time that night.
    times: List<Str> = ["00:59", "01:00", "01:01", "01:30", "01:59", "02:00", "02:01"]
    office.publish(List.filled_by(times.size, i => {
      once = Schedule {
        ..hours([:sunday], times[i], "06:00"),
        first_date: sunday,
        last_date: sunday,
      }

      covering(Meter(i), Meter(i + 1), rule(:no_waiting, 70, once, :nobody))
    }))

    // The stay ends just before the first closes, or as early as it can for the last to be named.
    end = midnight + each(59, 122 - 7 * 1_440)
    tab = open_search(ann, "none", end - 600, end)
    in_search = tab.texts(css(".offers small"))[..times.size]
    for i, words in in_search {
      closes = midnight + clock.minute_of_day(clock_time(times[i]))
      var utc = midnight - 60
      while summer.shown(utc) < closes { utc += 1 }
      expect meanings(words, summer, midnight) == [utc]
      tab.click("Save Amwell Street, {i}–{i + 1} m")
    }

    tab.visit("/stays")
    expect tab.texts(css(".stay li small")) == in_search
  })
}

test "a phone wraps a long time to move by, and doesn't cut off what it says of the clocks" {
  play(() => {
    no_waiting = rule(:no_waiting, 70, hours([:sunday], "01:30", "06:00"), :nobody)
    open_office().publish([covering(0, 80, no_waiting)])
    tab = open_search(joined("ann"), "none", at("2027-10-30", "20:00"), at("2027-10-30", "23:00"))
    tab.click("Save Amwell Street, 0–80 m")
    if each(true, false) { tab.click("Saved") }

    words = css(".result li small")
    one_line = tab.bounding_box(words).height
    tab.resize(360, 800)
    expect tab.bounding_box(words).height > one_line * 1.5
    expect not tab.overflows_horizontally(words)
  })
}
