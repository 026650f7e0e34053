// What a driver is told about when to move, on the nights that the clocks change.
import test_tabs { BrowserTab, css }
import server/scenarios { TestClient }
import ../share/clock { Minute }
import ../share/examples { clock_time, covering, date, hours, rule }
import ./account { joined }
import ./main { play }
import ./office { open_office }

with scenarios, test_tabs

fn at(day: Str, time_text: Str) -> Minute { clock.minute_at(date(day), clock_time(time_text)) }

fn search(who: TestClient, from: Minute, to: Minute) -> BrowserTab {
  who.open_tab("/?permit=none&start={from}&end={to}")
}

test "a time to move by says when it's in an hour that the clocks skip or repeat" {
  play(() => {
    (starts, saturday, expected): (Str, Str, Str) = each(
      ("01:30", "2027-03-27", "Sun 28 Mar, 01:00, when the clocks go forward"),
      ("01:30", "2027-03-20", "Sun 21 Mar, 01:30"),
      ("01:30", "2027-10-30", "Sun 31 Oct, 01:30, before the clocks go back"),
      ("02:00", "2027-03-27", "Sun 28 Mar, 02:00"),
      ("02:00", "2027-10-30", "Sun 31 Oct, 02:00"),
    )
    no_waiting = rule(:no_waiting, 70, hours([:sunday], starts, "06:00"), :nobody)
    open_office().publish([covering(10, 60, no_waiting)])

    tab = search(joined("ann"), at(saturday, "20:00"), at(saturday, "23:00"))
    said: List<Text> = ["10–60 m", "Move by {expected} (No waiting)"]
    expect tab.texts(css(".offers li:nth-child(2) div :is(a, small)")) == said
    tab.click("Save Amwell Street, 10–60 m")
    tab.click("Saved")
    expect tab.texts(css(".stay li :is(a, small)")) == said
  })
}
