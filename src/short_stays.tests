// Bays that have a longest stay, from an officer's form to what a driver is told.
import test_tabs { BrowserTab, css }
import server/scenarios { anonymous, wait }
import ../share/clock { Minute }
import ../share/examples {
  at, covering, disabled_bay, hours, march, resident_hours, rule, shared_bay, weekdays, with_limit,
}
import ../share/restriction { Restriction, Rule }
import ./account { joined, signed_in }
import ./helpers/drawing { day_row }
import ./helpers/driver { open_search, results }
import ./helpers/office { Office, open_office, usual_rules }
import ./main { play }
import ./permits
import ./review

with scenarios, test_tabs

fn office_with(published: [Restriction]) -> Office {
  office = open_office()
  office.manager.send(Server.permits.add("BLUE", "Blue Badge"))
  office.publish(published)
  office
}

// Starts a draft, and opens the officer's form for the bay at 10–60 m.
fn change_bay(office: Office) -> (Text, BrowserTab) {
  id = office.draft("Short stays", [])
  tab = office.officer.open_tab("/drafts/{id}")
  tab.click("Change Permit bay, 10–60 m")
  (id, tab)
}

fn tick_for_short_stays(tab: BrowserTab, code: Str) {
  tab.click(css("dialog fieldset:last-of-type input[value={code}]"))
}

fn who_may_park(tab: BrowserTab) -> Text {
  tab.texts(css(".restrictions .stack > .sign span:nth-child(3)"))[0]
}

const limit_field = "Longest stay, in minutes"

test "an officer gives a bay short stays, but not a limit out of range or a permit in both lists" {
  play(() => {
    (_, tab) = change_bay(office_with([covering(10, 60, resident_hours())]))
    tab.click("Also allow short stays")
    for minutes in ["4", "1441"] {
      tab.type(limit_field, minutes)
      tab.click("Save to draft")
      expect tab.texts(css("dialog .field-error")) == ["Enter whole minutes, from 5 to 1,440."]
    }

    tab.type(limit_field, "120")
    tab.type("Short stays for", "Holders of certain permits")
    tab.click("Save to draft")
    expect tab.texts(css("dialog .field-error")) == ["Choose at least one permit."]
    tick_for_short_stays(tab, "R1")
    tab.click("Save to draft")
    expect tab.has_text(css("dialog"), "R1 can't both park without a limit and have short stays.")

    tab.type("Short stays for", "Anyone else")
    tab.click("Save to draft")
    expect who_may_park(tab) == "R1 permit holders, or anyone for 2 hours · Priority 10"
  })
}

test "short stays outlast another edit, until they're taken off or anyone may park" {
  play(() => {
    (_, tab) = change_bay(office_with([covering(10, 60, shared_bay())]))
    tab.type("Priority (highest wins)", "11")
    tab.click("Save to draft")
    expect who_may_park(tab) == "R1 permit holders, or anyone for 2 hours · Priority 11"

    tab.click("Change Permit bay, 10–60 m")
    is_opened = each(true, false)
    if is_opened { tab.type("Who may park", "Anyone") } else { tab.click("Also allow short stays") }
    expect not tab.is_visible(limit_field) and tab.is_visible("Also allow short stays") != is_opened
    tab.click("Save to draft")
    expect who_may_park(tab)
      == "{if is_opened { "Anyone may park" } else { "R1 permit holders only" }} · Priority 11"
  })
}

test "a new bay is drawn before it has its limit, and may be for short stays alone" {
  play(() => {
    office = office_with([])
    tab = office.officer.open_tab("/drafts/{office.draft("Disabled bay", [])}")
    tab.click("Add a restriction")
    tab.click("Also allow short stays")
    expect tab.count(css(".preview .changed .piece")) == 1
    tab.type("Kind", "Free parking")
    expect not tab.is_visible("Also allow short stays")

    tab.type("Kind", "Disabled bay")
    tab.type("Who may park", "Nobody")
    tab.click("Also allow short stays")
    tab.type("Short stays for", "Holders of certain permits")
    tick_for_short_stays(tab, "BLUE")
    tab.type(limit_field, "180")
    tab.click("Add to draft")
    expect who_may_park(tab) == "BLUE permit holders for 3 hours · Priority 30"
  })
}

// What the week says of the bay's hours on Monday, and the class that colors them.
fn monday_hours(tab: BrowserTab) -> (Text, Text?) {
  piece = css(`[aria-label="Mon 1 Mar"] [aria-label^="08:30–18:30"]`)
  (tab.texts(piece)[0], tab.attribute(piece, "class"))
}

test "a street's week marks limited hours, for those whom the limit is for" {
  play(() => {
    office = office_with([covering(10, 60, shared_bay())])
    tab = anonymous().open_tab("/streets/{office.street_id}?meter=10")
    expect tab.is_visible("R1 permit holders, or anyone for 2 hours · Priority 10")
    expect day_row(tab, "Mon 1 Mar")[1]
      == "08:30–18:30: Up to 2 hours | left: 35.41%; width: 41.66%;"
    expect monday_hours(tab) == ("Up to 2 hours", "piece limited")
    expect tab.texts(css(".week .legend li")) == ["May park", "Up to a limit", "May not"]
    tab.type("Permit for the week", "R1 · Resident")
    expect day_row(tab, "Mon 1 Mar") == ["00:00–24:00: May park | left: 0%; width: 100%;"]
  })
}

// The days of the week, each followed by what's written under it.
fn written_week(tab: BrowserTab) -> List<Text> { tab.texts(css(".days > :is(span, p)")) }

fn lunchtime_limit() -> Restriction {
  covering(
    10,
    20,
    with_limit(rule(:free_parking, 20, hours(weekdays, "12:00", "14:00"), :nobody), 30),
  )
}

test "every limit in a week can be read with its hours, on a phone and on a wide screen" {
  play(() => {
    office = office_with(usual_rules()[1..] + [covering(10, 60, shared_bay()), lunchtime_limit()])
    tab = anonymous().open_tab("/streets/{office.street_id}?meter=10&permit=none")
    width = each(390, 1_280)
    tab.resize(width, 800)
    limits: List<Text> = [
      "Up to 2 hours: 08:30–12:00, 14:00–18:30",
      "Up to 30 minutes: 12:00–14:00",
    ]
    days: List<Text> = ["Mon 1 Mar", "Tue 2 Mar", "Wed 3 Mar", "Thu 4 Mar", "Fri 5 Mar"]
    expect written_week(tab)
      == days.flat_map(day => [copy day] + limits) + ["Sat 6 Mar", "Sun 7 Mar"]

    // Monday's lines are between its bar and Tuesday's, and none is cut off.
    (bars, lines) = (tab.bounding_boxes(css(".days .bar")), tab.bounding_boxes(css(".days p")))
    expect bars[0].y + bars[0].height <= lines[0].y and lines[1].y + lines[1].height <= bars[1].y
    expect not tab.overflows_horizontally(css("html, .days p"))

    tab.type("Permit for the week", "R1 · Resident")
    expect written_week(tab)[..3] == ["Mon 1 Mar", "Up to 30 minutes: 12:00–14:00", "Tue 2 Mar"]
  })
}

test "a draft's week writes out the limits that are new, and one that runs past midnight" {
  play(() => {
    office = office_with([covering(10, 60, shared_bay())])
    overnight = with_limit(rule(:free_parking, 20, hours([:monday], "23:55", "00:05"), :nobody), 5)
    id = office.draft("Short stays", [lunchtime_limit(), covering(10, 20, overnight)])
    tab = office.officer.open_tab("/drafts/{id}")
    tab.type("Permit for the week", "No permit")
    expect written_week(tab)[..9] == [
      "Mon 1 Mar",
      "Up to 2 hours: 08:30–12:00, 14:00–18:30",
      "Now up to 30 minutes: 12:00–14:00",
      "Now up to 5 minutes: 23:55–24:00",
      "Tue 2 Mar",
      "Now up to 5 minutes: 00:00–00:05",
      "Up to 2 hours: 08:30–12:00, 14:00–18:30",
      "Now up to 30 minutes: 12:00–14:00",
      "Wed 3 Mar",
    ]
  })
}

const lost = "Parking lost, first on Mon 1 Mar, 09:00"
const gained = "Parking gained, first on Mon 1 Mar, 09:00"

test "a draft that cuts a limit loses parking, and one that raises or brings one in gains it" {
  play(() => {
    (published, minutes, effect, marked, tone): (Rule, Str, Str, Str, Str) = each(
      (shared_bay(), "60", lost, "Now up to 1 hour", "lost"),
      (shared_bay(), "180", gained, "Now up to 3 hours", "gained"),
      (resident_hours(), "120", gained, "Now up to 2 hours", "gained"),
    )
    (_, tab) = change_bay(office_with([covering(10, 60, published)]))
    if published.short_stays is none { tab.click("Also allow short stays") }
    tab.type(limit_field, minutes)
    tab.click("Save to draft")
    expect tab.texts(css(".effects > *"))
      == ["R1 permit holders", "No change", "Everyone else", effect]
    expect monday_hours(tab) == (marked, "piece {tone}")
    expect tab.texts(css(".week .legend li"))[3..]
      == ["Newly allowed, or for longer", "Newly forbidden, or for less time"]
  })
}

test "a draft that keeps short stays for one permit changes nothing for its holders" {
  play(() => {
    (_, tab) = change_bay(office_with([covering(10, 60, shared_bay())]))
    tab.type("Short stays for", "Holders of certain permits")
    tick_for_short_stays(tab, "BLUE")
    tab.click("Save to draft")
    expect tab.texts(css(".effects > *")) == [
      "BLUE permit holders", "No change",
      "R1 permit holders", "No change",
      "Everyone else", lost,
    ]
    expect monday_hours(tab) == ("Permit bay", "piece lost")
    tab.type("Permit for the week", "BLUE · Blue Badge")
    expect monday_hours(tab) == ("Up to 2 hours", "piece limited")
  })
}

test "a draft warns of a bay that has the same priority and another limit" {
  play(() => {
    office = office_with([covering(10, 60, shared_bay())])
    id = office.draft("Shorter", [covering(10, 20, shared_bay(30))])
    expect office.officer.open_tab("/drafts/{id}").texts(css(".restrictions small")) == [
      "It has the same priority as Permit bay, 10–60 m. Where they disagree, the stricter one decides.",
    ]
  })
}

// A visitor's row for the span that links to this meter, starting with "Offered" or "Refused".
fn row_for(permit: Str, from: Minute, to: Minute, meter: Int = 10) -> List<Text> {
  tab = open_search(anonymous(), permit, from, to)
  found = results(tab)
  span = copy tab.texts(css(`.result a[href*="meter=` + "{meter}&" + `"]`))[0]
  tab.close()
  row = (found.offered + found.refused).first_where(it => it[0] == span) else panic("it has no row")
  ["{if found.offered.has(row) { "Offered" } else { "Refused" }} {span}"] + row[1..]
}

const no_return = "“No return within 1 hour”"
const bay_note = "{no_return} · 10–60 m, Mon–Fri, 08:30–18:30"

fn offered_until(time: Str) -> List<Text> {
  ["Offered 10–60 m", "Move by {time} (limit of 2 hours)", bay_note]
}

fn over_at(time: Str) -> List<Text> {
  ["Refused 10–60 m", "Over the limit of 2 hours on {time}. {no_return}"]
}

test "a visitor is offered a bay once its short stays are published, and not before" {
  play(() => {
    office = office_with([covering(10, 60, resident_hours())])
    (id, tab) = change_bay(office)
    tab.click("Also allow short stays")
    tab.type(limit_field, "120")
    tab.type("Note for residents", "No return within 1 hour")
    tab.click("Save to draft")
    office.submit(id)
    (from, to) = (march(8, "10:00"), march(8, "11:00"))
    expect row_for("none", from, to)
      == ["Refused 10–60 m", "Permit bay on Mon 8 Mar, 10:00. R1 permit holders only."]
    office.manager.send(Server.review.publish(office.seen(id)))
    expect row_for("none", from, to) == offered_until("Mon 8 Mar, 12:00")
  })
}

test "a stay may last exactly the limit, which is counted only in the bay's hours" {
  play(() => {
    _ = office_with([covering(10, 60, shared_bay())])
    for (from, to, expected) in [
      (march(8, "10:00"), march(8, "12:00"), offered_until("Mon 8 Mar, 12:00")),
      (march(8, "10:00"), march(8, "12:01"), over_at("Mon 8 Mar, 12:00")),
      (march(8, "07:00"), march(8, "10:00"), offered_until("Mon 8 Mar, 10:30")),
      (march(8, "16:30"), march(9, "09:00"), offered_until("Tue 9 Mar, 10:30")),
      (march(8, "16:29"), march(9, "09:00"), over_at("Mon 8 Mar, 18:29")),
      (march(12, "17:00"), march(12, "18:00"), offered_until("Mon 15 Mar, 10:30")),
    ] {
      expect row_for("none", from, to) == expected
    }

    expect row_for("R1", march(8, "10:00"), march(8, "17:00"), meter: 0)
      == ["Offered 0–80 m", "No need to move for a week afterward", bay_note]
  })
}

test "the count goes on from one limit to another, and only unlimited hours restart it" {
  play(() => {
    lunch = hours(weekdays, "12:00", "14:00")
    _ = office_with([
      covering(10, 60, shared_bay()),
      covering(10, 20, shared_bay(30)),
      covering(20, 30, rule(:free_parking, 20, lunch, :everyone)),
      covering(30, 40, with_limit(rule(:free_parking, 20, lunch, :nobody), 30)),
      covering(40, 50, Rule {
        ..rule(:loading, 50, hours(weekdays, "12:45", "14:00"), :nobody),
        note: "Vans",
      }),
    ])
    (from, to) = (march(8, "11:00"), march(8, "12:30"))
    expect [10, 20, 30, 40, 50].flat_map(meter => row_for("none", from, to, meter: meter)) == [
      "Refused 10–20 m",
      "Over the limit of 30 minutes on Mon 8 Mar, 11:30. {no_return}",
      "Offered 20–30 m",
      "Move by Mon 8 Mar, 16:00 (limit of 2 hours)",
      bay_note,
      "Refused 30–40 m",
      "Over the limit of 30 minutes on Mon 8 Mar, 12:00.",
      "Offered 40–50 m",
      "Move by Mon 8 Mar, 12:45 (Loading only)",
      bay_note,
      "Offered 50–60 m",
      "Move by Mon 8 Mar, 13:00 (limit of 2 hours)",
      bay_note,
    ]
    expect row_for("R1", from, to, meter: 30)
      == ["Offered 30–40 m", "Move by Mon 8 Mar, 12:30 (limit of 30 minutes)", bay_note]
  })
}

test "midnight doesn't restart the count, and a permit that has no short stays is told who has" {
  play(() => {
    _ = office_with([covering(60, 70, disabled_bay())])
    (from, to) = (march(8, "23:00"), march(9, "02:01"))
    expect row_for("BLUE", from, to, meter: 60)
      == ["Refused 60–70 m", "Over the limit of 3 hours on Tue 9 Mar, 02:00."]
    expect row_for("R1", from, to, meter: 60)
      == ["Refused 60–70 m", "Disabled bay on Mon 8 Mar, 23:00. BLUE permit holders for 3 hours."]
  })
}

test "the hour that comes twice counts twice, and the one that's skipped counts once" {
  play(() => {
    _ = office_with([covering(60, 70, disabled_bay())])
    for (from, to, expected) in [
      (
        at("2027-10-31", "00:00"),
        at("2027-10-31", "02:00"),
        "Move by Sun 31 Oct, 02:00 (limit of 3 hours)",
      ),
      (
        at("2027-10-31", "00:00"),
        at("2027-10-31", "02:01"),
        "Over the limit of 3 hours on Sun 31 Oct, 02:00.",
      ),
      (
        at("2027-10-30", "23:00"),
        at("2027-10-31", "00:30"),
        "Move by Sun 31 Oct, 01:30, before the clocks go back (limit of 3 hours)",
      ),
      (
        at("2027-10-31", "01:59"),
        at("2027-10-31", "02:30"),
        "Move by Sun 31 Oct, 03:00 (limit of 3 hours)",
      ),
      (
        at("2027-03-27", "23:30"),
        at("2027-03-28", "00:30"),
        "Move by Sun 28 Mar, 02:30 (limit of 3 hours)",
      ),
    ] {
      expect row_for("BLUE", from, to, meter: 60)[1..] == [expected]
    }
  })
}

const stay_says = ".stay :is(.badge, li small)"

test "a saved stay that's under way is counted from its arrival, by the rules now published" {
  play(() => {
    office = office_with([covering(10, 60, shared_bay())])
    (id, form) = change_bay(office)
    form.type(limit_field, "60")
    form.click("Save to draft")
    form.close()
    office.submit(id)
    found = open_search(joined("ann"), "none", march(8, "10:00"), march(8, "12:00"))
    found.click("Save Amwell Street, 10–60 m")
    found.close()

    wait(7 * 24h + 2h + 30m)
    tab = signed_in("ann").open_tab("/stays")
    expect tab.texts(css(stay_says))
      == ["Allowed", "Move by Mon 8 Mar, 12:00 (limit of 2 hours)", bay_note]
    office.manager.send(Server.review.publish(office.seen(id)))
    wait(2s)
    expect tab.texts(css(stay_says))
      == ["Check this", "Over the limit of 1 hour on Mon 8 Mar, 11:30. {no_return}"]
  })
}

test "a saved stay still counts the hour that came twice, once that's over" {
  play(() => {
    _ = office_with([covering(60, 70, disabled_bay())])
    found = open_search(joined("ann"), "BLUE", at("2027-10-31", "00:30"), at("2027-10-31", "02:20"))
    found.click("Save Amwell Street, 60–70 m")
    found.close()
    wait(243 * 24h + 17h + 10m)  // until 02:10
    expect signed_in("ann").open_tab("/stays").texts(css(stay_says))
      == ["Allowed", "Move by Sun 31 Oct, 02:30 (limit of 3 hours)"]
  })
}
