// Bays that have a longest stay, from an officer's form to what a driver is told.
import test_tabs { BrowserTab, css }
import server/scenarios { anonymous }
import ../share/examples { covering, resident_hours, shared_bay }
import ../share/restriction { Restriction, Rule }
import ./main { play }
import ./office { Office, open_office }
import ./permits
import ./streets { day_row }

with scenarios, test_tabs

fn office_with(published: [Restriction]) -> Office {
  office = open_office()
  office.manager.send(Server.permits.add("BLUE", "Blue Badge"))
  office.publish(published)
  office
}

// Starts a draft, and opens the officer's form for the bay at 10–60 m.
fn change_bay(office: Office) -> (Text, BrowserTab) {
  id = office.draft("Short stays", [])
  tab = office.officer.open_tab("/drafts/{id}")
  tab.click("Change Permit bay, 10–60 m")
  (id, tab)
}

fn tick_for_short_stays(tab: BrowserTab, code: Str) {
  tab.click(css("dialog fieldset:last-of-type input[value={code}]"))
}

fn who_may_park(tab: BrowserTab) -> Text {
  tab.texts(css(".restrictions .stack > .sign span:nth-child(3)"))[0]
}

const limit_field = "Longest stay, in minutes"

test "an officer gives a bay short stays, but not a limit out of range or a permit in both lists" {
  play(() => {
    (_, tab) = change_bay(office_with([covering(10, 60, resident_hours())]))
    tab.click("Also allow short stays")
    for minutes in ["4", "1441"] {
      tab.type(limit_field, minutes)
      tab.click("Save to draft")
      expect tab.texts(css("dialog .field-error")) == ["Enter whole minutes, from 5 to 1,440."]
    }

    tab.type(limit_field, "120")
    tab.type("Short stays for", "Holders of certain permits")
    tab.click("Save to draft")
    expect tab.texts(css("dialog .field-error")) == ["Choose at least one permit."]
    tick_for_short_stays(tab, "R1")
    tab.click("Save to draft")
    expect tab.has_text(css("dialog"), "R1 can't both park without a limit and have short stays.")

    tab.type("Short stays for", "Anyone else")
    tab.click("Save to draft")
    expect who_may_park(tab) == "R1 permit holders, or anyone for 2 hours · Priority 10"
  })
}

test "short stays outlast another edit, until they're taken off or anyone may park" {
  play(() => {
    (_, tab) = change_bay(office_with([covering(10, 60, shared_bay())]))
    tab.type("Priority (highest wins)", "11")
    tab.click("Save to draft")
    expect who_may_park(tab) == "R1 permit holders, or anyone for 2 hours · Priority 11"

    tab.click("Change Permit bay, 10–60 m")
    is_opened = each(true, false)
    if is_opened { tab.type("Who may park", "Anyone") } else { tab.click("Also allow short stays") }
    expect not tab.is_visible(limit_field) and tab.is_visible("Also allow short stays") != is_opened
    tab.click("Save to draft")
    expect who_may_park(tab)
      == "{if is_opened { "Anyone may park" } else { "R1 permit holders only" }} · Priority 11"
  })
}

test "a new bay is drawn before it has its limit, and may be for short stays alone" {
  play(() => {
    office = office_with([])
    tab = office.officer.open_tab("/drafts/{office.draft("Disabled bay", [])}")
    tab.click("Add a restriction")
    tab.click("Also allow short stays")
    expect tab.count(css(".preview .changed .piece")) == 1
    tab.type("Kind", "Free parking")
    expect not tab.is_visible("Also allow short stays")

    tab.type("Kind", "Disabled bay")
    tab.type("Who may park", "Nobody")
    tab.click("Also allow short stays")
    tab.type("Short stays for", "Holders of certain permits")
    tick_for_short_stays(tab, "BLUE")
    tab.type(limit_field, "180")
    tab.click("Add to draft")
    expect who_may_park(tab) == "BLUE permit holders for 3 hours · Priority 30"
  })
}

// What the week says of the bay's hours on Monday, and the class that colors them.
fn monday_hours(tab: BrowserTab) -> (Text, Text?) {
  piece = css(`[aria-label="Mon 1 Mar"] [aria-label^="08:30–18:30"]`)
  (tab.texts(piece)[0], tab.attribute(piece, "class"))
}

test "a street's week marks limited hours, for those whom the limit is for" {
  play(() => {
    office = office_with([covering(10, 60, shared_bay())])
    tab = anonymous().open_tab("/streets/{office.street_id}?meter=10")
    expect tab.is_visible("R1 permit holders, or anyone for 2 hours · Priority 10")
    expect day_row(tab, "Mon 1 Mar")[1]
      == "08:30–18:30: Up to 2 hours | left: 35.41%; width: 41.66%;"
    expect monday_hours(tab) == ("Up to 2 hours", "piece limited")
    expect tab.texts(css(".week .legend li")) == ["May park", "Up to a limit", "May not"]
    tab.type("Permit for the week", "R1 · Resident")
    expect day_row(tab, "Mon 1 Mar") == ["00:00–24:00: May park | left: 0%; width: 100%;"]
  })
}

const lost = "Parking lost, first on Mon 1 Mar, 09:00"
const gained = "Parking gained, first on Mon 1 Mar, 09:00"

test "a draft that cuts a limit loses parking, and one that raises or brings one in gains it" {
  play(() => {
    (published, minutes, effect, marked, tone): (Rule, Str, Str, Str, Str) = each(
      (shared_bay(), "60", lost, "Now up to 1 hour", "lost"),
      (shared_bay(), "180", gained, "Now up to 3 hours", "gained"),
      (resident_hours(), "120", gained, "Now up to 2 hours", "gained"),
    )
    (_, tab) = change_bay(office_with([covering(10, 60, published)]))
    if published.short_stays is none { tab.click("Also allow short stays") }
    tab.type(limit_field, minutes)
    tab.click("Save to draft")
    expect tab.texts(css(".effects > *"))
      == ["R1 permit holders", "No change", "Everyone else", effect]
    expect monday_hours(tab) == (marked, "piece {tone}")
    expect tab.texts(css(".week .legend li"))[3..]
      == ["Newly allowed, or for longer", "Newly forbidden, or for less time"]
  })
}

test "a draft that keeps short stays for one permit changes nothing for its holders" {
  play(() => {
    (_, tab) = change_bay(office_with([covering(10, 60, shared_bay())]))
    tab.type("Short stays for", "Holders of certain permits")
    tick_for_short_stays(tab, "BLUE")
    tab.click("Save to draft")
    expect tab.texts(css(".effects > *")) == [
      "BLUE permit holders", "No change",
      "R1 permit holders", "No change",
      "Everyone else", lost,
    ]
    expect monday_hours(tab) == ("Permit bay", "piece lost")
    tab.type("Permit for the week", "BLUE · Blue Badge")
    expect monday_hours(tab) == ("Up to 2 hours", "piece limited")
  })
}

test "a draft warns of a bay that has the same priority and another limit" {
  play(() => {
    office = office_with([covering(10, 60, shared_bay())])
    id = office.draft("Shorter", [covering(10, 20, shared_bay(30))])
    expect office.officer.open_tab("/drafts/{id}").texts(css(".restrictions small")) == [
      "It has the same priority as Permit bay, 10–60 m. Where they disagree, the stricter one decides.",
    ]
  })
}
