// Bays that have a longest stay, from an officer's form to what a driver is told.
import test_tabs { BrowserTab, css }
import server/scenarios
import ../share/examples { covering, resident_hours, shared_bay }
import ../share/restriction { Restriction }
import ./main { play }
import ./office { Office, open_office }
import ./permits
import ./streets

with scenarios, test_tabs

fn office_with(published: [Restriction]) -> Office {
  office = open_office()
  office.manager.send(Server.permits.add("BLUE", "Blue Badge"))
  office.publish(published)
  office
}

// Starts a draft, and opens the officer's form for the bay at 10–60 m.
fn change_bay(office: Office) -> (Text, BrowserTab) {
  id = office.draft("Short stays", [])
  tab = office.officer.open_tab("/drafts/{id}")
  tab.click("Change Permit bay, 10–60 m")
  (id, tab)
}

fn tick_for_short_stays(tab: BrowserTab, code: Str) {
  tab.click(css("dialog fieldset:last-of-type input[value={code}]"))
}

fn who_may_park(tab: BrowserTab) -> Text {
  tab.texts(css(".restrictions .stack > .sign span:nth-child(3)"))[0]
}

const limit_field = "Longest stay, in minutes"

test "an officer gives a bay short stays, but not a limit out of range or a permit in both lists" {
  play(() => {
    (_, tab) = change_bay(office_with([covering(10, 60, resident_hours())]))
    tab.click("Also allow short stays")
    for minutes in ["4", "1441"] {
      tab.type(limit_field, minutes)
      tab.click("Save to draft")
      expect tab.texts(css("dialog .field-error")) == ["Enter whole minutes, from 5 to 1,440."]
    }

    tab.type(limit_field, "120")
    tab.type("Short stays for", "Holders of certain permits")
    tab.click("Save to draft")
    expect tab.texts(css("dialog .field-error")) == ["Choose at least one permit."]
    tick_for_short_stays(tab, "R1")
    tab.click("Save to draft")
    expect tab.has_text(css("dialog"), "R1 can't both park without a limit and have short stays.")

    tab.type("Short stays for", "Anyone else")
    tab.click("Save to draft")
    expect who_may_park(tab) == "R1 permit holders, or anyone for 2 hours · Priority 10"
  })
}

test "short stays outlast another edit, until they're taken off or anyone may park" {
  play(() => {
    (_, tab) = change_bay(office_with([covering(10, 60, shared_bay())]))
    tab.type("Priority (highest wins)", "11")
    tab.click("Save to draft")
    expect who_may_park(tab) == "R1 permit holders, or anyone for 2 hours · Priority 11"

    tab.click("Change Permit bay, 10–60 m")
    is_opened = each(true, false)
    if is_opened { tab.type("Who may park", "Anyone") } else { tab.click("Also allow short stays") }
    expect not tab.is_visible(limit_field) and tab.is_visible("Also allow short stays") != is_opened
    tab.click("Save to draft")
    expect who_may_park(tab)
      == "{if is_opened { "Anyone may park" } else { "R1 permit holders only" }} · Priority 11"
  })
}

test "a new bay is drawn before it has its limit, and may be for short stays alone" {
  play(() => {
    office = office_with([])
    tab = office.officer.open_tab("/drafts/{office.draft("Disabled bay", [])}")
    tab.click("Add a restriction")
    tab.click("Also allow short stays")
    expect tab.count(css(".preview .changed .piece")) == 1
    tab.type("Kind", "Free parking")
    expect not tab.is_visible("Also allow short stays")

    tab.type("Kind", "Disabled bay")
    tab.type("Who may park", "Nobody")
    tab.click("Also allow short stays")
    tab.type("Short stays for", "Holders of certain permits")
    tick_for_short_stays(tab, "BLUE")
    tab.type(limit_field, "180")
    tab.click("Add to draft")
    expect who_may_park(tab) == "BLUE permit holders for 3 hours · Priority 30"
  })
}
