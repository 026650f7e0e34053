// One press mustn't lose what an officer has typed into a draft.
import test_tabs { BrowserTab, css }
import server/scenarios
import ./main { play }
import ./office { open_office, usual_rules }

with scenarios, test_tabs

fn listed(tab: BrowserTab) -> List<Text> {
  tab.texts(css(".restrictions :is(.stack > .sign strong, .badge)"))
}

test "an officer is asked before removing a restriction that the draft adds" {
  play(() => {
    office = open_office()
    tab = office.officer.open_tab("/drafts/{office.draft("First rules", usual_rules())}")
    tab.click("Remove Loading only, 30–40 m")
    expect tab.has_text(css("dialog"), "Loading only, 30–40 m")
    tab.click("Cancel")
    expect listed(tab) == ["Permit bay, 10–60 m", "Added", "Loading only, 30–40 m", "Added"]

    tab.click("Remove Loading only, 30–40 m")
    tab.click("Remove")
    expect listed(tab) == ["Permit bay, 10–60 m", "Added"]
  })
}

test "an officer is asked before undoing a change, but not about an untouched restriction" {
  play(() => {
    office = open_office()
    office.publish(usual_rules())
    tab = office.officer.open_tab("/drafts/{office.draft("Tidy up", [])}")
    as_published: List<Text> = ["Permit bay, 10–60 m", "Loading only, 30–40 m"]
    tab.click("Remove Loading only, 30–40 m")
    expect listed(tab) == ["Loading only, 30–40 m", "Removed", "Permit bay, 10–60 m"]
    tab.click("Undo Loading only, 30–40 m")
    expect listed(tab) == as_published

    tab.click("Change Loading only, 30–40 m")
    tab.type("To meter", "45")
    tab.click("Save to draft")
    tab.click("Undo Loading only, 30–45 m")
    expect tab.has_text(css("dialog"), "Loading only, 30–45 m")
    tab.click("Cancel")
    expect listed(tab) == ["Loading only, 30–45 m", "Changed", "Permit bay, 10–60 m"]

    tab.click("Undo Loading only, 30–45 m")
    tab.click("Undo")
    expect listed(tab) == as_published
  })
}
