// One press mustn't lose what an officer has typed into a draft.
import test_tabs { BrowserTab, css }
import server/scenarios { wait }
import ../share/examples { covering, loading_period }
import ../share/restriction { Meter, Restriction }
import ./drafting
import ./helpers/office { Office, open_office, usual_rules }
import ./main { play }

with scenarios, test_tabs

fn listed(tab: BrowserTab) -> List<Text> {
  tab.texts(css(".restrictions :is(.stack > .sign strong, .badge)"))
}

test "an officer is asked before removing a restriction that the draft adds" {
  play(() => {
    office = open_office()
    tab = office.officer.open_tab("/drafts/{office.draft("First rules", usual_rules())}")
    tab.click("Remove Loading only, 30–40 m")
    expect tab.has_text(css("dialog"), "Loading only, 30–40 m")
    tab.click("Cancel")
    expect listed(tab) == ["Permit bay, 10–60 m", "Added", "Loading only, 30–40 m", "Added"]

    tab.click("Remove Loading only, 30–40 m")
    tab.click("Remove")
    expect listed(tab) == ["Permit bay, 10–60 m", "Added"]
  })
}

test "an officer is asked before undoing a change, but not about an untouched restriction" {
  play(() => {
    office = open_office()
    office.publish(usual_rules())
    tab = office.officer.open_tab("/drafts/{office.draft("Tidy up", [])}")
    as_published: List<Text> = ["Permit bay, 10–60 m", "Loading only, 30–40 m"]
    tab.click("Remove Loading only, 30–40 m")
    expect listed(tab) == ["Loading only, 30–40 m", "Removed", "Permit bay, 10–60 m"]
    tab.click("Undo Loading only, 30–40 m")
    expect listed(tab) == as_published

    tab.click("Change Loading only, 30–40 m")
    tab.type("To meter", "45")
    tab.click("Save to draft")
    tab.click("Undo Loading only, 30–45 m")
    expect tab.has_text(css("dialog"), "Loading only, 30–45 m")
    tab.click("Cancel")
    expect listed(tab) == ["Loading only, 30–45 m", "Changed", "Permit bay, 10–60 m"]

    tab.click("Undo Loading only, 30–45 m")
    tab.click("Undo")
    expect listed(tab) == as_published
  })
}

// What a draft has done to its street's only restriction. It clashes if another has changed that.
type History = untouched | added | added_and_changed | changed | removed | clashing

fn loading_to(end: Meter) -> Restriction { covering(30, end, loading_period()) }

fn draft_with(office: Office, history: History) -> Text {
  is_added = history is :added | :added_and_changed
  if not is_added { office.publish([loading_to(40)]) }
  id = office.draft("Loading", if is_added { [loading_to(40)] } else { [] })
  if history is :added_and_changed | :changed | :clashing { office.change(id, loading_to(45)) }
  if history == :removed { office.remove(id, :loading) }
  if history == :clashing {
    office.submit_and_publish(office.draft_change("Other", loading_to(35)))
  }

  id
}

fn typed_in(office: Office, id: Str) -> List<Restriction> {
  office.shown(id).changes.values().filter_map(it => it.after)
}

// Tries each of the row's buttons, apart from Change.
fn each_button(tab: BrowserTab) -> Text {
  buttons = `.row-buttons > :not([aria-label^="Change"])`
  css("{buttons}:nth-child({1 + each(0..tab.count(css(buttons)))} of {buttons})")
}

fn is_asking(tab: BrowserTab) -> Bool { tab.count(css("dialog")) > 0 }
fn agree(tab: BrowserTab) { tab.click(css("dialog button:last-child")) }

test "a row's button asks first just if it would lose what was typed, and declining keeps that" {
  play(() => {
    office = open_office()
    id = draft_with(office, each(History.all))
    tab = office.officer.open_tab("/drafts/{id}")
    (before, typed, name) = (office.seen(id).value, typed_in(office, id), listed(tab)[0])
    button = each_button(tab)
    tab.click(button)
    was_asked = is_asking(tab)
    if was_asked {
      expect tab.has_text(css("dialog"), name)
      if each(true, false) { tab.click("Cancel") } else { tab.press("escape") }
      expect office.seen(id).value == before
      tab.click(button)
      agree(tab)
    }

    expect office.seen(id).value != before
    expect was_asked == (typed_in(office, id) != typed)
  })
}

test "a press doesn't lose what the officer has typed elsewhere since that screen was drawn" {
  play(() => {
    office = open_office()
    id = draft_with(office, each(History.all))
    tab = office.officer.open_tab("/drafts/{id}")
    button = each_button(tab)
    tab.set_network(:late_request(1s), optional: true)  // The page may stop the press itself.
    tab.click(button)

    // On another screen, they bring the restriction back if it's removed, and type a new end.
    for removed_id, change in office.shown(id).changes {
      if change.after is none { office.officer.send(Server.drafting.undo(id, removed_id)) }
    }

    office.change(id, loading_to(50))
    if is_asking(tab) {
      wait(each(0s, 5s))
      agree(tab)
    }

    wait(10s)
    expect typed_in(office, id) == [loading_to(50)]
  })
}
