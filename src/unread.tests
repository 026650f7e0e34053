// A manager's screen follows other people's changes, but that doesn't mean that they've read them.
import test_tabs { BrowserTab, css, role }
import server/scenarios { anonymous, wait }
import ../share/examples { covering, march, suspension }
import ./drafts
import ./main { play }
import ./office { Office, open_office, usual_rules }
import ./people { invited }
import ./search { offered }
import ./streets
import ./drafting

with scenarios, test_tabs

// Presses Publish and confirms. If that doesn't publish the draft, the manager has to be told why.
fn publishes(office: Office, tab: BrowserTab, id: Str) -> Bool {
  wait(3s)
  tab.click("Publish")
  tab.click("Publish now")
  status = office.manager.send(Server.drafts.one(id)).summary.status
  if status == :published { return true }

  expect status == :submitted
  expect tab.has_text(role(:alert), "this has changed since you opened it")
  false
}

fn published_spans(office: Office) -> List<(Int, Int)> {
  street = anonymous().send(Server.streets.one(office.street_id))
  street.restrictions.map(it => (Int(it.span.start), Int(it.span.end))).sorted()
}

test "a manager who opened a draft before it was submitted is told of a later edit" {
  play(() => {
    office = open_office()
    office.publish([])
    id = office.draft("First rules", usual_rules())
    tab = office.manager.open_tab("/drafts/{id}")
    office.officer.send(Server.drafting.add_restriction(id, covering(0, 80, suspension())))
    office.submit(id)

    expect not publishes(office, tab, id)
    expect tab.texts(css("main > header .badge")) == ["Awaiting review"]
    expect offered(anonymous(), none, march(10, "10:00"), march(10, "11:00")) == [(0, 80)]
    expect publishes(office, tab, id)
    expect published_spans(office) == [(0, 80), (10, 60), (30, 40)]
  })
}

test "a manager who opened a draft before it was submitted is told of its street's new rules" {
  play(() => {
    office = open_office()
    id = office.draft("First rules", usual_rules())
    tab = office.manager.open_tab("/drafts/{id}")
    Office { ..office, manager: invited("max", :manager).0 }.publish([covering(0, 9, suspension())])
    office.submit(id)

    expect not publishes(office, tab, id)
    expect publishes(office, tab, id)
    expect published_spans(office) == [(0, 9), (10, 60), (30, 40)]
  })
}

test "a first submission doesn't stop a manager" {
  play(() => {
    office = open_office()
    id = office.draft("First rules", usual_rules())
    tab = office.manager.open_tab("/drafts/{id}")
    office.submit(id)
    expect publishes(office, tab, id)
  })
}

fn add_a_suspension(tab: BrowserTab) {
  tab.click("Add a restriction")
  tab.type("Kind", "Suspension")
  tab.click("Add to draft")
}

test "a manager's own edits don't stop them" {
  play(() => {
    office = open_office()
    id = Office { ..office, officer: office.manager }.draft("First rules", usual_rules())
    tab = office.manager.open_tab("/drafts/{id}")
    add_a_suspension(tab)
    tab.click("Submit for review")
    expect publishes(office, tab, id)
    expect published_spans(office) == [(0, 80), (10, 60), (30, 40)]
  })
}
