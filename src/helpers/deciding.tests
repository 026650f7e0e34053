// Decisions on a draft's screen, and what others may do while it's open.
import calls { Edit }
import test_tabs { BrowserTab, css, role }
import server/scenarios { wait }
import ../../share/examples { covering, suspension }
import ../../share/street { Label }
import ../drafting
import ../drafts { Status, Summary }
import ./office { Office, usual_rules }

// Each has the button that starts it, and the status that it leaves, if the draft is still there.
pub table Decision | button: Str         | leaves: Status? {
  submit           | "Submit for review" | :submitted
  take_back        | "Take back"         | :drafting
  send_back        | "Send back"         | :sent_back
  discard          | "More"              | none
  publish          | "Publish"           | :published
}

// Whether the decision is made. If it isn't, nothing may change, and they have to be told why.
pub fn decides(office: Office, tab: BrowserTab, id: Str, decision: Decision) -> Bool {
  wait(3s)
  (version, listed) = (office.shown(id).version, all_drafts(office))
  press(tab, decision)
  now_listed = all_drafts(office)
  if now_listed == listed {
    expect office.shown(id).version == version
    expect tab.has_text(role(:alert), "this has changed since you opened it")
    return false
  }

  expect now_listed.first_where(it => it.id == id)?.status == decision.leaves
  true
}

fn press(tab: BrowserTab, decision: Decision) {
  // Send back's dialog is still open after it has been stopped.
  if tab.count(css("textarea")) == 0 { tab.click(decision.button) }
  match decision {
    :submit | :take_back => {}
    :send_back => {
      tab.type("What should change?", "Name the zone.")
      tab.click("Send")
    }
    :discard => for label in ["Discard draft", "Discard"] { tab.click(label) }
    :publish => tab.click("Publish now")
  }
}

fn all_drafts(office: Office) -> List<Summary> { office.manager.send(Server.drafts.list()) }

pub fn add_a_suspension(tab: BrowserTab) {
  tab.click("Add a restriction")
  tab.type("Kind", "Suspension")
  tab.click("Add to draft")
}

// What someone else does while the manager has the draft open.
pub table Event      | is_a_change: Bool {
  nothing            | false
  save_as_it_was     | false
  work_elsewhere     | false
  add                | true
  resize             | true
  remove             | true
  retitle            | true
  add_and_undo       | true
  publish_another    | true
  rename_street      | true
  rename_and_restore | true
  hide_street        | true
}

// `office` has the people who do it, and the draft is with its author.
pub fn happen(office: Office, id: Str, event: Event) {
  author = office.officer
  bay = usual_rules()[0]
  match event {
    :nothing => {}
    :save_as_it_was => office.change(id, bay)
    :work_elsewhere => {
      office.submit(office.draft("Not yet published", [bay]))
      office.on_new_street("Amwell Street", "East side", 80).publish([bay])
    }
    :add => author.send(Server.drafting.add_restriction(id, covering(0, 80, suspension())))
    :resize => office.change(id, covering(10, 61, bay.rule))
    :remove => office.remove(id, :permit_bay)
    :retitle => _ = author.send(Server.drafting.retitle(id, Edit.of("First rules", "Zone R1")))
    :add_and_undo => {
      position = office.shown(id).changes.size
      happen(office, id, :add)
      author.send(Server.drafting.undo(id, office.shown(id).changes.keys()[position]))
    }
    :publish_another => office.publish([covering(0, 9, suspension())])
    :rename_street => office.describe_street(it => { it.name = "River Street" })
    :rename_and_restore => for name in ["River Street", "Amwell Street"] {
      office.describe_street(it => { it.name = Label(name) })
      wait(3s)
    }
    :hide_street => office.hide_street()
  }
}
