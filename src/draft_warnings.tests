// A draft's screen follows other people's changes, but that doesn't mean that they've been read.
// These are the tests of which decisions are stopped for that. src/review.tests has the server's
// own check.
import calls { Edit }
import test_tabs { BrowserTab, css, role }
import server/scenarios { anonymous, wait }
import ../share/examples { covering, march, suspension }
import ../share/street { Label }
import ./drafting
import ./drafts
import ./helpers/deciding { Decision, Event, add_a_suspension, decides, happen }
import ./helpers/driver { offered }
import ./helpers/office { Office, open_office, usual_rules }
import ./main { play }
import ./review
import ./streets

with scenarios, test_tabs

fn published_spans(office: Office) -> List<(Int, Int)> {
  street = anonymous().send(Server.streets.one(office.street_id))
  street.restrictions.map(it => (Int(it.span.start), Int(it.span.end))).sorted()
}

// The author adds a restriction, and leaves the draft at the stage that it was at.
fn amend(office: Office, id: Str) {
  is_submitted = office.shown(id).summary.status == :submitted
  if is_submitted {
    office.officer.send(Server.review.take_back(office.seen(id)))
  }

  happen(office, id, :add)
  if is_submitted { office.submit(id) }
  wait(3s)
}

// ## Publishing

test "a manager who opened a draft before it was submitted is told of a later edit" {
  play(() => {
    office = open_office()
    office.publish([])
    id = office.draft("First rules", usual_rules())
    tab = office.manager.open_tab("/drafts/{id}")
    office.officer.send(Server.drafting.add_restriction(id, covering(0, 80, suspension())))
    office.submit(id)

    expect not decides(office, tab, id, :publish)
    expect tab.texts(css("main > header .badge")) == ["Awaiting review"]
    expect offered(anonymous(), none, march(10, "10:00"), march(10, "11:00")) == [(0, 80)]
    expect decides(office, tab, id, :publish)
    expect published_spans(office) == [(0, 80), (10, 60), (30, 40)]
  })
}

test "a manager who opened a draft before it was submitted is told of its street's new rules" {
  play(() => {
    office = open_office()
    id = office.draft("First rules", usual_rules())
    tab = office.manager.open_tab("/drafts/{id}")
    office.with_another_manager().publish([covering(0, 9, suspension())])
    office.submit(id)

    expect not decides(office, tab, id, :publish)
    expect decides(office, tab, id, :publish)
    expect published_spans(office) == [(0, 9), (10, 60), (30, 40)]
  })
}

test "a first submission doesn't stop a manager" {
  play(() => {
    office = open_office()
    id = office.draft("First rules", usual_rules())
    tab = office.manager.open_tab("/drafts/{id}")
    office.submit(id)
    expect decides(office, tab, id, :publish)
  })
}

test "a manager's own edits don't stop them" {
  play(() => {
    office = open_office()
    id = Office { ..office, officer: office.manager }.draft("First rules", usual_rules())
    tab = office.manager.open_tab("/drafts/{id}")
    add_a_suspension(tab)
    tab.click("Submit for review")
    expect decides(office, tab, id, :publish)
    expect published_spans(office) == [(0, 80), (10, 60), (30, 40)]
  })
}

type Opened = drafting | sent_back | submitted

test "whenever it was opened, publishing is stopped once just if someone else changed something" {
  set_time_limit(3m)
  play(() => {
    office = open_office()
    (others, id) = (office.with_another_manager(), office.draft("First rules", usual_rules()))
    opened = each(Opened.all)
    if opened != :drafting { others.submit(id) }
    if opened == :sent_back {
      others.manager.send(Server.review.send_back(others.seen(id), "No"))
    }

    tab = office.manager.open_tab("/drafts/{id}")

    // A hidden tab gets everything at once, when it's shown again. A street that has its old name
    // back by then has no trace of the other.
    (event, is_hidden) = (each(Event.all), each(false, true))
    if is_hidden and event != :rename_and_restore { tab.hide() }
    if opened == :submitted {
      others.officer.send(Server.review.take_back(others.seen(id)))
    }

    happen(others, id, event)
    wait(3s)
    others.submit(id)
    tab.show()

    // Taking a draft back from under a manager is itself a change.
    is_stopped = event.is_a_change or opened == :submitted
    if is_stopped { expect not decides(office, tab, id, :publish) }
    expect decides(office, tab, id, :publish)
  })
}

test "a manager's own work on a draft doesn't hide someone else's change to its street" {
  set_time_limit(2m)
  play(() => {
    office = open_office()
    id = Office { ..office, officer: office.manager }.draft("First rules", usual_rules())
    tab = office.manager.open_tab("/drafts/{id}")
    others = office.with_another_manager()
    event: Event = each(:publish_another, :rename_street, :hide_street)

    // It comes with the answer to their own save, or else a while before that.
    if each(true, false) {
      tab.set_network(:late_request(1s))
      add_a_suspension(tab)
      happen(others, id, event)
      tab.set_network(:ok)
    } else {
      happen(others, id, event)
      wait(each(3s, 11m))
      tab.click("Remove Loading only, 30–40 m")
      tab.click("Remove")
    }

    wait(3s)
    expect not decides(office, tab, id, :submit)
    expect decides(office, tab, id, :submit)
    expect not decides(office, tab, id, :publish)
    expect decides(office, tab, id, :publish)
  })
}

test "each further change stops a manager again, and a try that never arrived tells them nothing" {
  play(() => {
    office = open_office()
    (others, id) = (office.with_another_manager(), office.draft("First rules", usual_rules()))
    tab = office.manager.open_tab("/drafts/{id}")
    happen(others, id, :add)
    others.submit(id)
    wait(3s)
    tab.set_network(:offline)
    tab.click("Publish")
    tab.click("Publish now")
    wait(1m)
    tab.set_network(:ok)
    wait(1m)
    expect not decides(office, tab, id, :publish)

    happen(others, id, each(:publish_another, :rename_street))
    expect not decides(office, tab, id, :publish)
    expect decides(office, tab, id, :publish)
  })
}

test "a change that the server is the first to report stops a manager only once" {
  play(() => {
    office = open_office()
    (others, id) = (office.with_another_manager(), office.draft("First rules", usual_rules()))
    tab = office.manager.open_tab("/drafts/{id}")
    happen(others, id, each(:nothing, :add))
    others.submit(id)
    wait(3s)
    tab.click("Publish")
    tab.set_network(:late_request(1s))
    tab.click("Publish now")
    happen(others, id, :publish_another)
    tab.set_network(:ok)
    wait(3s)
    expect published_spans(office) == [(0, 9)] and tab.has_text(role(:alert), "has changed since")
    expect decides(office, tab, id, :publish)
  })
}

test "a manager who is asked to confirm doesn't publish what has changed meanwhile" {
  play(() => {
    office = open_office()
    id = office.draft("First rules", usual_rules())
    office.submit(id)
    tab = office.manager.open_tab("/drafts/{id}")
    tab.click("Publish")
    office.officer.send(Server.review.take_back(office.seen(id)))
    office.officer.send(Server.drafting.add_restriction(id, covering(0, 80, suspension())))
    office.submit(id)
    wait(2s)
    tab.click("Publish now")
    expect tab.screen().contains("changed")
    expect anonymous().send(Server.streets.list("")).streets.is_empty()
  })
}

// ## Every decision

test "every decision is stopped once if the draft's street changed while it was shown" {
  play(() => {
    office = open_office()
    own = Office { ..office, officer: office.manager }  // A manager's own draft has every button.
    (id, decision) = (own.draft("First rules", usual_rules()), each(Decision.all))
    if decision != :submit { own.submit(id) }
    tab = office.manager.open_tab("/drafts/{id}")
    office.publish([covering(0, 9, suspension())])
    expect not decides(office, tab, id, decision)
    expect decides(office, tab, id, decision)
  })
}

test "a manager doesn't send back a draft that was put right while they were reading" {
  play(() => {
    office = open_office()
    id = office.draft("First rules", usual_rules())
    office.submit(id)
    tab = office.manager.open_tab("/drafts/{id}")
    office.officer.send(Server.review.take_back(office.seen(id)))
    office.officer.send(Server.drafting.add_restriction(id, covering(0, 80, suspension())))
    office.submit(id)
    wait(3s)

    tab.click("Send back")
    tab.type("What should change?", "Add the suspension.")
    tab.click("Send")
    expect office.manager.send(Server.drafts.one(id)).summary.status == :submitted
    expect tab.has_text(css("dialog"), "this has changed since you opened it")
    expect tab.value("What should change?") == "Add the suspension."
  })
}

test "a first submission does stop Send back once, since an edit may have come before it" {
  play(() => {
    office = open_office()
    id = office.draft("First rules", usual_rules())
    tab = office.manager.open_tab("/drafts/{id}")
    happen(office, id, each(:nothing, :add))
    office.submit(id)
    expect not decides(office, tab, id, :send_back)
    expect decides(office, tab, id, :send_back)
  })
}

test "a manager who has just been stopped can send the draft back at once" {
  play(() => {
    office = open_office()
    (others, id) = (office.with_another_manager(), office.draft("First rules", usual_rules()))
    others.submit(id)
    tab = office.manager.open_tab("/drafts/{id}")
    happen(others, id, :publish_another)
    expect not decides(office, tab, id, :publish)
    tab.click("Send back")
    tab.type("What should change?", "Mind the suspension.")
    tab.click("Send")
    expect tab.texts(css("main > header .badge")) == ["Needs changes"]
  })
}

test "a change that has stopped Discard still stops Publish once, but not Send back" {
  play(() => {
    office = open_office()
    office.publish(usual_rules())
    id = office.draft("Gas works", [covering(0, 9, suspension())])
    office.submit(id)
    tab = office.manager.open_tab("/drafts/{id}")
    amend(office, id)
    expect not decides(office, tab, id, :discard)

    decision: Decision = each(:publish, :send_back)
    if decision == :publish { expect not decides(office, tab, id, :publish) }
    expect decides(office, tab, id, decision)
    expect tab.texts(css("main > header .badge"))
      == [if decision == :publish { "Published" } else { "Needs changes" }]
  })
}

// Each of an author's ways to edit a draft on its screen. Two of them save it as it was.
const own_edits: List<List<Str>> = [
  ["Add a restriction", "Add to draft"],
  ["Change Loading only, 30–40 m", "Save to draft"],
  ["Remove Loading only, 30–40 m", "Remove"],
  ["Undo Suspension, 0–9 m"],
  ["More", "Rename", "Save"],
]

test "an author's own edit neither stops their decision nor hides a change from another screen" {
  set_time_limit(2m)
  play(() => {
    office = open_office()
    office.publish([covering(0, 9, suspension())])
    id = office.draft("First rules", usual_rules())
    office.remove(id, :suspension)
    tab = office.officer.open_tab("/drafts/{id}")
    is_amended = each(false, true)
    if is_amended { amend(office, id) }
    for label in own_edits[each(0..own_edits.size)] {
      if label == "Add to draft" { tab.type("Kind", "Suspension") }
      tab.click(label)
    }

    if is_amended { expect not decides(office, tab, id, :submit) }
    expect decides(office, tab, id, :submit)
  })
}

test "an officer who has just changed a restriction, or undone that, removes it at once" {
  play(() => {
    office = open_office()
    office.publish(usual_rules())
    id = office.draft("No bay", [])
    tab = office.officer.open_tab("/drafts/{id}")
    tab.click("Change Permit bay, 10–60 m")
    tab.type("Note for residents", "Pay by phone")
    tab.click("Save to draft")
    is_undone = each(false, true)
    if is_undone {
      tab.click("Undo Permit bay, 10–60 m")
      tab.click(css("dialog button", text: "Undo"))
    }

    tab.click("Remove Permit bay, 10–60 m")
    if not is_undone { tab.click("Remove") }
    expect office.shown(id).changes.values().map(it => it.after) == [none]
    expect decides(office, tab, id, :submit)
  })
}

// ## Leaving a draft

test "a manager who leaves a draft opens it afresh, and its change doesn't stop another" {
  play(() => {
    office = open_office()
    ids = [office.draft("First rules", usual_rules()), office.draft("Other rules", usual_rules())]
    tab = office.manager.open_tab("/drafts/{ids[0]}")
    happen(office, ids[0], :add)
    for id in ids { office.submit(id) }
    wait(3s)
    tab.click(css(`nav a[href="/drafts"]`))
    (title, id) = each(("First rules", copy ids[0]), ("Other rules", copy ids[1]))
    tab.click(title)
    expect decides(office, tab, id, :publish)
  })
}

test "a link that's given up before its screen comes doesn't count as leaving the draft" {
  play(() => {
    office = open_office()
    id = office.draft("First rules", usual_rules())
    tab = office.manager.open_tab("/drafts/{id}")
    tab.set_network(:offline)
    tab.click("Streets")
    wait(1s)
    expect tab.texts(css("h1")) == ["First rules"]
    tab.back()
    tab.set_network(:ok)
    wait(1m)
    happen(office, id, :add)
    office.submit(id)
    expect not decides(office, tab, id, :publish)
  })
}

test "going back to a draft from the list opens it afresh, unless it stays out of date a while" {
  set_time_limit(2m)
  play(() => {
    office = open_office()
    id = office.draft("First rules", usual_rules())
    office.submit(id)
    tab = office.manager.open_tab("/drafts/{id}")
    tab.click(css(`nav a[href="/drafts"]`))
    amend(office, id)
    (is_slow, decision): (Bool, Decision) =
      (each(false, true), each(:discard, :send_back, :publish))
    if is_slow { tab.set_network(:offline) }
    tab.back()
    wait(10s)
    tab.set_network(:ok)
    wait(1m)
    if is_slow { expect not decides(office, tab, id, decision) }
    expect decides(office, tab, id, decision)
  })
}

test "a manager who goes on from the street to anywhere else, or reloads, opens the draft afresh" {
  set_time_limit(2m)
  play(() => {
    office = open_office()
    id = office.draft("First rules", usual_rules())
    office.submit(id)
    tab = office.manager.open_tab("/drafts/{id}")
    amend(office, id)
    tab.click("Amwell Street, West side")
    elsewhere = each(css(`nav a[href="/drafts"]`), "Edit details", "Streets", "")
    if elsewhere == "" {
      tab.reload()
    } else {
      tab.click(elsewhere)
      tab.back()
    }

    tab.click("First rules")
    expect decides(office, tab, id, each(:publish, :discard))
  })
}

// ## Detours

// When someone else's change comes, for a person who makes a detour.
type Timing = before_leaving | while_away

// It may also not come at all.
fn each_timing() -> Timing? { each(none, :before_leaving, :while_away) }

test "a manager who tries a search is still told of someone else's change, and only of that" {
  set_time_limit(2m)
  play(() => {
    office = open_office()
    (others, id) = (office.with_another_manager(), office.draft("First rules", usual_rules()))
    (timing, event): (Timing, Event) = (each(Timing.all), each(:nothing, :add, :publish_another))
    is_mailed = timing == :while_away and each(false, true)  // A link in a mail opens the search.
    tab = office.manager.open_tab("/drafts/{id}{if is_mailed { "/try" } else { "" }}")
    if timing == :while_away and not is_mailed { tab.click("Try a search") }
    happen(others, id, event)
    others.submit(id)
    wait(3s)
    if timing == :before_leaving { tab.click("Try a search") }
    tab.click("Overnight")
    tab.click("Back to the draft")
    if event.is_a_change { expect not decides(office, tab, id, :publish) }
    expect decides(office, tab, id, :publish)
  })
}

test "a manager who tries a search is stopped once from discarding or sending back new work" {
  set_time_limit(2m)
  play(() => {
    office = open_office()
    id = office.draft("First rules", usual_rules())
    (decision, amended): (Decision, Timing?) = (each(:discard, :send_back), each_timing())
    if decision == :send_back { office.submit(id) }
    tab = office.manager.open_tab("/drafts/{id}")
    if amended == :before_leaving { amend(office, id) }
    tab.click("Try a search")
    if amended == :while_away { amend(office, id) }
    tab.click("Back to the draft")

    if amended is not none {
      expect not decides(office, tab, id, decision)
      expect office.manager.send(Server.drafts.one(id)).changes.size == 3
    }

    expect decides(office, tab, id, decision)
  })
}

test "a manager who looks at the street is stopped once if the draft has changed" {
  set_time_limit(2m)
  play(() => {
    office = open_office()
    id = office.draft("First rules", usual_rules())
    office.submit(id)
    (decision, amended): (Decision, Timing?) = (each(:publish, :discard), each_timing())
    tab = office.manager.open_tab("/drafts/{id}")
    if amended == :before_leaving { amend(office, id) }
    tab.click("Amwell Street, West side")
    if amended == :while_away { amend(office, id) }
    tab.back()

    if amended is not none { expect not decides(office, tab, id, decision) }
    expect decides(office, tab, id, decision)
  })
}

test "a draft that's discarded while a manager looks at its street doesn't disturb them" {
  play(() => {
    office = open_office()
    id = office.draft("First rules", usual_rules())
    tab = office.manager.open_tab("/drafts/{id}")
    tab.click("Amwell Street, West side")
    office.officer.send(Server.review.discard(office.seen(id)))
    wait(3s)
    expect tab.texts(css("h1")) == ["Amwell Street"] and tab.texts(role(:alert)) == []
  })
}

// ## Any detour, compared with staying on the draft

// What's done anywhere but on the screen that's watched, even if it's by the same person.
type Elsewhere = edit_draft | submit | take_back | send_back | publish_another | rename_and_restore

type Detour = try_a_search | look_at_street | street_from_a_search
type Return = by_link | by_going_back
type Step = elsewhere(Elsewhere) | edit_here | decide(Decision) | leave(Detour)

// A manager has a draft open in `tab`. `others` are its author and another manager.
data Desk { others: Office, id: Text, tab: BrowserTab }

fn open_desk(office: Office, others: Office, side: Label, is_submitted: Bool) -> Desk {
  on_street = others.on_new_street("Amwell Street", side, 80)
  id = on_street.draft("First rules", usual_rules())
  if is_submitted { on_street.submit(id) }
  Desk { others: on_street, id, tab: office.manager.open_tab("/drafts/{id}") }
}

// Does nothing if the draft isn't at a stage that allows it.
fn Desk.meanwhile(self, event: Elsewhere) {
  seen = @others.seen(@id)
  is_submitted = @others.shown(@id).summary.status == :submitted
  match event {
    :edit_draft if not is_submitted => happen(@others, @id, :add)
    :submit if not is_submitted => @others.submit(@id)
    :take_back if is_submitted => @others.officer.send(Server.review.take_back(seen))
    :send_back if is_submitted => @others.manager.send(Server.review.send_back(seen, "No"))
    :publish_another => happen(@others, @id, :publish_another)
    :rename_and_restore => happen(@others, @id, :rename_and_restore)
    else => {}
  }

  wait(3s)
}

fn Desk.has_button(self, label: Str) -> Bool { @tab.count(role(:button, label)) > 0 }

// Whether it's made, or none if there's no button for it.
fn Desk.try_to(self, decision: Decision) -> Bool? {
  if not @has_button(decision.button) { return none }
  is_made = decides(@others, @tab, @id, decision)
  if @has_button("Cancel") { @tab.click("Cancel") }
  is_made
}

fn Desk.leave(self, detour: Detour) {
  match detour {
    :try_a_search => @tab.click("Try a search")
    :look_at_street => @tab.click(css("main hgroup a"))
    :street_from_a_search => for target in ["Try a search", css(".result h3 a")] {
      @tab.click(target)
    }
  }
}

fn Desk.come_back(self, how: Return) {
  match how {
    :by_link => @tab.click(css(`main a[href="/drafts/` + @id + `"]`))
    :by_going_back => while @tab.address() != "/drafts/{@id}" { @tab.back() }
  }

  wait(3s)
}

// The same things happen to two drafts, and only one of their screens takes the detours.
fn compare(is_own: Bool, is_submitted: Bool, steps: [Step], how: Return) {
  office = open_office()
  author = if is_own { office.manager } else { office.officer }
  others = Office { ..office.with_another_manager(), officer: author }
  stayer = open_desk(office, others, "North side", is_submitted)
  rover = open_desk(office, others, "South side", is_submitted)
  var is_away = false
  for step in steps {
    if is_away and step is not :elsewhere(_) {
      rover.come_back(how)
      is_away = false
    }

    match step {
      :elsewhere(event) => for desk in [stayer, rover] { desk.meanwhile(event) }
      :leave(detour) => {
        rover.leave(detour)
        is_away = true
      }
      :edit_here => for desk in [stayer, rover] {
        if desk.has_button("Add a restriction") { add_a_suspension(desk.tab) }
        wait(3s)
      }
      :decide(decision) => {
        is_made = stayer.try_to(decision)
        expect rover.try_to(decision) == is_made
        if is_made == true and decision is :discard | :publish { return }
      }
    }
  }
}

type Steps = List<Step> where it.size <= 5

test "every decision is stopped after a detour just if it would have been without one" (
  is_own: Bool,
  is_submitted: Bool,
  before: Steps,
  detour: Detour,
  while_away: Elsewhere?,
  how: Return,
  decision: Decision,
) {
  set_time_limit(5m)
  play(() => {
    var steps: List<Step> = before + [:leave(detour)]
    if while_away is some(event) { steps.push(:elsewhere(event)) }

    // The draft may have no button for the decision that's drawn, but it can always be discarded.
    steps.extend([:decide(decision), :decide(:discard), :decide(:discard)])
    compare(is_own, is_submitted, steps, how)
  })
}

test "a change that brings a button stops the same decisions after a detour" {
  set_time_limit(5m)
  play(() => {
    (is_own, is_submitted, event): (Bool, Bool, Elsewhere) =
      each((false, false, :submit), (true, true, :send_back))
    decision: Decision = if is_own { :submit } else { each(:publish, :send_back) }
    steps: List<Step> = [:leave(each(Detour.all)), :elsewhere(event), :decide(decision)]
    compare(is_own, is_submitted, steps, each(Return.all))
  })
}

test "removing a restriction that a colleague has republished is stopped once, even after a detour" {
  set_time_limit(3m)
  play(() => {
    office = open_office()
    office.publish(usual_rules())
    id = office.draft("Mine", [])
    theirs = office.draft_change("Theirs", covering(10, 60, examples.shared_bay()))

    desk = Desk { others: office, id, tab: office.officer.open_tab("/drafts/{id}") }
    (detour, is_before) = (each([none] + Detour.all.map(it => some(it))), each(true, false))
    if is_before { office.submit_and_publish(theirs) }
    wait(3s)
    if detour is some(it) { desk.leave(it) }
    if not is_before { office.submit_and_publish(theirs) }
    wait(3s)
    if detour is not none { desk.come_back(each(Return.all)) }

    // The loading period hasn't changed, so that goes at once.
    for (name, removed) in [
      ("Loading only, 30–40 m", 1),
      ("Permit bay, 10–60 m", 1),
      ("Permit bay, 10–60 m", 2),
    ] {
      desk.tab.click("Remove {name}")
      wait(3s)
      expect office.shown(id).changes.size == removed
    }
  })
}
