// A draft stays open during a detour, so its decisions are stopped just as if there had been none.
import test_tabs { BrowserTab, css, role }
import server/scenarios { wait }
import ../share/examples { covering }
import ../share/street { Label }
import ./helpers/deciding { Decision, add_a_suspension, decides, happen }
import ./helpers/office { Office, open_office, usual_rules }
import ./main { play }
import ./review

with scenarios, test_tabs

// What's done anywhere but on the screen that's watched, even if it's by the same person.
type Elsewhere = edit_draft | submit | take_back | send_back | publish_another | rename_and_restore

type Detour = try_a_search | look_at_street | street_from_a_search
type Return = by_link | by_going_back
type Step = elsewhere(Elsewhere) | edit_here | decide(Decision) | leave(Detour)

// A manager has a draft open in `tab`. `others` are its author and another manager.
data Desk { others: Office, id: Text, tab: BrowserTab }

fn open_desk(office: Office, others: Office, side: Label, is_submitted: Bool) -> Desk {
  on_street = others.on_new_street("Amwell Street", side, 80)
  id = on_street.draft("First rules", usual_rules())
  if is_submitted { on_street.submit(id) }
  Desk { others: on_street, id, tab: office.manager.open_tab("/drafts/{id}") }
}

// Does nothing if the draft isn't at a stage that allows it.
fn Desk.meanwhile(self, event: Elsewhere) {
  seen = @others.seen(@id)
  is_submitted = @others.shown(@id).summary.status == :submitted
  match event {
    :edit_draft if not is_submitted => happen(@others, @id, :add)
    :submit if not is_submitted => @others.submit(@id)
    :take_back if is_submitted => @others.officer.send(Server.review.take_back(seen))
    :send_back if is_submitted => @others.manager.send(Server.review.send_back(seen, "No"))
    :publish_another => happen(@others, @id, :publish_another)
    :rename_and_restore => happen(@others, @id, :rename_and_restore)
    else => {}
  }

  wait(3s)
}

fn Desk.has_button(self, label: Str) -> Bool { @tab.count(role(:button, label)) > 0 }

// Whether it's made, or none if there's no button for it.
fn Desk.try_to(self, decision: Decision) -> Bool? {
  if not @has_button(decision.button) { return none }
  is_made = decides(@others, @tab, @id, decision)
  if @has_button("Cancel") { @tab.click("Cancel") }
  is_made
}

fn Desk.leave(self, detour: Detour) {
  match detour {
    :try_a_search => @tab.click("Try a search")
    :look_at_street => @tab.click(css("main hgroup a"))
    :street_from_a_search => for target in ["Try a search", css(".result h3 a")] {
      @tab.click(target)
    }
  }
}

fn Desk.come_back(self, how: Return) {
  match how {
    :by_link => @tab.click(css(`main a[href="/drafts/` + @id + `"]`))
    :by_going_back => while @tab.address() != "/drafts/{@id}" { @tab.back() }
  }

  wait(3s)
}

// The same things happen to two drafts, and only one of their screens takes the detours.
fn compare(is_own: Bool, is_submitted: Bool, steps: [Step], how: Return) {
  office = open_office()
  author = if is_own { office.manager } else { office.officer }
  others = Office { ..office.with_another_manager(), officer: author }
  stayer = open_desk(office, others, "North side", is_submitted)
  rover = open_desk(office, others, "South side", is_submitted)
  var is_away = false
  for step in steps {
    if is_away and step is not :elsewhere(_) {
      rover.come_back(how)
      is_away = false
    }

    match step {
      :elsewhere(event) => for desk in [stayer, rover] { desk.meanwhile(event) }
      :leave(detour) => {
        rover.leave(detour)
        is_away = true
      }
      :edit_here => for desk in [stayer, rover] {
        if desk.has_button("Add a restriction") { add_a_suspension(desk.tab) }
        wait(3s)
      }
      :decide(decision) => {
        is_made = stayer.try_to(decision)
        expect rover.try_to(decision) == is_made
        if is_made == true and decision is :discard | :publish { return }
      }
    }
  }
}

type Steps = List<Step> where it.size <= 5

test "every decision is stopped after a detour just if it would have been without one" (
  is_own: Bool,
  is_submitted: Bool,
  before: Steps,
  detour: Detour,
  while_away: Elsewhere?,
  how: Return,
  decision: Decision,
) {
  set_time_limit(5m)
  play(() => {
    var steps: List<Step> = before + [:leave(detour)]
    if while_away is some(event) { steps.push(:elsewhere(event)) }

    // The draft may have no button for the decision that's drawn, but it can always be discarded.
    steps.extend([:decide(decision), :decide(:discard), :decide(:discard)])
    compare(is_own, is_submitted, steps, how)
  })
}

test "a change that brings a button stops the same decisions after a detour" {
  set_time_limit(5m)
  play(() => {
    (is_own, is_submitted, event): (Bool, Bool, Elsewhere) =
      each((false, false, :submit), (true, true, :send_back))
    decision: Decision = if is_own { :submit } else { each(:publish, :send_back) }
    steps: List<Step> = [:leave(each(Detour.all)), :elsewhere(event), :decide(decision)]
    compare(is_own, is_submitted, steps, each(Return.all))
  })
}

test "removing a restriction that a colleague has republished is stopped once, even after a detour" {
  set_time_limit(3m)
  play(() => {
    office = open_office()
    office.publish(usual_rules())
    id = office.draft("Mine", [])
    theirs = office.draft_change("Theirs", covering(10, 60, examples.shared_bay()))

    desk = Desk { others: office, id, tab: office.officer.open_tab("/drafts/{id}") }
    (detour, is_before) = (each([none] + Detour.all.map(it => some(it))), each(true, false))
    if is_before { office.submit_and_publish(theirs) }
    wait(3s)
    if detour is some(it) { desk.leave(it) }
    if not is_before { office.submit_and_publish(theirs) }
    wait(3s)
    if detour is not none { desk.come_back(each(Return.all)) }

    // The loading period hasn't changed, so that goes at once.
    for (name, removed) in [
      ("Loading only, 30–40 m", 1),
      ("Permit bay, 10–60 m", 1),
      ("Permit bay, 10–60 m", 2),
    ] {
      desk.tab.click("Remove {name}")
      wait(3s)
      expect office.shown(id).changes.size == removed
    }
  })
}
