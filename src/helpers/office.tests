// Most scenes start with a parking office that has two permits and one street.
import calls { Edit, Seen }
import server/scenarios { TestClient }
import ../../share/changes
import ../../share/examples { covering, loading_period, paid_bay, phone_bay, resident_hours }
import ../../share/restriction { Kind, Restriction }
import ../../share/street { Details, Label, Length }
import ../account { signed_in }
import ../draft { Title }
import ../drafting
import ../drafts { ShownDraft, Version }
import ../people { invited }
import ../permits
import ../review
import ../streets

pub data Office { manager: TestClient, officer: TestClient, street_id: Text }

pub fn open_office() -> Office {
  manager = signed_in("manager")
  manager.send(Server.permits.add("R1", "Resident"))
  manager.send(Server.permits.add("B", "Business"))
  street_id = manager.send(Server.streets.add("Amwell Street", "West side", 80))
  Office { manager, officer: invited("oli", :officer).0, street_id }
}

// The same people, working on a street that the manager adds.
pub fn Office.on_new_street(self, name: Label, side: Label, length: Length) -> Office {
  Office { ..self, street_id: @manager.send(Server.streets.add(name, side, length)) }
}

// The same street and officer, with a second manager.
pub fn Office.with_another_manager(self) -> Office {
  Office { ..self, manager: invited("max", :manager).0 }
}

// Has the officer draft these additions, and returns the draft's id.
pub fn Office.draft(self, title: Title, additions: [Restriction]) -> Text {
  id = @officer.send(Server.drafting.start(@street_id, title))
  for added in additions { @officer.send(Server.drafting.add_restriction(id, added)) }
  id
}

// Has the officer draft this one change, and returns the draft's id.
pub fn Office.draft_change(self, title: Title, changed: Restriction) -> Text {
  id = @draft(title, [])
  @change(id, changed)
  id
}

// Has the officer put this in place of the draft's restriction of the same kind.
pub fn Office.change(self, id: Str, changed: Restriction) {
  (restriction_id, was) = @only_one(id, changed.rule.kind)
  _ = @officer.send(Server.drafting.change_restriction(id, restriction_id, Edit.of(was, changed)))
}

pub fn Office.remove(self, id: Str, kind: Kind) {
  (restriction_id, was) = @only_one(id, kind)
  @officer.send(Server.drafting.remove_restriction(id, restriction_id, Seen.of(was)))
}

// The one restriction of this kind that the draft would leave, after its id.
fn Office.only_one(self, id: Str, kind: Kind) -> (Text, Restriction) {
  shown = @shown(id)
  proposed = changes.apply(shown.base, shown.changes)
  ids = proposed.keys().filter(it => proposed[it].rule.kind == kind)
  if ids.size != 1 { panic("the draft has none of that kind, or several") }
  (ids[0], proposed[ids[0]])
}

// The draft as its officer is shown it.
pub fn Office.shown(self, id: Str) -> ShownDraft { @officer.send(Server.drafts.one(id)) }

// The draft as it is at this moment.
pub fn Office.seen(self, id: Str) -> Seen<Version> {
  Seen.of(@manager.send(Server.drafts.one(id)).version)
}

pub fn Office.submit(self, id: Str) { @officer.send(Server.review.submit(@seen(id))) }

pub fn Office.submit_and_publish(self, id: Str) {
  @submit(id)
  @manager.send(Server.review.publish(@seen(id)))
}

pub fn Office.publish(self, additions: [Restriction]) {
  @submit_and_publish(@draft("New rules", additions))
}

// Has the manager edit the street's details.
pub fn Office.describe_street(self, change: fn(edit Details)) {
  was = @manager.send(Server.streets.one(@street_id)).details
  var details = copy was
  change(edit details)
  _ = @manager.send(Server.streets.describe(@street_id, Edit.of(was, details)))
}

pub fn Office.hide_street(self) {
  @describe_street(it => { it.is_hidden = true })
}

// Resident hours from 10 to 60 m, with a loading period from 30 to 40 m.
pub fn usual_rules() -> List<Restriction> {
  [covering(10, 60, resident_hours()), covering(30, 40, loading_period())]
}

// The same, but with short stays and charges, and a bay for anyone from 70 to 80 m.
pub fn paid_rules() -> List<Restriction> {
  [covering(10, 60, paid_bay()), covering(30, 40, loading_period()), covering(70, 80, phone_bay())]
}
