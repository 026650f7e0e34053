// These tests break each rule in `State.rules` on purpose. The mutations never do, so nothing else
// would notice if a rule were weakened or removed.
import ../share/changes { Change, Changes }
import ../share/examples { covering, suspension }
import ../share/street { Label }
import ./draft { Publication, Stage }

fn sample_state() -> State {
  var sample = State {}
  sample.permits.insert("R1", Permit { code: "R1", name: "Resident" })
  sample.streets.insert("amwell", street_of(80))
  put_draft(edit sample, "open", olis_draft(:drafting))
  put_draft(edit sample, "waiting", olis_draft(:submitted))
  put_draft(edit sample, "done", olis_draft(published()))
  sample
}

fn olis_draft(stage: Stage) -> Draft {
  var works = Changes()
  works["works"] = Change { before: none, after: covering(0, 9, suspension()) }
  Draft { street_id: "amwell", title: "Works", author_id: "oli", changes: works, stage }
}

fn published() -> Stage {
  :published(Publication { manager_id: "mo", replaced: Restrictions() })
}

fn put_draft(edit db: State, id: Str, saved: Draft) { db.save_draft(id, saved, Moment.epoch()) }

fn street_of(length: Length, name: Label = "Amwell Street") -> Street {
  Street { details: Details { name, side: "West side" }, length }
}

// Returns whether the rules let this person make this edit to the sample.
fn is_allowed(user_id: Str, role: Role, make_edit: fn(edit State)) -> Bool {
  before = sample_state()
  var after = copy before, tx = saved_state.fake_tx(user_id, Moment.epoch(), role.rank())
  make_edit(edit after)
  saved_state.run_rules(before, after, edit tx)
  tx.broken_rule is none
}

test "only a manager can set someone else's name" {
  expect is_allowed("ann", :resident, db => db.names.put("ann", "Ann"))
  expect not is_allowed("bo", :officer, db => db.names.put("ann", "Ann"))
  expect is_allowed("bo", :manager, db => db.names.put("ann", "Ann"))
}

test "nobody changes someone else's stays or usual permit" {
  expect is_allowed("ann", :resident, db => db.save_resident("ann", Resident {}))
  expect not is_allowed("mo", :manager, db => db.save_resident("ann", Resident {}))
  expect not is_allowed("ann", :resident, db => db.residents.put("ann", Private("bo", Resident {})))
}

test "only a manager changes permits, and none is removed" {
  renamed = Permit { code: "R1", name: "Zone 1" }
  expect is_allowed("mo", :manager, db => db.permits.put("R1", renamed))
  expect not is_allowed("oli", :officer, db => db.permits.put("R1", renamed))
  expect not is_allowed("mo", :manager, db => db.permits.remove("R1"))
}

test "only a manager changes a street, which keeps its length" {
  renamed = street_of(80, name: "Amwell Road")
  expect is_allowed("mo", :manager, db => db.streets.put(each("amwell", "new"), renamed))
  expect not is_allowed("oli", :officer, db => db.streets.put(each("amwell", "new"), renamed))
  expect not is_allowed("mo", :manager, db => db.streets.put("amwell", street_of(90)))
  expect not is_allowed("mo", :manager, db => db.streets.remove("amwell"))
}

test "only staff start a draft, in their own name, and not as published" {
  expect is_allowed("oli", :officer, db => put_draft(edit db, "new", olis_draft(:drafting)))
  expect not is_allowed("oli", :resident, db => put_draft(edit db, "new", olis_draft(:drafting)))
  expect not is_allowed("mo", :manager, db => put_draft(edit db, "new", olis_draft(:drafting)))
  expect not is_allowed("oli", :manager, db => put_draft(edit db, "new", olis_draft(published())))
}

test "only its author changes what a draft says, and not once it's submitted" {
  emptied = Draft { ..olis_draft(each(:drafting, :submitted)), changes: Changes() }
  expect is_allowed("oli", :officer, db => put_draft(edit db, "open", emptied))
  expect not is_allowed("mo", :manager, db => put_draft(edit db, "open", emptied))
  expect not is_allowed("oli", :manager, db => put_draft(edit db, "waiting", emptied))
}

test "only its author takes a draft back, and only a manager sends it back" {
  (taken, sent) = (olis_draft(:drafting), olis_draft(:sent_back("No")))
  expect is_allowed("oli", :officer, db => put_draft(edit db, "waiting", taken))
  expect not is_allowed("pat", :officer, db => put_draft(edit db, "waiting", taken))
  expect is_allowed("mo", :manager, db => put_draft(edit db, "waiting", sent))
  expect not is_allowed("oli", :officer, db => put_draft(edit db, "waiting", sent))
}

test "its author or a manager discards a draft, but nobody touches one that's published" {
  expect is_allowed("oli", :officer, db => db.drafts.remove("open"))
  expect is_allowed("mo", :manager, db => db.drafts.remove("open"))
  expect not is_allowed("pat", :officer, db => db.drafts.remove("open"))
  expect not is_allowed("oli", :manager, db => db.drafts.remove("done"))
  expect not is_allowed("oli", :manager, db => put_draft(edit db, "done", olis_draft(:drafting)))
}

// Publishes one of Oli's drafts on a street, with none of the mutation's checks.
fn force_publish(
  edit db: State,
  id: Str,
  street_id: Str = "amwell",
  applied: Changes = olis_draft(:drafting).changes,
) {
  restrictions = changes.apply(Restrictions(), applied)
  db.plans.put(street_id, Plan { restrictions, draft_id: id, published_at: Moment.epoch() })
  put_draft(edit db, id, olis_draft(published()))
}

test "a street's rules change only as a manager publishes a submitted draft" {
  expect is_allowed("mo", :manager, db => force_publish(edit db, "waiting"))
  expect not is_allowed("oli", :officer, db => force_publish(edit db, "waiting"))
  expect not is_allowed("oli", :manager, db => force_publish(edit db, each("open", "done", "new")))
  expect not is_allowed("mo", :manager, db => force_publish(edit db, "waiting", street_id: "other"))
  expect not is_allowed("mo", :manager, db => force_publish(edit db, "waiting", applied: Changes()))
  expect not is_allowed("mo", :manager, db => {
    force_publish(edit db, "waiting")
    put_draft(edit db, "waiting", olis_draft(:submitted))
  })
}
