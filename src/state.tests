// These tests break each rule in `State.rules` on purpose. The mutations never do, so nothing else
// would notice if a rule were weakened or removed.
import ../share/changes { Change, Changes }
import ../share/examples { covering, resident_hours, suspension }
import ../share/restriction { Meter }
import ../share/street { Label }
import ./draft { Publication, Stage }

fn sample_state() -> State {
  var sample = State {}
  sample.permits.insert("R1", Permit { code: "R1", name: "Resident" })
  sample.streets.insert("amwell", street_of(80))
  sample.add_draft("open", olis_draft(:drafting), Moment.epoch())
  sample.add_draft("waiting", olis_draft(:submitted), Moment.epoch())
  sample.add_draft("done", olis_draft(published()), Moment.epoch())
  sample
}

fn olis_draft(stage: Stage) -> Draft {
  var works = Changes()
  works["works"] = Change { before: none, after: covering(0, 9, suspension()) }
  Draft { street_id: "amwell", title: "Works", author_id: "oli", changes: works, stage }
}

fn published(manager_id: Str = "mo", replaced: Restrictions = Restrictions()) -> Stage {
  :published(Publication { manager_id, replaced })
}

fn put_draft(edit db: State, id: Str, saved: Draft) { db.save_draft(id, saved, Moment.epoch()) }

fn street_of(length: Length, name: Label = "Amwell Street") -> Street {
  Street { details: Details { name, side: "West side" }, length }
}

// Returns whether the rules let this person make this edit to the sample.
fn is_allowed(user_id: Str, role: Role, make_edit: fn(edit State)) -> Bool {
  broken_by(sample_state(), user_id, role, make_edit) is none
}

// The error that names the first rule that this edit breaks.
fn broken_by(before: State, user_id: Str, role: Role, make_edit: fn(edit State)) -> Text? {
  var after = copy before, tx = saved_state.fake_tx(user_id, Moment.epoch(), role.rank())
  make_edit(edit after)
  saved_state.run_rules(before, after, edit tx)
  tx.broken_rule.map(broken => Text("{broken}"))
}

test "only a manager can set someone else's name" {
  expect is_allowed("ann", :resident, db => db.names.put("ann", "Ann"))
  expect not is_allowed("bo", :officer, db => db.names.put("ann", "Ann"))
  expect is_allowed("bo", :manager, db => db.names.put("ann", "Ann"))
}

test "nobody changes someone else's stays or usual permit" {
  expect is_allowed("ann", :resident, db => db.save_resident("ann", Resident {}))
  expect not is_allowed("mo", :manager, db => db.save_resident("ann", Resident {}))
  expect not is_allowed("ann", :resident, db => db.residents.put("ann", Private("bo", Resident {})))
}

test "only a manager changes permits, and none is removed" {
  renamed = Permit { code: "R1", name: "Zone 1" }
  expect is_allowed("mo", :manager, db => db.permits.put("R1", renamed))
  expect not is_allowed("oli", :officer, db => db.permits.put("R1", renamed))
  expect not is_allowed("mo", :manager, db => db.permits.remove("R1"))
}

test "only a manager changes a street, which keeps its length" {
  renamed = street_of(80, name: "Amwell Road")
  expect is_allowed("mo", :manager, db => db.streets.put(each("amwell", "new"), renamed))
  expect not is_allowed("oli", :officer, db => db.streets.put(each("amwell", "new"), renamed))
  expect not is_allowed("mo", :manager, db => db.streets.put("amwell", street_of(90)))
  expect not is_allowed("mo", :manager, db => db.streets.remove("amwell"))
}

test "only staff start a draft, in their own name, and not as published" {
  expect is_allowed("oli", :officer, db => put_draft(edit db, "new", olis_draft(:drafting)))
  expect not is_allowed("oli", :resident, db => put_draft(edit db, "new", olis_draft(:drafting)))
  expect not is_allowed("mo", :manager, db => put_draft(edit db, "new", olis_draft(:drafting)))
  expect not is_allowed("oli", :manager, db => put_draft(edit db, "new", olis_draft(published())))
}

test "only its author changes what a draft says, and not once it's submitted" {
  emptied = Draft { ..olis_draft(each(:drafting, :submitted)), changes: Changes() }
  expect is_allowed("oli", :officer, db => put_draft(edit db, "open", emptied))
  expect not is_allowed("mo", :manager, db => put_draft(edit db, "open", emptied))
  expect not is_allowed("oli", :manager, db => put_draft(edit db, "waiting", emptied))
}

test "only its author takes a draft back, and only a manager sends it back" {
  (taken, sent) = (olis_draft(:drafting), olis_draft(:sent_back("No")))
  expect is_allowed("oli", :officer, db => put_draft(edit db, "waiting", taken))
  expect not is_allowed("pat", :officer, db => put_draft(edit db, "waiting", taken))
  expect is_allowed("mo", :manager, db => put_draft(edit db, "waiting", sent))
  expect not is_allowed("oli", :officer, db => put_draft(edit db, "waiting", sent))
}

test "its author or a manager discards a draft, but nobody touches one that's published" {
  expect is_allowed("oli", :officer, db => db.drafts.remove("open"))
  expect is_allowed("mo", :manager, db => db.drafts.remove("open"))
  expect not is_allowed("pat", :officer, db => db.drafts.remove("open"))
  expect not is_allowed("oli", :manager, db => db.drafts.remove("done"))
  expect not is_allowed("oli", :manager, db => put_draft(edit db, "done", olis_draft(:drafting)))
}

// Publishes one of Oli's drafts on a street, with none of the mutation's checks.
fn force_publish(
  edit db: State,
  id: Str,
  street_id: Str = "amwell",
  applied: Changes = olis_draft(:drafting).changes,
) {
  restrictions = changes.apply(Restrictions(), applied)
  db.plans.put(street_id, Plan { restrictions, draft_id: id, published_at: Moment.epoch() })
  put_draft(edit db, id, olis_draft(published()))
}

test "a street's rules change only as a manager publishes a submitted draft" {
  expect is_allowed("mo", :manager, db => force_publish(edit db, "waiting"))
  expect not is_allowed("oli", :officer, db => force_publish(edit db, "waiting"))
  expect not is_allowed("oli", :manager, db => force_publish(edit db, each("open", "done", "new")))
  expect not is_allowed("mo", :manager, db => force_publish(edit db, "waiting", street_id: "other"))
  expect not is_allowed("mo", :manager, db => force_publish(edit db, "waiting", applied: Changes()))
  expect not is_allowed("mo", :manager, db => {
    force_publish(edit db, "waiting")
    put_draft(edit db, "waiting", olis_draft(:submitted))
  })
}

// A state in which the street already has a bay, so that there's something to replace.
fn with_bay(end: Meter) -> State {
  var db = sample_state(), restrictions = Restrictions()
  restrictions["bay"] = covering(10, end, resident_hours())
  db.plans.put("amwell", Plan { restrictions, draft_id: "done", published_at: Moment.epoch() })
  db
}

// Publishes the waiting draft as the mutation would.
fn publish_waiting(edit db: State) {
  replaced = db.published("amwell")
  stored = db.drafts.get("waiting") else panic("it's there")
  saved = stored.read(private_rows.read_as(office)) else panic("it's the office's")
  restrictions = changes.apply(replaced, saved.changes)
  db.plans.put("amwell", Plan { restrictions, draft_id: "waiting", published_at: Moment.epoch() })
  put_draft(edit db, "waiting", Draft { ..saved, stage: published(replaced: replaced) })
}

fn with_longer_bay(stage: Stage, remembered_end: Meter) -> Draft {
  var saved = olis_draft(stage)
  saved.changes["bay"] = Change {
    before: covering(10, remembered_end, resident_hours()),
    after: covering(10, 80, resident_hours()),
  }

  saved
}

test "a draft isn't published over a restriction that differs from the one that it remembers" {
  for (end, is_clash) in [(60, false), (70, true)] {
    var before = with_bay(Meter(end))
    before.drafts.put("waiting", Private(office, with_longer_bay(:submitted, 60)))
    broken = broken_by(before, "mo", :manager, db => publish_waiting(edit db))
    expect broken?.contains("a street's rules change only") == if is_clash { true } else { none }
  }
}

type Lie =
  | street_unchanged
  | second_draft
  | other_manager
  | nothing_replaced
  | draft_time
  | plan_time

test "a published draft has changed its street, and its record is true" {
  var before = with_bay(60)
  before.drafts.put("also waiting", Private(office, olis_draft(:submitted)))
  expect broken_by(before, "mo", :manager, db => publish_waiting(edit db)) is none

  (replaced, later) = (before.published("amwell"), Moment.epoch() + 1s)
  truthful = olis_draft(published(replaced: replaced))
  for lie in Lie.all {
    broken = broken_by(before, "mo", :manager, db => {
      publish_waiting(edit db)
      match lie {
        :street_unchanged => db.plans = copy before.plans
        :second_draft => put_draft(edit db, "also waiting", truthful)
        :other_manager => put_draft(edit db, "waiting", olis_draft(published("max", replaced)))
        :nothing_replaced => put_draft(edit db, "waiting", olis_draft(published()))
        :draft_time => db.save_draft("waiting", truthful, later)
        :plan_time => _ = db.plans.update("amwell", plan => { plan.published_at = later })
      }
    })

    expect broken?.contains("a published draft has changed its street") == true
  }
}

test "each change to a draft raises its revision" {
  renamed = Draft { ..olis_draft(:drafting), title: "Gas works", revision: each(0, -1) }
  expect is_allowed("oli", :officer, db => put_draft(edit db, "open", Draft {
    ..renamed,
    revision: 0,
  }))

  expect not is_allowed("oli", :officer, db => db.drafts.put("open", Private(office, renamed)))
}

test "a draft remembers each restriction as it was when the draft first changed it" {
  var before = with_bay(70)
  (out_of_date, up_to_date) = (with_longer_bay(:drafting, 60), with_longer_bay(:drafting, 70))
  expect broken_by(before, "oli", :officer, db => put_draft(edit db, "open", up_to_date)) is none
  expect broken_by(before, "oli", :officer, db => put_draft(edit db, "open", out_of_date))
      is some(why)
    and why.contains("remembers each restriction")

  before.drafts.put("open", Private(office, out_of_date))
  expect broken_by(before, "oli", :officer, db => put_draft(edit db, "open", out_of_date)) is none
  expect broken_by(before, "oli", :officer, db => put_draft(edit db, "open", up_to_date))
      is some(why)
    and why.contains("remembers each restriction")
}
