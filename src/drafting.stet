// An officer's work on a draft. Nothing here touches what's published.
import calls { Edit, Seen }
import server/backend { Staff, Tx }
import ../share/changes { Change }
import ../share/clock { Weekday }
import ../share/restriction { Allowed, Holders, Restriction, ShortStays }
import ../share/schedule { Days, Schedule }
import ./access
import ./draft { Draft, Title }
import ./london
import ./state { State, most_restrictions }

export mutation start(
  staff: Staff,
  edit db: State,
  edit tx: Tx,
  street_id: Text,
  title: Title,
) -> Text {
  _ = access.any_street(db, staff, street_id)
  id = tx.new_id()
  db.add_draft(id, Draft { street_id, title, author_id: tx.user_id }, tx.now)
  id
}

export mutation retitle(
  staff: Staff,
  edit db: State,
  edit tx: Tx,
  id: Text,
  title: Edit<Title>,
) -> Title {
  var saved = access.draft_for(db, staff, tx, id, :change)
  saved.title = title.over(saved.title)
  db.save_draft(id, saved, tx.now)
  saved.title
}

export mutation add_restriction(
  staff: Staff,
  edit db: State,
  edit tx: Tx,
  id: Text,
  restriction: Restriction,
) {
  var saved = access.draft_for(db, staff, tx, id, :change)
  if proposed(db, saved).size >= most_restrictions {
    fail calls.invalid("A street can have {most_restrictions} restrictions. Remove one first.")
  }

  added = accepted(db, staff, saved, restriction, tx.now)
  changes.add(edit saved.changes, tx.new_id(), added)
  db.save_draft(id, saved, tx.now)
}

export mutation change_restriction(
  staff: Staff,
  edit db: State,
  edit tx: Tx,
  id: Text,
  restriction_id: Text,
  change: Edit<Restriction>,
) -> Restriction {
  // If the draft may now replace a version that it couldn't before, the officer's form showed that
  // version, since `over` refuses any other.
  claim every any_id: Text {
    if newly_replaced(old db, db, id, any_id) is some(version) {
      any_id == restriction_id and change.over(version) returns _
    }
  }

  // The officer is told truly what their draft now says.
  claim if succeeds { says(db, id, restriction_id, result) }

  saved = access.draft_for(db, staff, tx, id, :change)
  typed = change.over(current(db, saved, restriction_id))
  changed = accepted(db, staff, saved, typed, tx.now)
  record(edit db, id, saved, restriction_id, changed, tx.now)
  changed
}

export mutation remove_restriction(
  staff: Staff,
  edit db: State,
  edit tx: Tx,
  id: Text,
  restriction_id: Text,
  seen: Seen<Restriction>,
) {
  claim every any_id: Text {
    if newly_replaced(old db, db, id, any_id) is some(version) {
      any_id == restriction_id and version == seen.value
    }
  }

  claim if succeeds { says(db, id, restriction_id, none) }

  saved = access.draft_for(db, staff, tx, id, :change)
  seen.check_unchanged(current(db, saved, restriction_id))
  record(edit db, id, saved, restriction_id, none, tx.now)
}

// Leaves a restriction as it's published now. That's also how a clash is settled. The page sends
// the change that it showed, since the officer may have typed another elsewhere.
export mutation undo(
  staff: Staff,
  edit db: State,
  edit tx: Tx,
  id: Text,
  restriction_id: Text,
  shown: Change? = none,
) {
  claim if succeeds
      and shown is not none
      and (old db).draft(id)?.changes.get(restriction_id) is some(undone) {
    shown == undone
  }

  var saved = access.draft_for(db, staff, tx, id, :change)
  if shown is some(seen) and saved.changes.get(restriction_id) is some(change) {
    Seen.of(seen).check_unchanged(change)
  }

  _ = saved.changes.swap_remove(restriction_id)
  db.save_draft(id, saved, tx.now)
}

// The version of a restriction that the draft may be published over, if it couldn't be before.
spec fn newly_replaced(before: State, after: State, id: Str, restriction_id: Str) -> Restriction? {
  version = after.draft(id)?.changes.get(restriction_id)?.before
  if version == before.draft(id)?.changes.get(restriction_id)?.before { none } else { version }
}

// Whether the draft would leave a restriction like this.
spec fn says(db: State, id: Str, restriction_id: Str, wanted: Restriction?) -> Bool {
  saved = db.draft(id) else return false
  if saved.changes.get(restriction_id) is some(change) { return change.after == wanted }
  db.plans.row(saved.street_id)?.restrictions.get(restriction_id) == wanted
}

fn proposed(db: State, saved: Draft) -> changes.Restrictions {
  changes.apply(db.published(saved.street_id), saved.changes)
}

fn current(db: State, saved: Draft, restriction_id: Str) -> Restriction {
  proposed(db, saved).get(restriction_id)
    else fail calls.not_found("That restriction has been removed.")
}

fn record(
  edit db: State,
  id: Str,
  take saved: Draft,
  restriction_id: Str,
  after: Restriction?,
  now: Moment,
) {
  proved require identical(db.draft(id), some(saved))
  claim says(db, id, restriction_id, after)
  claim every any_id: Text {
    if newly_replaced(old db, db, id, any_id) is some(version) {
      any_id == restriction_id and proposed(old db, old saved).get(restriction_id) == version
    }
  }

  changes.record(edit saved.changes, db.published(saved.street_id), restriction_id, after)
  db.save_draft(id, saved, now)
}

// Refuses a restriction that can't be meant. Otherwise it puts the days and permits in one order,
// so that two rules that say the same thing are equal.
fn accepted(
  db: State,
  staff: Staff,
  saved: Draft,
  take typed: Restriction,
  now: Moment,
) -> Restriction {
  // This also spares the proofs of src/rules.stet from looking inside.
  spec was = old typed.rule
  claim if succeeds {
    result.span == old typed.span
      and result.rule.kind == was.kind
      and result.rule.priority == was.priority
      and result.rule.short_stays?.limit == was.short_stays?.limit
      and result.rule.schedule == Schedule { ..was.schedule, days: result.rule.schedule.days }
  }

  length = access.any_street(db, staff, saved.street_id).length
  if typed.span.end > length {
    fail calls.invalid("The street ends at {length} m.", field: "span.end")
  }

  check_dates(typed.rule.schedule, now)

  days = Weekday.all.filter(day => typed.rule.schedule.days.has(day))
  typed.rule.schedule.days = Days.of(days) else panic("it has the same days")
  if typed.rule.note.is_blank() { typed.rule.note = "" }
  if typed.rule.allows is :holders(codes) { typed.rule.allows = :holders(known_permits(db, codes)) }
  if typed.rule.short_stays is some(short) {
    typed.rule.short_stays = accepted_short_stays(db, typed.rule.allows, short)
  }

  typed
}

fn accepted_short_stays(db: State, unlimited: Allowed, typed: ShortStays) -> ShortStays {
  if unlimited is :everyone {
    fail calls.invalid("Anyone may park without a limit, so there can't be short stays too.")
  }

  :holders(codes) = typed.allows else return typed
  if unlimited is :holders(others) and codes.first_where(it => others.has(it)) is some(code) {
    fail calls.invalid("{code} can't both park without a limit and have short stays.")
  }

  ShortStays { ..typed, allows: :holders(known_permits(db, codes)) }
}

fn check_dates(schedule: Schedule, now: Moment) {
  field = "rule.schedule.last_date"
  if schedule.first_date is some(first) and schedule.last_date is some(last) and last < first {
    fail calls.invalid("The last date can't be before the first.", field: field)
  }

  if schedule.has_ended(london.day_at(now)) {
    fail calls.invalid("None of its days is still to come between those dates.", field: field)
  }
}

fn known_permits(db: State, codes: Holders) -> Holders {
  if codes.first_where(code => not db.permits.has(code)) is some(unknown) {
    fail calls.invalid("There's no permit {unknown}.")
  }

  known = db.permits.all().values().map(permit => permit.code).filter(code => codes.has(code))
  Holders.of(known) else panic("it has the same permits")
}
