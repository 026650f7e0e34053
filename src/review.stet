// A draft's way to the street: its author submits it, and a manager publishes it or sends it back.
// Each step names the version that the person saw, and is refused if that's out of date. It's also
// refused with `has_unread_change`, which the page sets if it has drawn a change that they haven't
// been told of.
import calls { Seen }
import server/backend { Staff, Tx }
import ../share/changes
import ./access { DraftAction }
import ./draft { Draft, Publication, Reason }
import ./drafts { Version }
import ./roles { Role }
import ./state { Plan, State, most_restrictions }

const unread_message =
  "That wasn't saved, because this has changed since you opened it. Please check it and try again."

export mutation submit(
  staff: Staff,
  edit db: State,
  edit tx: Tx,
  seen: Seen<Version>,
  has_unread_change: Bool = false,
) {
  saved = as_seen(db, staff, tx, seen, has_unread_change, :submit)
  check_publishable(db, saved)
  db.save_draft(seen.value.id, Draft { ..saved, stage: :submitted }, tx.now)
}

export mutation take_back(
  staff: Staff,
  edit db: State,
  edit tx: Tx,
  seen: Seen<Version>,
  has_unread_change: Bool = false,
) {
  saved = as_seen(db, staff, tx, seen, has_unread_change, :take_back)
  db.save_draft(seen.value.id, Draft { ..saved, stage: :drafting }, tx.now)
}

export mutation send_back(
  staff: Staff,
  edit db: State,
  edit tx: Tx,
  seen: Seen<Version>,
  reason: Reason,
  has_unread_change: Bool = false,
) {
  saved = as_seen(db, staff, tx, seen, has_unread_change, :send_back)
  db.save_draft(seen.value.id, Draft { ..saved, stage: :sent_back(reason) }, tx.now)
}

export mutation discard(
  staff: Staff,
  edit db: State,
  edit tx: Tx,
  seen: Seen<Version>,
  has_unread_change: Bool = false,
) {
  _ = as_seen(db, staff, tx, seen, has_unread_change, :discard)
  db.drafts.remove(seen.value.id)
}

export mutation publish(
  staff: Staff,
  edit db: State,
  edit tx: Tx,
  seen: Seen<Version>,
  has_unread_change: Bool = false,
) {
  claim succeeds
    == (tx.role >= Role.manager.rank() and is_ready(old db, seen.value) and not has_unread_change)
  claim if succeeds { db.draft(seen.value.id)?.stage is some(:published(_)) }

  // The order is the same too, since it chooses which of two equal rules an answer names.
  claim if succeeds and (old db).draft(seen.value.id) is some(it) {
    identical(
      db.published(it.street_id),
      changes.apply((old db).published(it.street_id), it.changes),
    )
  }

  id = seen.value.id
  saved = as_seen(db, staff, tx, seen, has_unread_change, :publish)
  check_publishable(db, saved)

  replaced = db.published(saved.street_id)
  restrictions = changes.apply(replaced, saved.changes)
  db.plans.put(saved.street_id, Plan { restrictions, draft_id: id, published_at: tx.now })
  publication = Publication { manager_id: tx.user_id, replaced }
  db.save_draft(id, Draft { ..saved, stage: :published(publication) }, tx.now)
}

// The draft is waiting, neither it nor its street has changed since this version, and it fits.
spec fn is_ready(db: State, version: Version) -> Bool {
  saved = db.draft(version.id) else return false
  published = db.published(saved.street_id)
  saved.stage is :submitted
    and saved.revision == version.revision
    and db.plans.row(saved.street_id)?.draft_id == version.edition
    and db.streets.row(saved.street_id)?.details == version.street
    and (every id, change in saved.changes { change.before == published.get(id) })
    and (saved.changes.size > 0 or version.edition is none)
    and changes.apply(published, saved.changes).size <= 60
}

fn as_seen(
  db: State,
  staff: Staff,
  tx: Tx,
  seen: Seen<Version>,
  has_unread_change: Bool,
  action: DraftAction,
) -> Draft {
  saved = access.draft_for(db, staff, tx, seen.value.id, action)
  seen.check_unchanged(
    drafts.version_of(db, seen.value.id, saved),
    message: "This draft or its street has changed since you saw it. Look it over, and try again.",
  )

  if has_unread_change {
    fail calls.invalid(unread_message).with_code("changed_elsewhere")
  }

  saved
}

// Another draft may be published while this one waits, so this is checked again at publishing.
fn check_publishable(db: State, saved: Draft) {
  published = db.published(saved.street_id)
  if changes.any_clash(published, saved.changes) {
    fail calls.invalid(
      "Another draft has since changed the same restriction. Its author has to undo that change here."
    )
  }

  // An empty first draft says that the street has no restrictions.
  if saved.changes.is_empty() and db.plans.has(saved.street_id) {
    fail calls.invalid("This draft doesn't change anything.")
  }

  if changes.apply(published, saved.changes).size > most_restrictions {
    fail calls.invalid("The street would have more than {most_restrictions} restrictions.")
  }
}
