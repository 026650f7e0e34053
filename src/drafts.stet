// Drafts as staff see them.
import server/backend { Now, Staff }
import ../share/changes { Changes, Restrictions }
import ../share/clock { Minute }
import ../share/street { Details }
import ./access { DraftAction }
import ./account
import ./draft { Draft, Reason, Title }
import ./london
import ./state { State }
import ./streets { ShownStreet }

pub table Status | label: Str {
  drafting       | "Drafting"
  submitted      | "Awaiting review"
  sent_back      | "Needs changes"
  published      | "Published"
}

// All that a decision about a draft depends on. `edition` is the last draft that was published for
// its street.
pub data Version { key id: Text, revision: Int, edition: Text?, street: Details? }

pub data Summary {
  key id: Text,
  title: Title,
  street: Text,
  author: Text,
  status: Status,
  saved_at: Moment,
}

pub data ShownDraft {
  summary: Summary,
  version: Version,
  street: ShownStreet,
  base: Restrictions,  // What its changes apply to.
  changes: Changes,
  now: Minute,      // A published draft is shown as of when it was published.
  reason: Reason?,  // Why it was sent back.
  publisher: Text?,
  actions: List<DraftAction>,  // What the user may do to it.
}

const recent_count = 20

// Every draft that's still open, and those that were published most recently.
export query list(staff: Staff, db: State) -> List<Summary> {
  recent = db.drafts.all_by(it => it.published_at).reversed().limit(recent_count).keys()
  ids = db.drafts.all_by(it => it.open).keys() + recent
  ids.map(id => summary(db, staff, id))
}

export query count_waiting(_staff: Staff, db: State) -> Int {
  db.drafts.count_by(it => it.open, state.submitted_key)
}

// A street's open drafts and its whole history, newest first.
export query for_street(staff: Staff, db: State, street_id: Text) -> List<Summary> {
  ids = db.drafts.all_with_key(it => it.street, street_id).keys()
  ids.map(id => summary(db, staff, id)).sorted_by(it => it.saved_at).reversed()
}

export query one(staff: Staff, db: State, now: Now, id: Text) -> ShownDraft {
  saved = access.draft(db, staff, id)
  publication = if saved.stage is :published(it) { some(it) } else { none }
  ShownDraft {
    summary: summary(db, staff, id),
    version: version_of(db, id, saved),
    street: streets.shown(db, saved.street_id, access.any_street(db, staff, saved.street_id)),
    base: publication?.replaced else db.published(saved.street_id),
    changes: saved.changes,
    now: london.minute_at(if saved.is_published() { saved.saved_at } else { now }),
    reason: if saved.stage is :sent_back(reason) { reason } else { none },
    publisher: publication.map(it => account.name_of(db, it.manager_id)),
    actions: DraftAction.all.filter(
      action => access.draft_refusal(staff.id, staff.role, saved, action) is none
    ),
  }
}

pub fn version_of(db: State, id: Str, saved: Draft) -> Version {
  Version {
    id,
    revision: saved.revision,
    edition: db.plans.get(saved.street_id)?.draft_id,
    street: db.streets.get(saved.street_id)?.details,
  }
}

fn summary(db: State, staff: Staff, id: Str) -> Summary {
  saved = access.draft(db, staff, id)
  Summary {
    id,
    title: saved.title,
    street: access.any_street(db, staff, saved.street_id).details.name_for_staff(),
    author: account.name_of(db, saved.author_id),
    status: match saved.stage {
      :drafting => :drafting
      :submitted => :submitted
      :sent_back(_) => :sent_back
      :published(_) => :published
    },
    saved_at: saved.saved_at,
  }
}
