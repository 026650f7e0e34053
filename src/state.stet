// What the server saves, and the rules that it follows. Rows are held in memory, and each change is
// synced to a log on disk before the reply is sent.
import server/members
import server/private_rows { Private }
import server/saved_state
import server/store
import ../share/changes { Restrictions }
import ../share/permit { Permit, PermitCode }
import ../share/stay { Stay }
import ../share/street { Details, Length }
import ./draft { Draft }
import ./roles { Role }
import ./rules { Actor }

// A form shows the message that follows each `where`.
pub type UserName = Text
  where not it.is_blank() and it.char_count() <= 100, "Enter a name of up to 100 characters."

pub data Street { details: Details, length: Length }

// This bounds the work of answering for one street.
pub const most_restrictions = 60

// A street's published restrictions, which are all that residents' answers come from.
pub data Plan { restrictions: Restrictions, draft_id: Text, published_at: Moment }

// Stays tell where someone's car will be, so only they can read this.
pub data Resident { usual_permit: PermitCode? = none, stays: List<Stay> = [] }

pub data DraftIndexes {
  street: store.Index<Text>,
  open: store.Index<Text>,  // by stage
  published_at: store.Index<Moment>,
}

pub DraftIndexes is store.Indexes<Text, Private<Draft>> {
  fn add_keys(edit self, _id: Text, stored: Private<Draft>) {
    saved = stored.read_for_index(@street)
    @street.add(saved.street_id)
    match saved.stage {
      :drafting | :sent_back(_) => @open.add("with its author")
      :submitted => @open.add(submitted_key)
      :published(_) => @published_at.add(saved.saved_at)
    }
  }
}

pub const submitted_key = "submitted"

// Drafts belong to the office, and not to one person.
pub const office = "office"

pub type State {
  // By user id. Show these to others, and not email addresses.
  pub names: store.Table<Text, UserName> = store.Table(),
  pub permits: store.Table<Text, Permit> = store.Table(),  // by code
  pub streets: store.Table<Text, Street> = store.Table(),  // by id
  pub plans: store.Table<Text, Plan> = store.Table(),      // by street id
  pub drafts: store.Table<Text, Private<Draft>, store.InMemory, DraftIndexes> = store.Table(),
  pub residents: store.Table<Text, Private<Resident>> = store.Table(),  // by user id
}

pub State is store.Tables

pub fn State.published(self, street_id: Str) -> Restrictions {
  @plans.get(street_id)?.restrictions else Restrictions()
}

// These two are for claims, which may look inside any row.
pub spec fn State.draft(self, id: Str) -> Draft? {
  @drafts.row(id)?.read(private_rows.read_as(office))
}

pub spec fn State.resident(self, user_id: Str) -> Resident? {
  @residents.row(user_id)?.read(private_rows.read_as(user_id))
}

pub fn State.add_draft(edit self, id: Str, new: Draft, now: Moment) {
  @drafts.insert(id, Private(office, Draft { ..new, saved_at: now }))
}

pub fn State.save_draft(edit self, id: Str, saved: Draft, now: Moment) {
  @drafts.put(id, Private(office, Draft { ..saved, revision: saved.revision + 1, saved_at: now }))
}

pub fn State.save_resident(edit self, user_id: Str, saved: Resident) {
  claim identical(@resident(user_id), some(saved))

  @residents.put(user_id, Private(user_id, saved))
}

pub const database = saved_state.Database<State>.new()

// Users sign in with an email address that they've shown is theirs. Their session is in a cookie.
pub const store_options: saved_state.Options = saved_state.Options {
  members: members.Options {
    token_transport: :cookie,
    names: :confirmed_emails,
    // So that a manager who leaves can be removed by another.
    top_role: Role.manager.rank(),
  },
}

pub State is saved_state.Stored {
  keeps_members = true
  keeps_jobs = true
  staff_role = Role.officer.rank()  // The lowest rank for an export that takes `Staff`.

  // This runs after every change, whichever mutation, job or sign-up made it. If a rule is broken,
  // nothing is saved.
  fn rules(before: State, after: State, edit tx: saved_state.Tx) {
    // A new table has to be listed here, as a reminder that it needs a rule.
    State { names: _, permits: _, streets: _, plans: _, drafts: _, residents: _ } = after
    actor = Actor { id: tx.user_id, rank: tx.role }
    reader = private_rows.read_as(office)

    names_kept = tx.keeps_rule(
      "only a manager can set someone else's name",
      rules.for_names(before, after, actor),
    )
    proved require names_kept

    stays_kept = tx.keeps_rule(
      "nobody changes someone else's stays or usual permit",
      rules.for_residents(before, after, actor),
    )
    proved require stays_kept

    permits_kept = tx.keeps_rule(
      "only a manager changes permits, and none is removed",
      rules.for_permits(before, after, actor),
    )
    proved require permits_kept

    streets_kept = tx.keeps_rule(
      "only a manager changes a street, which keeps its length",
      rules.for_streets(before, after, actor),
    )
    proved require streets_kept

    drafts_kept = tx.keeps_rule(
      "a draft only takes the steps that its author or a manager may",
      rules.for_drafts(before, after, actor, reader),
    )
    proved require drafts_kept

    revisions_kept = tx.keeps_rule(
      "each change to a draft raises its revision",
      rules.for_revisions(before, after, reader),
    )
    proved require revisions_kept

    remembered_kept = tx.keeps_rule(
      "a draft remembers each restriction as it was when the draft first changed it",
      rules.for_remembered(before, after, reader),
    )
    proved require remembered_kept

    plans_kept = tx.keeps_rule(
      "a street's rules change only as a manager publishes a submitted draft",
      rules.for_plans(before, after, actor, reader),
    )
    proved require plans_kept

    publications_kept = tx.keeps_rule(
      "a published draft has changed its street, and records what it replaced, when and by whom",
      rules.for_publications(before, after, actor, tx.now, reader),
    )
    proved require publications_kept
  }
}
