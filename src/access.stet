// Who may do what. Queries and mutations ask these functions, and don't test the user themselves.
import calls
import server/backend { Staff, Tx, User }
import server/private_rows
import ../share/permit { PermitCode }
import ./draft { Draft }
import ./roles { Role }
import ./state { Resident, State, Street }

fn is_staff(user: User?) -> Bool { user is some(member) and member.role >= Role.officer.rank() }

pub fn is_manager(rank: Int) -> Bool { rank >= Role.manager.rank() }

pub fn check_manager(rank: Int) {
  if not is_manager(rank) { fail calls.forbidden("Only a manager can do that.") }
}

// ## Streets

// Until a street has a plan, its lack of restrictions doesn't mean that anyone may park there.
pub fn public_street(db: State, id: Str) -> Street? {
  saved = try db.streets.get(id)
  if db.plans.has(id) and not saved.details.is_hidden { saved } else { none }
}

pub fn may_see_street(db: State, user: User?, id: Str) -> Bool {
  is_staff(user) or public_street(db, id) is not none
}

pub fn street(db: State, user: User?, id: Str) -> Street {
  if may_see_street(db, user, id) and db.streets.get(id) is some(saved) { return saved }
  fail calls.not_found("That street isn't in the guide.")
}

pub fn any_street(db: State, _staff: Staff, id: Str) -> Street {
  db.streets.get(id) else fail calls.not_found("That street isn't in the guide.")
}

// ## Residents

// Not even a manager can read someone else's.
pub fn resident(db: State, user: User) -> Resident {
  stored = db.residents.get(user.id) else return Resident {}
  stored.read(private_rows.read_as(user.id)) else panic("it's saved under its owner's id")
}

pub fn usual_permit(db: State, user: User?) -> PermitCode? { resident(db, try user).usual_permit }

// ## Drafts

// Every officer and manager may read every draft. Only the server can make a `Staff`.
pub fn draft(db: State, _staff: Staff, id: Str) -> Draft {
  stored = db.drafts.get(id) else fail calls.not_found("That draft has been discarded.")
  stored.read(private_rows.read_as(state.office)) else panic("drafts belong to the office")
}

// A draft that hasn't been published or discarded.
pub fn open_draft(db: State, staff: Staff, id: Str) -> Draft {
  if db.drafts.has(id) {
    saved = draft(db, staff, id)
    if not saved.is_published() { return saved }
  }

  fail calls.not_found("That draft is no longer open.")
}

pub type DraftAction = change | submit | take_back | discard | send_back | publish

// Returns the draft if they may do `action` to it. Otherwise the page shows why they may not.
pub fn draft_for(db: State, staff: Staff, tx: Tx, id: Str, action: DraftAction) -> Draft {
  saved = draft(db, staff, id)
  if draft_refusal(tx.user_id, tx.role, saved, action) is some(reason) {
    fail calls.forbidden(reason)
  }

  saved
}

// The page asks this too, so it offers only what the server would allow.
pub fn draft_refusal(user_id: Str, rank: Int, saved: Draft, action: DraftAction) -> Str? {
  if saved.is_published() { return "That draft has already been published." }
  draft_rules(
    action,
    is_author: saved.author_id == user_id,
    by_manager: is_manager(rank),
    is_submitted: saved.stage is :submitted,
  )
}

// The first row that matches wins.
table draft_rules(
  action: DraftAction,
  is_author: Bool,
  by_manager: Bool,
  is_submitted: Bool,
) -> Str? {
  :change or :submit or :take_back | false | _     | _     => "Only its author can do that."
  :change or :submit               | _     | _     | true  => "It's waiting for a manager. Take it back first."
  :take_back                       | _     | _     | false => "It's no longer waiting for a manager."
  :discard                         | false | false | _     => "Only its author or a manager can do that."
  :send_back or :publish           | _     | false | _     => "Only a manager can do that."
  :send_back or :publish           | _     | _     | false => "It isn't waiting for review. Its author has it."
  _                                | _     | _     | _     => none
}
