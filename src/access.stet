// Who may do what. Queries and mutations ask these functions, and don't test the user themselves.
import calls
import server/backend { Staff, User }
import ./roles { Role }
import ./state { State, Street }

fn is_staff(user: User?) -> Bool { user is some(member) and member.role >= Role.officer.rank() }

pub fn is_manager(rank: Int) -> Bool { rank >= Role.manager.rank() }

pub fn check_manager(rank: Int) {
  if not is_manager(rank) { fail calls.forbidden("Only a manager can do that.") }
}

// ## Streets

pub fn may_see_street(db: State, user: User?, id: Str) -> Bool {
  is_staff(user) and db.streets.has(id)
}

pub fn street(db: State, user: User?, id: Str) -> Street {
  if may_see_street(db, user, id) and db.streets.get(id) is some(saved) { return saved }
  fail calls.not_found("That street isn't in the guide.")
}

pub fn any_street(db: State, _staff: Staff, id: Str) -> Street {
  db.streets.get(id) else fail calls.not_found("That street isn't in the guide.")
}
