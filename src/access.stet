// Who may do what. Queries and mutations ask these functions, and don't test the user themselves.
import calls
import ./roles { Role }

pub fn is_manager(rank: Int) -> Bool { rank >= Role.manager.rank() }

pub fn check_manager(rank: Int) {
  if not is_manager(rank) { fail calls.forbidden("Only a manager can do that.") }
}
