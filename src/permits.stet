// The kinds of permit that the council issues.
import calls { Edit }
import server/backend { Staff, User }
import ../share/permit { Permit, PermitCode, PermitName }
import ./access
import ./state { State }

export query list(_user: User?, db: State) -> List<Permit> by anyone { db.permits.all().values() }

export mutation add(staff: Staff, edit db: State, code: PermitCode, name: PermitName) {
  access.check_manager(staff.role)
  if db.permits.has(code) {
    fail calls.invalid("There's already a permit {code}.", field: "code")
  }

  db.permits.insert(code, Permit { code, name })
}

export mutation rename(
  staff: Staff,
  edit db: State,
  code: PermitCode,
  name: Edit<PermitName>,
) -> PermitName {
  access.check_manager(staff.role)
  saved = db.permits.get(code) else fail calls.not_found("There's no permit {code}.")
  new_name = name.over(saved.name)
  db.permits.put(code, Permit { code, name: new_name })
  new_name
}
