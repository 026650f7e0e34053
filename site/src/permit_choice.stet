// A driver's permit as a select or an address holds it, which is its code or else `no_permit`.
import ../../share/permit { Permit }
import ../../src/search { PermitChoice }

// No code is in lower case.
pub const no_permit = "none"

pub fn held(choice: Str) -> Str? {
  if choice == no_permit { none } else { choice }
}

// An address that names no permit is a search with the user's usual one.
pub fn from_address(permit: Text?) -> PermitChoice {
  :chosen(held(permit else return :usual).map(it => Text(it)))
}

pub view PermitOptions(permits: [Permit]) {
  <option value={no_permit}>"No permit"</option>
  for permit in permits {
    <option value={permit.code}>"{permit.code} · {permit.name}"</option>
  }
}
