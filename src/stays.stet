// A resident's usual permit, and the stays that they've saved. A stay is checked against the
// published rules each time that it's shown, so a new suspension is noticed.
import calls
import server/backend { Now, Tx, User }
import ../share/clock { Minute, Period }
import ../share/parking
import ../share/permit { PermitCode }
import ../share/stay { Stay }
import ./access
import ./london
import ./search { StreetAnswers }
import ./state { State }

// `street` has only the answers for the stay's meters. It's none if the street has been hidden.
pub data CheckedStay { stay: Stay, street: StreetAnswers?, is_allowed: Bool }

pub data MyStays { stays: List<CheckedStay>, now: Minute }

const most_stays = 30

// The stays that aren't over, soonest first.
export query mine(user: User, db: State, now: Now) -> MyStays {
  minute = london.minute_at(now)
  stays = to_come(access.resident(db, user).stays, minute).sorted_by(it => it.start)
  MyStays { stays: stays.map(it => checked(db, it, minute)), now: minute }
}

// This is none for a visitor.
export query saved(user: User?, db: State) -> List<Stay>? by anyone {
  access.resident(db, try user).stays
}

export mutation save(user: User, edit db: State, edit tx: Tx, stay: Stay) {
  now = london.minute_at(tx.now)
  if search.mistake_in(db, stay.permit, stay.period(), now) is some(message) {
    fail calls.invalid(message)
  }

  if not checked(db, stay, now).is_allowed {
    fail calls.invalid("That stretch isn't offered for the whole stay any more. Search again.")
  }

  var resident = access.resident(db, user)
  resident.stays = to_come(resident.stays, now).filter(it => it != stay) + [stay]
  if resident.stays.size > most_stays {
    fail calls.invalid("You can save {most_stays} stays. Remove one first.")
  }

  db.save_resident(user.id, resident)
}

export mutation remove(user: User, edit db: State, stay: Stay) {
  var resident = access.resident(db, user)
  resident.stays.retain(it => it != stay)
  db.save_resident(user.id, resident)
}

export query usual_permit(user: User?, db: State) -> PermitCode? by anyone {
  access.usual_permit(db, user)
}

export mutation set_usual_permit(user: User, edit db: State, permit: PermitCode?) {
  if permit is some(code) and not db.permits.has(code) {
    fail calls.invalid("That permit isn't in the guide.")
  }

  var resident = access.resident(db, user)
  resident.usual_permit = permit
  db.save_resident(user.id, resident)
}

fn to_come(stays: [Stay], now: Minute) -> List<Stay> {
  stays.filter(it => london.minutes_passed(it.period()).end > now)
}

// Minutes that have passed can no longer earn a fine, so only the rest of the stay is checked.
fn checked(db: State, stay: Stay, now: Minute) -> CheckedStay {
  rest = london.minutes_passed(Period { start: max(stay.start, now), end: stay.end })
  var street = search.on_street(db, stay.street_id, stay.permit, rest)
    else return CheckedStay { stay, street: none, is_allowed: false }
  street.answers = parking.within(street.answers, stay.span)
  CheckedStay {
    stay,
    is_allowed: parking.meters_offered(street.answers) == stay.span.length(),
    street,
  }
}
