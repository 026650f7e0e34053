// A resident's usual permit, and the stays that they've saved. A stay is checked against the
// published rules each time that it's shown, so a new suspension is noticed.
import calls
import server/backend { Now, Tx, User }
import ../share/clock { ClockChange, Minute }
import ../share/notes
import ../share/parking
import ../share/permit { PermitCode }
import ../share/stay { Stay }
import ./access
import ./london
import ./search
import ./state { State }
import ./street_answers { StreetAnswers, Verdicts, is_in_guide }

// `street` has only the answers for the stay's meters. It's none if the street has been hidden.
pub data CheckedStay {
  stay: Stay,
  street: StreetAnswers?,
  is_allowed: Bool,
  clock_change: ClockChange?,
}

pub data MyStays { stays: List<CheckedStay>, now: Minute }

const most_stays = 30

// The stays that aren't over, soonest first.
export query mine(user: User, db: State, now: Now) -> MyStays {
  claim if succeeds {
    result.now == london.minute_at(now) and every it in result.stays {
      it.is_true_to(db, result.now) and stays_of(db, user.id).has(it.stay)
    }
  }

  // A stay that's still going on can't drop out of the list, and take its warning with it.
  claim succeeds and every stay in stays_of(db, user.id) {
    if london.minutes_passed(stay.period()).end > result.now {
      any it in result.stays { it.stay == stay }
    }
  }

  minute = london.minute_at(now)
  stays = to_come(access.resident(db, user).stays, minute).sorted_by(it => it.start)
  prove every stay in stays_of(db, user.id) {
    if london.minutes_passed(stay.period()).end > minute { stays.has(stay) }
  }

  shown = stays.map(it => checked(db, it, minute))
  prove every i in 0..stays.size { shown[i].stay == stays[i] }
  MyStays { stays: shown, now: minute }
}

// This is none for a visitor.
export query saved(user: User?, db: State) -> List<Stay>? by anyone {
  access.resident(db, try user).stays
}

export mutation save(user: User, edit db: State, edit tx: Tx, stay: Stay) {
  claim if succeeds {
    is_allowed(old db, stay, london.minute_at(tx.now)) and stays_of(db, user.id).has(stay)
  }

  now = london.minute_at(tx.now)
  if search.mistake_in(db, stay.permit, stay.period(), now) is some(message) {
    fail calls.invalid(message)
  }

  if not checked(db, stay, now).is_allowed {
    fail calls.invalid("That stretch isn't offered for the whole stay any more. Search again.")
  }

  var resident = access.resident(db, user)
  resident.stays = to_come(resident.stays, now).filter(it => it != stay) + [stay]
  if resident.stays.size > most_stays {
    fail calls.invalid("You can save {most_stays} stays. Remove one first.")
  }

  prove resident.stays.has(stay)
  db.save_resident(user.id, resident)
  prove stays_of(db, user.id) == resident.stays
}

export mutation remove(user: User, edit db: State, stay: Stay) {
  var resident = access.resident(db, user)
  resident.stays.retain(it => it != stay)
  db.save_resident(user.id, resident)
}

export query usual_permit(user: User?, db: State) -> PermitCode? by anyone {
  access.usual_permit(db, user)
}

export mutation set_usual_permit(user: User, edit db: State, permit: PermitCode?) {
  if permit is some(code) and not db.permits.has(code) {
    fail calls.invalid("That permit isn't in the guide.")
  }

  var resident = access.resident(db, user)
  resident.usual_permit = permit
  db.save_resident(user.id, resident)
}

pub spec fn stays_of(db: State, user_id: Str) -> [Stay] { db.resident(user_id)?.stays else [] }

// Whether the street is in the guide, and its published rules allow every meter of the stay for
// all that's left of it.
spec fn is_allowed(db: State, stay: Stay, now: Minute) -> Bool {
  is_in_guide(db, stay.street_id)
    and db.streets.row(stay.street_id) is some(street)
    and db.plans.row(stay.street_id) is some(plan)
    and stay.span.end <= street.length
    and every meter in stay.span.start..stay.span.end {
      parking.may_stay(
        plan.restrictions.values(),
        stay.permit,
        meter,
        london.rest_of_visit(stay.period(), now),
      )
    }
}

// The badge is right, and so are the reasons, the times to move by and the notes that are listed
// under it.
spec fn CheckedStay.is_true_to(self, db: State, now: Minute) -> Bool {
  @is_allowed == is_allowed(db, @stay, now) and match @street {
    none => not is_in_guide(db, @stay.street_id)
    some(street) => db.plans.row(@stay.street_id) is some(plan)
      and parking.tile(
        street.answers,
        @stay.span.start,
        street.length.clamp(@stay.span.start, @stay.span.end),
      )
      and parking.are_true(
        street.answers,
        plan.restrictions.values(),
        @stay.permit,
        london.rest_of_visit(@stay.period(), now),
        none,
      )
      and notes.are_given(
        street.answers,
        plan.restrictions.values(),
        london.rest_of_visit(@stay.period(), now),
      )
  }
}

fn to_come(stays: [Stay], now: Minute) -> List<Stay> {
  claim every stay in stays {
    if london.minutes_passed(stay.period()).end > now { result.has(stay) }
  }

  stays.filter(it => london.minutes_passed(it.period()).end > now)
}

fn checked(db: State, stay: Stay, now: Minute) -> CheckedStay {
  claim result.stay == stay and result.is_true_to(db, now)

  rest = london.rest_of_visit(stay.period(), now)
  verdicts = Verdicts.as_published(db, stay.street_id, stay.permit, rest)
    else return CheckedStay { stay, street: none, is_allowed: false, clock_change: none }
  street = verdicts.within(stay.span).with_notes()
  prove notes.are_given(street.answers, db.published(stay.street_id).values(), rest)
  proof parking.all_meters_are_offered_just_if_allowed(
    street.answers,
    stay.span,
    street.length.clamp(stay.span.start, stay.span.end),
    db.published(stay.street_id).values(),
    stay.permit,
    rest,
  )

  CheckedStay {
    stay,
    is_allowed: parking.meters_offered(street.answers) == stay.span.length(),
    street,
    clock_change: rest.clock_change,
  }
}
