// A driver's question: where may this permit park for this stay? It's answered from published plans
// alone, even for staff. src/trial.stet asks the same question of a draft.
import server/backend { Now, User }
import ../share/clock { CalendarMinute, ClockChange, Minute, Period, minutes_per_day }
import ../share/counting { Visit }
import ../share/notes
import ../share/stay { Spot }
import ./access
import ./london
import ./state { State }
import ./stays
import ./street_answers { StreetAnswers, Verdicts, is_in_guide }
import ./streets

// `streets` has only the best few, and the totals count them all.
pub data Found { streets: List<StreetAnswers>, searched: Int, with_space: Int, meters: Int }

// A mistake isn't a refusal, so that the form stays on the screen to be put right.
pub type Outcome = found(Found) | mistake(Text)

pub type PermitChoice = usual | chosen(Text?)

pub data Search {
  permit: Text?,
  stay: Period,
  now: Minute,
  outcome: Outcome,
  clock_change: ClockChange?,  // for wording a time to move by, which may fall in its hour
}

const longest_stay_in_days = 31
const most_shown = 20

// `leaving` names the saved stay that the user wants somewhere else for.
export query find(
  user: User?,
  db: State,
  now: Now,
  choice: PermitChoice,
  start: CalendarMinute?,
  end: CalendarMinute?,
  street_name: Text,
  leaving: Spot? = none,
) -> Search by anyone {
  // It answers the question that was asked, unless that has a mistake.
  claim succeeds
    and (if choice is :chosen(code) { result.permit == code })
    and (if start is some(entered) { result.stay.start == entered })
    and (if end is some(entered) { result.stay.end == entered })
    and (result.outcome is :found(_))
      == (mistake_in(db, result.permit, result.stay, result.now) is none)

  claim if succeeds and result.outcome is :found(found) {
    result.stay.start < result.stay.end and every street in found.streets {
      street.is_true_to(
        db,
        result.permit,
        london.visit(result.stay),
        once_begun(db, user, now, leaving),
      )
    }
  }

  claim if succeeds and result.outcome is :found(found) {
    every street in found.streets {
      is_as_if_alone(
        street,
        db,
        result.permit,
        london.visit(result.stay),
        once_begun(db, user, now, leaving),
      )
    }
  }

  claim if succeeds and result.outcome is :found(found) { found.is_complete(db, street_name) }

  claim if succeeds and result.outcome is :found(found) {
    every street in found.streets {
      notes.are_given(street.answers, db.published(street.id).values(), london.visit(result.stay))
    }
  }

  // The harm to avoid is a fine for staying put, on being offered the curb that the car is on.
  claim if succeeds and result.outcome is :found(found) and user is some(driver) {
    every stay in stays.stays_of(db, driver.id) {
      if leaving == stay.spot() and stay.start <= result.now {
        every street in found.streets { not street.offers_any_of(stay.spot()) }
      }
    }
  }

  Search.of(user, db, now, choice, start, end, (permit, visit) => {
    search_the_guide(db, street_name, permit, visit, once_begun(db, user, now, leaving))
  })
}

// `leaving` only counts once it names a saved stay of theirs that has begun. Its car may then be
// there, and wouldn't be newly arrived.
fn once_begun(db: State, user: User?, now: Moment, leaving: Spot?) -> Spot? {
  spec is_under_way = user is some(driver) and any stay in stays.stays_of(db, driver.id) {
    leaving == stay.spot() and london.visit(stay.period()).arrival <= london.minute_at(now)
  }

  claim if is_under_way { result == leaving } else { result is none }

  if leaving is none { return none }
  saved = access.resident(db, try user).stays.filter(it => leaving == it.spot())
  has_begun = saved.any(it => london.visit(it.period()).arrival <= london.minute_at(now))
  if has_begun { leaving } else { none }
}

// With no times, it answers for the next two hours. `look` isn't called if there's a mistake.
pub fn Search.of(
  user: User?,
  db: State,
  now: Moment,
  choice: PermitChoice,
  start: CalendarMinute?,
  end: CalendarMinute?,
  look: fn(Str?, Visit) -> Found,
) -> Search {
  permit: Text? = match choice {
    :usual => access.usual_permit(db, user)
    :chosen(code) => code
  }

  soon = two_hours_from(now)
  minute = soon.start
  stay = Period { start: start else soon.start, end: end else soon.end }
  if mistake_in(db, permit, stay, minute) is some(message) {
    return Search { permit, stay, now: minute, outcome: :mistake(message), clock_change: none }
  }

  visit = london.visit(stay)
  found = look(permit, visit)
  Search { permit, stay, now: minute, outcome: :found(found), clock_change: visit.clock_change }
}

// The page can't add the two hours itself, since the clocks may change in them.
export query next_two_hours(_user: User?, now: Now) -> Period by anyone { two_hours_from(now) }

fn two_hours_from(now: Moment) -> Period {
  Period { start: london.minute_at(now), end: london.minute_at(now + 2h) }
}

pub fn mistake_in(db: State, permit: Str?, stay: Period, now: Minute) -> Text? {
  claim (result is none)
    == ((if permit is some(code) { db.permits.row(code) is not none })
      and stay.start < stay.end <= stay.start + 31 * 24 * 60
      and london.minutes_passed(stay).end > now
      and not london.is_skipped(stay.start)
      and not london.is_skipped(stay.end))

  if permit is some(code) and not db.permits.has(code) { return "That permit isn't in the guide." }
  if stay.end <= stay.start { return "You have to leave after you arrive." }
  if london.minutes_passed(stay).end <= now { return "That stay is already over." }
  if stay.end - stay.start > longest_stay_in_days * minutes_per_day {
    return "A stay can last up to {longest_stay_in_days} days."
  }

  if london.is_skipped(stay.start) or london.is_skipped(stay.end) {
    return "The clocks go forward that night, and skip the time that you entered."
  }

  none
}

fn search_the_guide(db: State, name: Str, permit: Str?, visit: Visit, leaving: Spot?) -> Found {
  claim every street in result.streets {
    street.is_true_to(db, permit, visit, leaving)
      and notes.are_given(street.answers, db.published(street.id).values(), visit)
  }

  claim every street in result.streets { is_as_if_alone(street, db, permit, visit, leaving) }
  claim if leaving is some(spot) {
    every street in result.streets { not street.offers_any_of(spot) }
  }

  claim result.is_complete(db, name)

  named = streets.with_name(db, name)
  searched = named.filter_map(id => search_one_street(db, id, permit, visit, leaving))
  prove every it in searched {
    identical(search_one_street(db, it.street.id, permit, visit, leaving), some(it))
  }

  Found.of(searched)
}

fn search_one_street(db: State, id: Str, permit: Str?, visit: Visit, leaving: Spot?) -> Verdicts? {
  claim (result is not none) == is_in_guide(db, id)
  claim if result is some(it) {
    it.street.id == id
      and it.with_notes().is_true_to(db, permit, visit, leaving)
      and notes.are_given(it.with_notes().answers, db.published(id).values(), visit)
  }

  claim if result is some(it) and leaving is some(spot) { not it.with_notes().offers_any_of(spot) }

  (try Verdicts.as_published(db, id, permit, visit)).leaving(leaving)
}

// Counts all these streets, and shows those with the most room.
pub fn Found.of(take all: List<Verdicts>) -> Found {
  claim every street in result.streets {
    any it in old all { identical(it.with_notes(), street) }
  }

  claim result.streets.size == 20 or every it in old all {
    any street in result.streets { street.id == it.street.id }
  }

  all.sort_by(it => (-it.meters_offered(), streets.sort_key(it.street.details)))
  Found {
    streets: all[..min(all.size, most_shown)].map(it => it.with_notes()),
    searched: all.size,
    with_space: all.count(it => it.meters_offered() > 0),
    meters: all.sum(it => it.meters_offered()),
  }
}

// A street's answers are exactly these, whichever other streets are searched.
spec fn is_as_if_alone(
  street: StreetAnswers,
  db: State,
  permit: Str?,
  visit: Visit,
  leaving: Spot?,
) -> Bool {
  search_one_street(db, street.id, permit, visit, leaving)?.with_notes() == street
}

// A street with that name is only left out if it isn't in the guide, or if 20 others are shown.
spec fn Found.is_complete(self, db: State, name: Str) -> Bool {
  @streets.size == 20 or every id: Text {
    if is_in_guide(db, id) and streets.is_named(db, id, name) {
      any it in @streets { it.id == id }
    }
  }
}
