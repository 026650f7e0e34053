// A driver's question: where may this permit park for this stay? It's answered from published plans
// alone, even for staff. src/trial.stet asks the same question of a draft.
import server/backend { Now, User }
import ../share/clock { CalendarMinute, ClockChange, Minute, Period, minutes_per_day }
import ../share/counting { Visit }
import ../share/notes
import ../share/parking { Answer }
import ../share/restriction { Restriction, Span }
import ../share/stay { Spot }
import ../share/street { Details, Length }
import ./access
import ./london
import ./state { State, Street }
import ./stays
import ./streets

pub data StreetAnswers { key id: Text, details: Details, length: Length, answers: List<Answer> }

// `streets` has only the best few, and the totals count them all.
pub data Found { streets: List<StreetAnswers>, searched: Int, with_space: Int, meters: Int }

// A mistake isn't a refusal, so that the form stays on the screen to be put right.
pub type Outcome = found(Found) | mistake(Text)

pub type PermitChoice = usual | chosen(Text?)

pub data Search {
  permit: Text?,
  stay: Period,
  now: Minute,
  outcome: Outcome,
  clock_change: ClockChange?,  // for wording a time to move by, which may fall in its hour
}

const longest_stay_in_days = 31
const most_shown = 20

// `leaving` names the saved stay that the user wants somewhere else for.
export query find(
  user: User?,
  db: State,
  now: Now,
  choice: PermitChoice,
  start: CalendarMinute?,
  end: CalendarMinute?,
  street_name: Text,
  leaving: Spot? = none,
) -> Search by anyone {
  spec left = spot_to_leave(db, user, leaving, now)

  // It answers the question that was asked, unless that has a mistake.
  claim succeeds
    and (if choice is :chosen(code) { result.permit == code })
    and (if start is some(entered) { result.stay.start == entered })
    and (if end is some(entered) { result.stay.end == entered })
    and (result.outcome is :found(_))
      == (mistake_in(db, result.permit, result.stay, result.now) is none)

  claim if succeeds and result.outcome is :found(found) {
    result.stay.start < result.stay.end and every street in found.streets {
      street.is_true_to(db, result.permit, london.visit(result.stay), meters_on(street.id, left))
    }
  }

  claim if succeeds and result.outcome is :found(found) {
    every street in found.streets {
      street.is_as_found(db, result.permit, london.visit(result.stay), left)
    }
  }

  claim if succeeds and result.outcome is :found(found) { found.is_complete(db, street_name) }

  claim if succeeds and result.outcome is :found(found) {
    every street in found.streets {
      notes.are_given(street.answers, db.published(street.id).values(), london.visit(result.stay))
    }
  }

  // The harm to avoid is a fine for staying put, on being offered the curb that the car is on.
  claim if succeeds and result.outcome is :found(found) and user is some(driver) {
    every stay in stays.stays_of(db, driver.id) {
      if leaving == stay.spot() and stay.start <= result.now {
        every street in found.streets { not street.offers_any_of(stay.spot()) }
      }
    }
  }

  to_leave = spot_to_leave(db, user, leaving, now)
  answer(
    user,
    db,
    now,
    choice,
    start,
    end,
    (permit, visit) => on_streets(db, permit, visit, street_name, to_leave),
  )
}

// Once a saved stay has begun, its car may be there, and wouldn't be newly arrived.
fn spot_to_leave(db: State, user: User?, leaving: Spot?, now: Moment) -> Spot? {
  spec is_under_way = user is some(driver) and any stay in stays.stays_of(db, driver.id) {
    leaving == stay.spot() and london.visit(stay.period()).arrival <= london.minute_at(now)
  }

  claim if is_under_way { result == leaving } else { result is none }

  spot = try leaving
  saved = access.resident(db, try user).stays.filter(it => it.spot() == spot)
  has_begun = saved.any(it => london.visit(it.period()).arrival <= london.minute_at(now))
  if has_begun { spot } else { none }
}

fn meters_on(street_id: Str, spot: Spot?) -> Span? {
  if spot is some(it) and it.street_id == street_id { it.span } else { none }
}

// With no times, it answers for the next two hours. `look` isn't called if there's a mistake.
pub fn answer(
  user: User?,
  db: State,
  now: Moment,
  choice: PermitChoice,
  start: CalendarMinute?,
  end: CalendarMinute?,
  look: fn(Str?, Visit) -> Found,
) -> Search {
  permit: Text? = match choice {
    :usual => access.usual_permit(db, user)
    :chosen(code) => code
  }

  soon = two_hours_from(now)
  minute = soon.start
  stay = Period { start: start else soon.start, end: end else soon.end }
  if mistake_in(db, permit, stay, minute) is some(message) {
    return Search { permit, stay, now: minute, outcome: :mistake(message), clock_change: none }
  }

  visit = london.visit(stay)
  found = look(permit, visit)
  Search { permit, stay, now: minute, outcome: :found(found), clock_change: visit.clock_change }
}

// The page can't add the two hours itself, since the clocks may change in them.
export query next_two_hours(_user: User?, now: Now) -> Period by anyone { two_hours_from(now) }

fn two_hours_from(now: Moment) -> Period {
  Period { start: london.minute_at(now), end: london.minute_at(now + 2h) }
}

pub fn mistake_in(db: State, permit: Str?, stay: Period, now: Minute) -> Text? {
  claim (result is none)
    == ((if permit is some(code) { db.permits.row(code) is not none })
      and stay.start < stay.end <= stay.start + 31 * 24 * 60
      and london.minutes_passed(stay).end > now
      and not london.is_skipped(stay.start)
      and not london.is_skipped(stay.end))

  if permit is some(code) and not db.permits.has(code) { return "That permit isn't in the guide." }
  if stay.end <= stay.start { return "You have to leave after you arrive." }
  if london.minutes_passed(stay).end <= now { return "That stay is already over." }
  if stay.end - stay.start > longest_stay_in_days * minutes_per_day {
    return "A stay can last up to {longest_stay_in_days} days."
  }

  if london.is_skipped(stay.start) or london.is_skipped(stay.end) {
    return "The clocks go forward that night, and skip the time that you entered."
  }

  none
}

fn on_streets(db: State, permit: Str?, visit: Visit, name: Str, left: Spot?) -> Found {
  claim every street in result.streets {
    street.is_true_to(db, permit, visit, meters_on(street.id, left))
      and notes.are_given(street.answers, db.published(street.id).values(), visit)
  }

  claim every street in result.streets { street.is_as_found(db, permit, visit, left) }
  claim if left is some(spot) {
    every street in result.streets { not street.offers_any_of(spot) }
  }

  claim result.is_complete(db, name)

  // Notes take time to find, so only the streets that are shown get them.
  found = best_streets(db, permit, visit, name, left)
  shown = found.streets.map(it => it.with_notes(db.published(it.id).values(), visit))
  prove every i in 0..shown.size { shown[i].id == found.streets[i].id }
  Found { ..found, streets: shown }
}

fn best_streets(db: State, permit: Str?, visit: Visit, name: Str, left: Spot?) -> Found {
  claim every street in result.streets { for_driver(db, street.id, permit, visit, left) == street }
  claim result.is_complete(db, name)

  Found.of(streets.with_name(db, name).filter_map(id => for_driver(db, id, permit, visit, left)))
}

pub fn Found.of(all: [StreetAnswers]) -> Found {
  best_first =
    all.sorted_by(it => (-parking.meters_offered(it.answers), streets.sort_key(it.details)))
  Found {
    streets: best_first[..min(all.size, most_shown)],
    searched: all.size,
    with_space: all.count(it => parking.meters_offered(it.answers) > 0),
    meters: all.sum(it => parking.meters_offered(it.answers)),
  }
}

pub fn for_driver(db: State, id: Str, permit: Str?, visit: Visit, left: Spot?) -> StreetAnswers? {
  claim (result is not none) == is_in_guide(db, id)
  claim if result is some(it) {
    it.id == id and it.is_true_to(db, permit, visit, meters_on(id, left))
  }

  claim if result is some(it) and left is some(spot) { not it.offers_any_of(spot) }

  var street = try on_street(db, id, permit, visit)
  if meters_on(id, left) is some(span) { street.answers = parking.leaving(street.answers, span) }
  street
}

pub fn on_street(db: State, id: Str, permit: Str?, visit: Visit) -> StreetAnswers? {
  claim (result is not none) == is_in_guide(db, id)
  claim if result is some(it) { it.id == id and it.is_true_to(db, permit, visit, none) }

  street = try access.public_street(db, id)
  StreetAnswers.of(id, street, db.published(id).values(), permit, visit)
}

pub fn StreetAnswers.of(
  id: Str,
  street: Street,
  restrictions: [Restriction],
  permit: Str?,
  visit: Visit,
) -> StreetAnswers {
  answers = parking.answers(street.length, restrictions, permit, visit)
  StreetAnswers { id, details: street.details, length: street.length, answers }
}

// This comes last, once the answers have been cut to their meters.
pub fn StreetAnswers.with_notes(self, restrictions: [Restriction], visit: Visit) -> StreetAnswers {
  StreetAnswers { ..self, answers: notes.added_to(@answers, restrictions, visit) }
}

pub spec fn is_in_guide(db: State, id: Str) -> Bool {
  db.plans.row(id) is not none and db.streets.row(id)?.details.is_hidden == false
}

// These are the answers for every meter of a street that's in the guide, by its published rules.
pub spec fn StreetAnswers.is_true_to(
  self,
  db: State,
  permit: Str?,
  visit: Visit,
  left: Span?,
) -> Bool {
  db.streets.row(@id) is some(street)
    and db.plans.row(@id) is some(plan)
    and not street.details.is_hidden
    and @details == street.details
    and @length == street.length
    and parking.tile(@answers, 0, street.length)
    and parking.are_true(@answers, plan.restrictions.values(), permit, visit, left)
}

// A street's answers are exactly these, whichever other streets are searched.
spec fn StreetAnswers.is_as_found(
  self,
  db: State,
  permit: Str?,
  visit: Visit,
  left: Spot?,
) -> Bool {
  for_driver(db, @id, permit, visit, left) is some(it)
    and it.with_notes(db.published(@id).values(), visit) == self
}

// A street with that name is only left out if it isn't in the guide, or if 20 others are shown.
spec fn Found.is_complete(self, db: State, name: Str) -> Bool {
  @streets.size == 20 or every id: Text {
    if is_in_guide(db, id) and streets.is_named(db, id, name) {
      any it in @streets { it.id == id }
    }
  }
}

spec fn StreetAnswers.offers_any_of(self, spot: Spot) -> Bool {
  @id == spot.street_id
    and any it in @answers { it.verdict is :offered(_) and it.span.overlaps(spot.span) }
}
