// One street's answers for a visit. A search, a tried draft and a saved stay each get its Verdicts,
// narrow those if they need to, and finish with `with_notes`.
import ../share/counting { Visit }
import ../share/notes
import ../share/parking { Answer }
import ../share/restriction { Restriction, Span }
import ../share/stay { Spot }
import ../share/street { Details, Length }
import ./access
import ./state { State, Street }

pub data StreetAnswers { key id: Text, details: Details, length: Length, answers: List<Answer> }

// A street's answers before they have their notes, and what those will be found from. Notes come
// last, since they depend on an answer's meters, and take time to find.
pub type Verdicts {
  pub readonly street: StreetAnswers,
  restrictions: List<Restriction>,
  visit: Visit,
}

// For the whole street, whether or not these restrictions are published.
pub fn Verdicts.by_restrictions(
  id: Str,
  street: Street,
  take restrictions: List<Restriction>,
  permit: Str?,
  visit: Visit,
) -> Verdicts {
  answers = parking.answers(street.length, restrictions, permit, visit)
  Verdicts {
    street: StreetAnswers { id, details: street.details, length: street.length, answers },
    restrictions,
    visit,
  }
}

// This is none if the street isn't in the guide.
pub fn Verdicts.as_published(db: State, id: Str, permit: Str?, visit: Visit) -> Verdicts? {
  claim (result is not none) == is_in_guide(db, id)
  claim if result is some(it) {
    it.street.id == id and it.street.is_true_to(db, permit, visit, none)
  }

  street = try access.public_street(db, id)

  // `db.published` would copy them once more, for every street in a search.
  published = try db.plans.read(id, plan => plan.restrictions.values())
  Verdicts.by_restrictions(id, street, published, permit, visit)
}

// Refuses the spot's meters, if it's on this street.
pub fn Verdicts.leaving(take self, leaving: Spot?) -> Verdicts {
  if leaving?.meters_on(@street.id) is some(span) {
    @street.answers = parking.marked_to_leave(@street.answers, span)
  }

  self
}

// Keeps only the answers for these meters.
pub fn Verdicts.within(take self, span: Span) -> Verdicts {
  @street.answers = parking.within(@street.answers, span)
  self
}

pub fn Verdicts.meters_offered(self) -> Int { parking.meters_offered(@street.answers) }

pub fn Verdicts.with_notes(self) -> StreetAnswers {
  StreetAnswers { ..@street, answers: notes.added_to(@street.answers, @restrictions, @visit) }
}

pub spec fn is_in_guide(db: State, id: Str) -> Bool {
  db.plans.row(id) is not none and db.streets.row(id)?.details.is_hidden == false
}

// These are the answers for every meter of a street that's in the guide, by its published rules.
pub spec fn StreetAnswers.is_true_to(
  self,
  db: State,
  permit: Str?,
  visit: Visit,
  leaving: Spot?,
) -> Bool {
  db.streets.row(@id) is some(street)
    and db.plans.row(@id) is some(plan)
    and not street.details.is_hidden
    and @details == street.details
    and @length == street.length
    and parking.tile(@answers, 0, street.length)
    and parking.are_true(
      @answers,
      plan.restrictions.values(),
      permit,
      visit,
      leaving?.meters_on(@id),
    )
}

pub spec fn StreetAnswers.offers_any_of(self, spot: Spot) -> Bool {
  @id == spot.street_id
    and any it in @answers { it.verdict is :offered(_) and it.span.overlaps(spot.span) }
}
