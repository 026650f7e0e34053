// A search that staff try against a draft, to see what drivers would be told once it's published.
import calls { Seen }
import server/backend { Now, Staff, Tx, User }
import ../share/changes
import ../share/clock { CalendarMinute }
import ../share/notes
import ../share/parking
import ./access
import ./draft { Draft }
import ./drafts { ShownDraft, Version }
import ./london
import ./review
import ./search { Found, PermitChoice, Search }
import ./state { State }
import ./street_answers { StreetAnswers, Verdicts }

pub data Trial { draft: ShownDraft, search: Search }

const clash_message = "This draft can't be published as it is, so there are no answers. Another draft has since changed the same restriction."

// It answers for the draft's street alone, whether or not that's in the guide.
export query find(
  staff: Staff,
  db: State,
  now: Now,
  id: Text,
  choice: PermitChoice,
  start: CalendarMinute?,
  end: CalendarMinute?,
) -> Trial {
  claim succeeds
    == (db.draft(id) is some(it)
      and not it.is_published()
      and db.streets.row(it.street_id) is not none)

  // It answers the question that was asked, unless that has a mistake or the draft has a clash.
  claim if succeeds and db.draft(id) is some(it) {
    (if choice is :chosen(code) { result.search.permit == code })
      and (if start is some(entered) { result.search.stay.start == entered })
      and (if end is some(entered) { result.search.stay.end == entered })
      and (result.search.outcome is :found(_))
        == (search.mistake_in(db, result.search.permit, result.search.stay, result.search.now)
            is none
          and every key, change in it.changes {
            change.before == db.published(it.street_id).get(key)
          })
  }

  claim if succeeds and result.search.outcome is :found(found) {
    db.draft(id) is some(it)
      and found.streets.size == 1
      and is_true_to(found.streets[0], db, it, result.search)
  }

  saved = access.open_draft(db, staff, id)
  street = access.any_street(db, staff, saved.street_id)
  published = db.published(saved.street_id)
  proposed = changes.apply(published, saved.changes).values()
  var tried = Search.of(User.of_staff(staff), db, now, choice, start, end, (permit, visit) => {
    Found.of([Verdicts.by_restrictions(saved.street_id, street, proposed, permit, visit)])
  })

  if changes.any_clash(published, saved.changes) { tried.outcome = :mistake(clash_message) }
  Trial { draft: drafts.one(staff, db, now, id), search: tried }
}

// These are the answers for every meter of the draft's street, by its published rules with the
// draft's changes.
spec fn is_true_to(it: StreetAnswers, db: State, saved: Draft, asked: Search) -> Bool {
  proposed = changes.apply(db.published(saved.street_id), saved.changes).values()
  it.id == saved.street_id
    and db.streets.row(it.id) is some(street)
    and it.details == street.details
    and it.length == street.length
    and it
      == Verdicts.by_restrictions(it.id, street, proposed, asked.permit, london.visit(asked.stay))
        .with_notes()
    and parking.tile(it.answers, 0, street.length)
    and parking.are_true(it.answers, proposed, asked.permit, london.visit(asked.stay), none)
    and notes.are_given(it.answers, proposed, london.visit(asked.stay))
}

// The harm to avoid is publishing on the strength of an answer that drivers then don't get. Nothing
// calls this. It tries a draft, publishes it, and asks the front page the same question.
pub fn drivers_get_what_was_tried(
  edit db: State,
  staff: Staff,
  edit tx: Tx,
  seen: Seen<Version>,
  now: Now,
  choice: PermitChoice,
  start: CalendarMinute?,
  end: CalendarMinute?,
  street_name: Text,
) -> ProofOnly<Bool> fails nothing {
  claim result

  trial = find(staff, db, now, seen.value.id, choice, start, end) catch _ {
    return proof_only(true)
  }

  review.publish(staff, edit db, edit tx, seen) catch _ { return proof_only(true) }
  real = search.find(User.of_staff(staff), db, now, choice, start, end, street_name) catch _ {
    return proof_only(false)
  }

  prove real.permit == trial.search.permit
    and real.stay == trial.search.stay
    and real.now == trial.search.now
  match (trial.search.outcome, real.outcome) {
    (:found(tried), :found(found)) => {
      street = tried.streets[0]
      prove if Verdicts.as_published(db, street.id, real.permit, london.visit(real.stay))
          is some(it) {
        it.with_notes() == street
      }

      proof_only(found.streets.all(it => it.id != street.id or it == street))
    }
    (:mistake(_), :mistake(_)) => proof_only(true)
    else => proof_only(false)
  }
}
