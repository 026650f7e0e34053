// A search that staff try against a draft, to see what drivers would be told once it's published.
import server/backend { Now, Staff, User }
import ../share/changes
import ../share/clock { CalendarMinute }
import ./access
import ./drafts { ShownDraft }
import ./search { Found, PermitChoice, Search, StreetAnswers }
import ./state { State }

pub data Trial { draft: ShownDraft, search: Search }

const clash_message = "This draft can't be published as it is, so there are no answers. Another draft has since changed the same restriction."

// It answers for the draft's street alone, whether or not that's in the guide.
export query find(
  staff: Staff,
  db: State,
  now: Now,
  id: Text,
  choice: PermitChoice,
  start: CalendarMinute?,
  end: CalendarMinute?,
) -> Trial {
  saved = access.open_draft(db, staff, id)
  street = access.any_street(db, staff, saved.street_id)
  published = db.published(saved.street_id)
  proposed = changes.apply(published, saved.changes).values()
  var tried = search.answer(User.of_staff(staff), db, now, choice, start, end, (permit, visit) => {
    Found.of([StreetAnswers.of(saved.street_id, street, proposed, permit, visit)])
  })

  if changes.any_clash(published, saved.changes) { tried.outcome = :mistake(clash_message) }
  Trial { draft: drafts.one(staff, db, now, id), search: tried }
}
