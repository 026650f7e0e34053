// What any change to the saved data has to respect, whichever mutation makes it.
import server/private_rows { Reader }
import ../share/changes
import ./draft
import ./roles { Role }
import ./state { State, office }

// Who is making the change.
pub data Actor { id: Text, rank: Int }

fn Actor.is_manager(self) -> Bool { @rank >= Role.manager.rank() }

pub fn for_names(before: State, after: State, actor: Actor) -> Bool {
  actor.is_manager() or after.names.all_changes(before.names, (id, _, _) => id == actor.id)
}

pub fn for_residents(before: State, after: State, actor: Actor) -> Bool {
  after.residents.all_changes(before.residents, (id, _, row) => {
    id == actor.id and (row?.owner else id) == id
  })
}

pub fn for_permits(before: State, after: State, actor: Actor) -> Bool {
  after.permits.all_changes(before.permits, (_, _, permit) => {
    actor.is_manager() and permit is not none
  })
}

pub fn for_streets(before: State, after: State, actor: Actor) -> Bool {
  after.streets.all_changes(before.streets, (_, old_street, new_street) => {
    actor.is_manager()
      and new_street is some(street)
      and (old_street?.length else street.length) == street.length
  })
}

pub fn for_drafts(before: State, after: State, actor: Actor, reader: Reader) -> Bool {
  after.drafts.all_changes(before.drafts, (_, old_row, new_row) => {
    actor.rank >= Role.officer.rank()
      and (new_row?.owner else office) == office
      and draft.is_allowed_step(
        old_row?.read(reader),
        new_row?.read(reader),
        actor.id,
        actor.is_manager(),
      )
  })
}

// A decision names the revision that was seen, so no two versions of a draft may share one.
pub fn for_revisions(before: State, after: State, reader: Reader) -> Bool {
  after.drafts.all_changes(before.drafts, (_, old_row, new_row) => {
    earlier = old_row?.read(reader) else return true
    later = new_row?.read(reader) else return true
    later.revision > earlier.revision
  })
}

// A new draft can only start out with additions, since nobody has been shown a restriction in it.
pub fn for_remembered(before: State, after: State, reader: Reader) -> Bool {
  after.drafts.all_changes(before.drafts, (_, old_row, new_row) => {
    later = new_row?.read(reader) else return true
    earlier = old_row?.read(reader) else return changes.only_adds(later.changes)
    changes.still_remembers(earlier.changes, later.changes, before.published(earlier.street_id))
  })
}

pub fn for_plans(before: State, after: State, actor: Actor, reader: Reader) -> Bool {
  after.plans.all_changes(before.plans, (street_id, _, new_plan) => {
    replaced = before.published(street_id)
    actor.is_manager()
      and new_plan is some(plan)
      and before.drafts.get(plan.draft_id)?.read(reader) is some(reviewed)
      and reviewed.stage is :submitted
      and reviewed.street_id == street_id
      and not changes.any_clash(replaced, reviewed.changes)
      and plan.restrictions == changes.apply(replaced, reviewed.changes)
      and after.drafts.get(plan.draft_id)?.read(reader)?.is_published() == true
  })
}

// The reverse of the rule above. A street's history is drawn from these records.
pub fn for_publications(
  before: State,
  after: State,
  actor: Actor,
  now: Moment,
  reader: Reader,
) -> Bool {
  after.drafts.all_changes(before.drafts, (id, _, new_row) => {
    saved = new_row?.read(reader) else return true
    :published(publication) = saved.stage else return true
    replaced = before.published(saved.street_id)
    publication.manager_id == actor.id
      and publication.replaced == replaced
      and saved.saved_at == now
      and after.plans.get(saved.street_id) is some(plan)
      and plan.draft_id == id
      and plan.published_at == now
      and plan.restrictions == changes.apply(replaced, saved.changes)
  })
}
