// A street's restrictions as a draft would leave them, with the buttons that its author has.
import icons { Icon }
import widgets/dialog
import ../../share/changes { Change }
import ../../share/clock
import ../../share/impact
import ../../share/permit { Permit }
import ../../share/restriction { Restriction }
import ../../src/drafts { ShownDraft }
import ./open_draft
import ./restriction_form { AddDialog, ChangeDialog }
import ./sign { Sign }
import ./words

type Fate = kept | added | changed | removed

data Row { key id: Text, restriction: Restriction, fate: Fate, clashes: Bool = false }

// What the draft touches comes first, and then the rest, each in order along the street.
fn rows(draft: ShownDraft) -> List<Row> {
  var found = List<Row>()
  for id, restriction in draft.base {
    if not draft.changes.has(id) { found.push(Row { id, restriction, fate: :kept }) }
  }

  for id, change in draft.changes {
    (restriction, fate): (Restriction, Fate) = match (change.before, change.after) {
      (none, some(after)) => (after, :added)
      (some(_), some(after)) => (after, :changed)
      (some(before), none) => (before, :removed)
      (none, none) => continue
    }

    found.push(Row { id, restriction, fate, clashes: change.clashes(id, draft.base) })
  }

  found.sorted_by(
    row => (row.fate == :kept, row.restriction.span.start, -row.restriction.rule.priority)
  )
}

pub view RestrictionList(draft: ShownDraft, permits: [Permit]) {
  live proposed = changes.apply(draft.base, draft.changes)
  var is_adding = false
  var changing: Text? = none

  <section class="stack">
    <header class="row">
      <h2>"Restrictions"</h2>
      if draft.actions.has(:change) {
        <button class="end" on.click={@is_adding = true}>
          <Icon name={icons.plus}/>"Add a restriction"
        </button>
      }
    </header>
    if draft.base.is_empty() and draft.changes.is_empty() {
      <p class="empty">"There are no restrictions, so anyone may park anywhere."</p>
    }
    <ul class="list restrictions">
      for row in rows(draft) {
        <li class.removed={row.fate == :removed}>
          <div class="stack">
            <Sign rule={row.restriction.rule} place={words.span(row.restriction.span)}/>
            if row.fate == :changed and draft.changes.get(row.id)?.before is some(was) {
              <Was restriction={was}/>
            }
            <Warnings draft={draft} row={row} proposed={@proposed.values()}/>
          </div>
          <FateBadge draft={draft} row={row}/>
          if draft.actions.has(:change) {
            <RowButtons
              draft_id={draft.summary.id}
              row={row}
              change={draft.changes.get(row.id)}
              on.change={@changing = row.id}
            />
          }
        </li>
      }
    </ul>
  </section>
  if @is_adding {
    <AddDialog draft={draft} permits={permits} on.close={@is_adding = false}/>
  }
  if @changing is some(id) and @proposed.get(id) is some(saved) {
    <ChangeDialog
      draft={draft}
      id={id}
      saved={saved}
      permits={permits}
      on.close={@changing = none}
    />
  }
}

view Was(restriction: Restriction) {
  <details class="was">
    <summary>"As it was"</summary>
    <Sign rule={restriction.rule} place={words.span(restriction.span)}/>
  </details>
}

view FateBadge(draft: ShownDraft, row: Row) {
  if row.restriction.rule.schedule.has_ended(clock.day_of(draft.now)) {
    <span class="badge">"Ended"</span>
  }
  match row.fate {
    :kept => {}
    :added => <span class="badge success">"Added"</span>
    :changed => <span class="badge warning">"Changed"</span>
    :removed => <span class="badge danger">"Removed"</span>
  }
}

view Warnings(draft: ShownDraft, row: Row, proposed: [Restriction]) {
  if row.clashes {
    <small class="danger">
      "Another draft has since changed this restriction. Undo this change, and make it again if it's still needed."
    </small>
  }
  if row.fate is :added | :changed
      and proposed.first_where(it => impact.are_tied(it, row.restriction, draft.now))
        is some(other) {
    has_limit = other.rule.short_stays is not none or row.restriction.rule.short_stays is not none
    outcome = if has_limit { "the stricter one decides" } else { "parking is refused" }
    <small class="warning">
      "It has the same priority as {other.rule.kind.label}, {words.span(other.span)}. Where they disagree, {outcome}."
    </small>
  }
}

view RowButtons(draft_id: Text, row: Row, change: read Change?, on.change) {
  live name: Text = "{row.restriction.rule.kind.label}, {words.span(row.restriction.span)}"

  fn may_go_ahead(question: Str, accept: Str) -> Bool {
    if row.fate is :kept | :removed { return true }  // Nothing was typed for it.
    await dialog.confirm(
      question,
      detail: "What you typed for it in this draft will be lost.",
      accept: accept,
      is_destructive: true,
    )
  }

  fn undo() {
    if await may_go_ahead("Undo your change to {@name}?", "Undo") {
      await open_draft.undo(draft_id, row.id, change)
    }
  }

  fn remove() {
    if await may_go_ahead("Remove {@name}?", "Remove") {
      await open_draft.remove_restriction(draft_id, row.id, row.restriction)
    }
  }

  <span class="row row-buttons">
    if row.fate is :changed | :removed {
      <button class="ghost icon" aria-label="Undo {@name}" data-tip="Undo" on.click={await undo()}>
        <Icon name={icons.undo_2}/>
      </button>
    }
    if row.fate != :removed {
      <button
        class="ghost icon"
        aria-label="Change {@name}"
        data-tip="Change"
        on.click={on.change()}
      >
        <Icon name={icons.pencil}/>
      </button>
      <button
        class="ghost icon"
        aria-label="Remove {@name}"
        data-tip="Remove"
        on.click={await remove()}
      >
        <Icon name={icons.trash_2}/>
      </button>
    }
  </span>
}
