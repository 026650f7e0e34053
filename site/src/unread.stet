// A draft's screen follows other people's changes, which a manager may not notice. deciding_on
// isn't enough for Publish: it lets off a button that a change has brought, and a change that comes
// with the answer to the person's own save.
import router
import ../../src/drafts { ShownDraft }

// These outlast a screen, since a draft stays open while a search is tried against it.
var last_drawn: ShownDraft? = none
var is_unread = false  // It stays set even if the change is undone.

task forget_a_draft_that_was_left {
  restart on router.shown_url()

  id = @last_drawn?.summary.id else return
  if not router.shown_url().starts_with("/drafts/{id}") { @last_drawn = none }
}

pub helper watching(draft: ShownDraft) {
  pub live has_unread_change = @is_unread

  task follow {
    restart on draft.version

    @is_unread = @last_drawn is some(earlier)
      and earlier.summary.id == draft.summary.id
      and (@is_unread or has_changed(earlier, draft))
    @last_drawn = draft
  }

  // The refusal that tells them may bring a change with it, so that's drawn first.
  pub fn mark_told() {
    await next_draw()
    @is_unread = false
  }
}

// Whether someone else has changed the street or what the draft says. Only its author edits a
// draft, and nothing on its screen changes the street.
fn has_changed(earlier: ShownDraft, later: ShownDraft) -> Bool {
  if later.version.edition != earlier.version.edition { return true }
  if later.version.street != earlier.version.street { return true }
  if later.actions.has(:change) or later.actions.has(:take_back) { return false }

  // Of two saves that come together, the second may have undone the first.
  later.summary.title != earlier.summary.title
    or later.changes != earlier.changes
    or saves_before_submitting(later) > saves_before_submitting(earlier) + 1
}

fn saves_before_submitting(draft: ShownDraft) -> Int {
  draft.version.revision - if draft.summary.status == :submitted { 1 } else { 0 }
}
