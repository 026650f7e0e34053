// A draft's screen follows other people's changes, which whoever has it open may not notice. So
// their next decision is stopped once. calls.deciding_on would forget that when the screen goes,
// and lets off a change that comes with the answer to the person's own save.
import calls { CallError, Seen }
import router
import ../../share/changes { Restrictions }
import ../../share/restriction { Restriction }
import ../../src/access { DraftAction }
import ../../src/drafts { ShownDraft, Version }

data OpenDraft {
  drawn: ShownDraft,

  // For each decision, the changes that this tab didn't make, and that came after its button did.
  // Send back counts them from the start.
  untold: Map<DraftAction, Int> = Map.of([DraftAction.send_back], it => (it, 0)),

  // This stops Publish, even once the change has stopped another decision or has been undone.
  is_unread: Bool = false,

  // Each restriction as it was first drawn, or when they last edited it or were told of its change.
  as_read: Restrictions = Restrictions(),

  // It has only just been opened, and no screen but its own has been shown.
  is_new: Bool,
}

// This outlasts a screen, since a draft stays open while a search is tried against it, or its
// street is looked at.
var open: OpenDraft? = none

task forget_a_draft_that_was_left {
  restart on router.shown_url()

  edit it = @open else return
  if is_at("/drafts/{it.drawn.summary.id}/try") or is_at("/streets/{it.drawn.street.id}") {
    it.is_new = false
  } else if not is_at("/drafts/{it.drawn.summary.id}") {
    @open = none
  }
}

fn is_at(path: Str) -> Bool { router.shown_url().cut('#').0.cut('?').0 == path }

pub helper watching(draft: ShownDraft) {
  // Back draws a screen's old result, and starts it over if there's a newer one. If that comes
  // before the old one could be read, it counts as opening the draft.
  task start_over {
    if router.arrival == :back_forward
        and @open?.is_new == true
        and is_at("/drafts/{draft.summary.id}") {
      @open = none
    }

    await sleep(2s)
    if edit @open is some(it) { it.is_new = false }
  }

  task follow {
    restart on draft.version

    if @open?.drawn.summary.id != draft.summary.id {
      @open = OpenDraft { drawn: draft, is_new: is_at("/drafts/{draft.summary.id}") }
    }

    if edit @open is some(it) { it.draw(draft) }
  }
}

// This draws nothing. It follows any open draft for a screen that doesn't show it, so that a change
// is noticed even if it's undone before they return.
pub view FollowOpenDraft() {
  if @open?.drawn.summary.id is some(id) { <FetchAndWatch id={id}/> }
}

view FetchAndWatch(id: Text) {
  live fetched = Server.drafts.one(id)

  // Reading the failure keeps it off the screen. The draft says that it's gone if they return.
  if @fetched.failure is none and @fetched is some(draft) { <Watch draft={draft}/> }
}

view Watch(draft: ShownDraft) { live _watch = watching(draft) }

fn OpenDraft.draw(edit self, draft: ShownDraft) {
  saves = draft.version.revision - @drawn.version.revision
  if saves < 0 { return }  // It's an old result that Back has drawn.

  count = saves + if has_street_changed(@drawn, draft) { 1 } else { 0 }
  for action in @untold.keys() { @untold[action] += count }
  for action in draft.actions { _ = @untold.get_or_insert(action, 0) }
  for id, it in changes.apply(draft.base, draft.changes) { _ = @as_read.get_or_insert(id, it) }
  @is_unread = @is_unread or has_changed(@drawn, draft)
  @drawn = draft
}

// Call this after each edit of the open draft, so that it isn't taken for someone else's.
pub fn count_own_save(restriction_id: Text? = none) {
  await next_draw()
  edit it = @open else return
  for action in it.untold.keys() { it.untold[action] = max(it.untold[action] - 1, 0) }
  if restriction_id is some(id) { it.mark_read(id) }
}

fn OpenDraft.mark_read(edit self, id: Str) {
  _ = @as_read.swap_remove(id)
  if changes.apply(@drawn.base, @drawn.changes).get(id) is some(it) { @as_read[id] = it }
}

// `send` is given the restriction as they last read it, so it's refused once if that has changed.
pub fn decide_on_restriction(
  id: Text,
  shown: Restriction,
  send: fn(Seen<Restriction>) fails CallError,
) {
  // allow(unchecked-edit): `as_read` doesn't follow a refresh.
  await send(Seen.of(@open?.as_read.get(id) else shown)) catch refusal {
    await next_draw()
    if refusal.code == "changed_elsewhere" and edit @open is some(it) { it.mark_read(id) }
    fail refusal
  }

  await count_own_save(restriction_id: id)
}

// `send` is told whether there's a change that they haven't been told of. The server does the
// refusing, so a try that never arrives tells them nothing.
pub fn decide(shown: Version, action: DraftAction, send: fn(Seen<Version>, Bool) fails CallError) {
  is_clear = @open is some(it)
    and it.drawn.summary.id == shown.id
    and it.untold.get(action) == 0
    and not (action == :publish and it.is_unread)

  // allow(unchecked-edit): `is_clear` says whether it has changed since they read it.
  await send(Seen.of(shown), not is_clear) catch refusal {
    if refusal.code == "changed_elsewhere" { await mark_told(action) }
    fail refusal
  }

  await mark_told(action)
}

// The answer may bring a change with it, so that's drawn first.
fn mark_told(decided: DraftAction) {
  await next_draw()
  edit it = @open else return
  for action in it.untold.keys() { it.untold[action] = 0 }
  if decided == :publish { it.is_unread = false }
}

fn has_street_changed(earlier: ShownDraft, later: ShownDraft) -> Bool {
  later.version.edition != earlier.version.edition or later.version.street != earlier.version.street
}

// Whether someone else has changed the street or what the draft says. Only its author edits a
// draft, and nothing on its screen changes the street.
fn has_changed(earlier: ShownDraft, later: ShownDraft) -> Bool {
  if has_street_changed(earlier, later) { return true }
  if later.actions.has(:change) or later.actions.has(:take_back) { return false }

  // Of two saves that come together, the second may have undone the first.
  later.summary.title != earlier.summary.title
    or later.changes != earlier.changes
    or saves_before_submitting(later) > saves_before_submitting(earlier) + 1
}

fn saves_before_submitting(draft: ShownDraft) -> Int {
  draft.version.revision - if draft.summary.status == :submitted { 1 } else { 0 }
}
