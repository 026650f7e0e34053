// A draft's screen follows other people's changes, which whoever has it open may not notice. This
// says which changes those are, which decisions each stops, and when it has been read.
import ../../share/changes { Restrictions }
import ../../share/restriction { Restriction }
import ../../src/access { DraftAction }
import ../../src/drafts { ShownDraft }

type UnreadChange =
  // One save of the draft, or a change to its street, and the decisions that were on offer by then.
  | update(on_offer: List<DraftAction>)
  // What publishing would do has changed, even if that has been undone since.
  | content
  // A restriction is no longer as they last read it.
  | restriction(id: Text, as_read: Restriction)

fn UnreadChange.stops(self, decision: DraftAction) -> Bool {
  match self {
    :update(on_offer) => on_offer.has(decision)
    :content => decision == :publish
    :restriction(_, _) => false  // It only stops that restriction's removal, by `as_read`.
  }
}

// Whether trying this decision counts as reading the change.
fn UnreadChange.is_read_by(self, decision: DraftAction) -> Bool {
  match self {
    :update(_) => true
    :content => decision == :publish
    :restriction(_, _) => false
  }
}

// One person's reading of one draft, from when they opened it.
pub type Reading {
  pub readonly drawn: ShownDraft,
  on_offer: List<DraftAction>,      // Each decision whose button has been shown.
  unread: List<UnreadChange> = [],  // Oldest first.
}

// An update doesn't stop a button that it brings, so a first submission doesn't stop Publish, which
// `content` guards from any edit before that. Send back comes with the submission too, but has no
// such guard, so it counts as on offer from the start.
pub fn Reading.new(draft: ShownDraft) -> Reading {
  Reading { drawn: draft, on_offer: draft.actions + [:send_back] }
}

// The screen now shows this version of the draft.
pub fn Reading.draw(edit self, draft: ShownDraft) {
  saves = draft.version.revision - @drawn.version.revision
  if saves < 0 { return }  // It's an old result that Back has drawn.

  for _ in 0..saves { @unread.push(:update(@on_offer)) }
  if has_street_changed(@drawn, draft) { @unread.push(:update(@on_offer)) }
  if has_content_changed(@drawn, draft) { @unread.push(:content) }

  now_proposed = proposed(draft)
  for id, it in proposed(@drawn) {
    if now_proposed.get(id) != it { @unread.push(:restriction(id, it)) }
  }

  @on_offer = DraftAction.all.filter(it => @on_offer.has(it) or draft.actions.has(it))
  @drawn = draft
}

// A decision that no drawn version has offered is stopped too, since nothing was watched for it.
pub fn Reading.has_unread_change(self, decision: DraftAction) -> Bool {
  not @on_offer.has(decision) or @unread.any(it => it.stops(decision))
}

// They've made this decision, or been told why it was stopped.
pub fn Reading.tried(edit self, decision: DraftAction) {
  @unread.retain(it => not it.is_read_by(decision))
}

// The latest update was this tab's own save.
pub fn Reading.saved_here(edit self) {
  if @unread.find_last_where(it => it is :update(_)) is some(at) { @unread.remove(at) }
}

pub fn Reading.as_read(self, restriction_id: Str) -> Restriction? {
  for it in @unread {
    if it is :restriction(id, as_read) and id == restriction_id { return as_read }
  }

  proposed(@drawn).get(restriction_id)
}

// They've edited this restriction, or been told that it has changed.
pub fn Reading.read_restriction(edit self, restriction_id: Str) {
  @unread.retain(it => not (it is :restriction(id, _) and id == restriction_id))
}

fn proposed(draft: ShownDraft) -> Restrictions { changes.apply(draft.base, draft.changes) }

fn has_street_changed(earlier: ShownDraft, later: ShownDraft) -> Bool {
  later.version.edition != earlier.version.edition or later.version.street != earlier.version.street
}

// Whether someone else has changed the street or what the draft says. Only its author edits a
// draft, and nothing on its screen changes the street.
fn has_content_changed(earlier: ShownDraft, later: ShownDraft) -> Bool {
  if has_street_changed(earlier, later) { return true }
  if later.actions.has(:change) or later.actions.has(:take_back) { return false }

  // Of two saves that come together, the second may have undone the first.
  later.summary.title != earlier.summary.title
    or later.changes != earlier.changes
    or saves_before_submitting(later) > saves_before_submitting(earlier) + 1
}

fn saves_before_submitting(draft: ShownDraft) -> Int {
  draft.version.revision - if draft.summary.status == :submitted { 1 } else { 0 }
}
