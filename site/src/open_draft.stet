// The draft that's open in this tab: how long it stays open, and every call that edits it or
// decides about it. calls.deciding_on would forget an unread change when the screen goes, and lets
// off one that comes with the answer to the person's own save.
import calls { CallError, Edit, Seen }
import router
import ../../share/changes { Change }
import ../../share/restriction { Restriction }
import ../../src/access { DraftAction }
import ../../src/draft { Reason, Title }
import ../../src/drafting
import ../../src/drafts { ShownDraft, Version }
import ../../src/review
import ./unread { Reading }

// ## Keeping it open

// A detour is a search that's tried against the draft, or a look at its street.
data OpenDraft { reading: Reading, opened_at: MonotonicTime, has_made_detour: Bool }

// This outlasts a screen, since a draft stays open during a detour.
var open: OpenDraft? = none

type Place = own_screen | detour | elsewhere

fn place_for(draft: ShownDraft) -> Place {
  path = router.shown_url().cut('#').0.cut('?').0
  if path == "/drafts/{draft.summary.id}" { return :own_screen }
  is_detour = path == "/drafts/{draft.summary.id}/try" or path == "/streets/{draft.street.id}"
  if is_detour { :detour } else { :elsewhere }
}

task follow_the_address {
  restart on router.shown_url()

  edit it = @open else return
  match place_for(it.reading.drawn) {
    :own_screen => {}
    :detour => it.has_made_detour = true
    :elsewhere => @open = none
  }
}

// Nobody is taken to have read a draft that was shown for less than this.
const time_to_read = 2s

pub helper watching(draft: ShownDraft) {
  // Back draws a screen's old result, and starts it over if there's a newer one. If that comes
  // before the old one could be read, it counts as opening the draft.
  task forget_an_old_result {
    it = @open else return
    is_just_opened = not it.has_made_detour and Clock.monotonic() - it.opened_at < time_to_read
    if is_just_opened and router.arrival == :back_forward and place_for(draft) == :own_screen {
      @open = none
    }
  }

  task follow {
    restart on draft.version

    if edit @open is some(it) and it.reading.drawn.summary.id == draft.summary.id {
      return it.reading.draw(draft)
    }

    @open = OpenDraft {
      reading: Reading(draft),
      opened_at: Clock.monotonic(),
      has_made_detour: place_for(draft) != :own_screen,
    }
  }
}

// This draws nothing. It follows any open draft for a screen that doesn't show it, so that a change
// is noticed even if it's undone before they return.
pub view FollowOpenDraft() {
  if @open?.reading.drawn.summary.id is some(id) { <FetchAndWatch id={id}/> }
}

view FetchAndWatch(id: Text) {
  live fetched = Server.drafts.one(id)

  // Reading the failure keeps it off the screen. The draft says that it's gone if they return.
  if @fetched.failure is none and @fetched is some(draft) { <Watch draft={draft}/> }
}

view Watch(draft: ShownDraft) { live _watch = watching(draft) }

// A call's answer may bring a change with it, so that's drawn before anything counts as read.
fn once_drawn(update: fn(edit Reading)) {
  await next_draw()
  if edit @open is some(it) { update(edit it.reading) }
}

// ## Decisions

pub type Decision = submit | take_back | send_back(Reason) | discard | publish

table action_for(decision: Decision) -> DraftAction {
  :submit       => :submit
  :take_back    => :take_back
  :send_back(_) => :send_back
  :discard      => :discard
  :publish      => :publish
}

// The server does the refusing, so a try that never arrives tells them nothing.
pub fn decide(shown: Version, decision: Decision) {
  action = action_for(decision)
  has_unread_change = match @open {
    some(it) if it.reading.drawn.summary.id == shown.id => it.reading.has_unread_change(action)
    else => true
  }

  // allow(unchecked-edit): `has_unread_change` says whether it has changed since they read it.
  await send(decision, Seen.of(shown), has_unread_change) catch refusal {
    if refusal.code == "changed_elsewhere" { await once_drawn(it => it.tried(action)) }
    fail refusal
  }

  await once_drawn(it => it.tried(action))
}

fn send(decision: Decision, seen: Seen<Version>, has_unread_change: Bool) {
  match decision {
    :submit => await Server.review.submit(seen, has_unread_change)
    :take_back => await Server.review.take_back(seen, has_unread_change)
    :send_back(reason) => await Server.review.send_back(seen, reason, has_unread_change)
    :discard => await Server.review.discard(seen, has_unread_change)
    :publish => await Server.review.publish(seen, has_unread_change)
  }
}

// ## Edits

pub fn retitle(id: Text, title: Edit<Title>) {
  await save(none, () => await Server.drafting.retitle(id, title))
}

pub fn add_restriction(id: Text, added: Restriction) {
  await save(none, () => await Server.drafting.add_restriction(id, added))
}

pub fn change_restriction(id: Text, restriction_id: Text, change: Edit<Restriction>) {
  await save(
    restriction_id,
    () => await Server.drafting.change_restriction(id, restriction_id, change),
  )
}

pub fn undo(id: Text, restriction_id: Text, shown: Change?) {
  await save(restriction_id, () => await Server.drafting.undo(id, restriction_id, shown))
}

// The server is given the restriction as they last read it, so it refuses once if that has changed.
pub fn remove_restriction(id: Text, restriction_id: Text, shown: Restriction) {
  // allow(unchecked-edit): `as_read` doesn't follow a refresh.
  seen = Seen.of(@open?.reading.as_read(restriction_id) else shown)
  await save(
    restriction_id,
    () => await Server.drafting.remove_restriction(id, restriction_id, seen),
  ) catch refusal {
    if refusal.code == "changed_elsewhere" {
      await once_drawn(it => it.read_restriction(restriction_id))
    }

    fail refusal
  }
}

// Every edit goes through this, so that it isn't taken for someone else's.
fn save(restriction_id: Text?, send_edit: fn() fails CallError) {
  await send_edit()
  await once_drawn(it => {
    it.saved_here()
    if restriction_id is some(id) { it.read_restriction(id) }
  })
}
