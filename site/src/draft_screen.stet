// One draft: what it says, and what that would change.
import widgets/relative_time { RelativeTime }
import ../../share/changes
import ../../share/restriction
import ../../src/drafts { ShownDraft }
import ../../src/permits
import ./comparison { BeforeAndAfter, Differences }
import ./draft_buttons { DraftButtons }
import ./drafts_screen { StatusBadge }
import ./layout { Wide }
import ./restriction_list { RestrictionList }
import ../../share/clock

view DraftScreen(id: Text) at "/drafts/{id}" in Wide {
  live draft = await Server.drafts.one(id)
  live all_permits = await Server.permits.list()
  live before = restriction.not_ended(@draft.base.values(), clock.day_of(@draft.now))
  live after = restriction.not_ended(
    changes.apply(@draft.base, @draft.changes).values(),
    clock.day_of(@draft.now),
  )

  <title>{@draft.summary.title}</title>
  <header><DraftHeading draft={@draft}/><DraftButtons draft={@draft}/></header>
  if @draft.reason is some(reason) {
    <p class="alert warning reason">"A manager sent this back: {reason}"</p>
  }
  if @draft.street.details.is_hidden {
    <p class="alert warning">"This street is hidden, so residents get none of its rules."</p>
  } else if @draft.street.published_at is none {
    <p class="alert">"This street isn't in the guide yet. Publishing a draft puts it there."</p>
  }
  <div class="card stack">
    <BeforeAndAfter street={@draft.street} before={@before} after={@after}/>
  </div>
  <RestrictionList draft={@draft} permits={@all_permits}/>
  <section class="stack">
    <h2>
      if @draft.summary.status == :published { "What it changed" } else { "What it would change" }
    </h2>
    <Differences
      street={@draft.street}
      before={@before}
      after={@after}
      permits={@all_permits}
      now={@draft.now}
    />
  </section>
}

view DraftHeading(draft: ShownDraft) {
  <hgroup>
    <div class="row">
      <h1>{draft.summary.title}</h1><StatusBadge status={draft.summary.status}/>
    </div>
    <p>
      <a href="/streets/{draft.street.id}">{draft.summary.street}</a>
      " · By {draft.summary.author} · "
      if draft.publisher is some(name) { "Published by {name} " } else { "Saved " }
      <RelativeTime at={draft.summary.saved_at} is_past={true}/>
    </p>
  </hgroup>
}
