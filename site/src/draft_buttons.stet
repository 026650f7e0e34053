// The steps that someone may take with a draft. The server says which those are.
import editing { Draft }
import icons { Icon }
import router
import widgets/dialog
import widgets/menus
import widgets/toasts
import ../../src/draft { Reason }
import ../../src/drafts { ShownDraft, Summary, Version }
import ./layout { Field }
import ./open_draft

const unseen = "Residents won't get these rules while the street is hidden."

pub view DraftButtons(draft: ShownDraft) {
  live _watch = open_draft.watching(draft)
  var is_retitling = false
  var is_sending_back = false

  fn publish() {
    is_hidden = draft.street.details.is_hidden
    effect: Text = "Residents' answers for {draft.summary.street} change at once."
    if not await dialog.confirm(
      "Publish “{draft.summary.title}”?",
      detail: if is_hidden { unseen } else { effect },
      accept: "Publish now",
    ) {
      return
    }

    await open_draft.decide(draft.version, :publish)
    outcome = if is_hidden { unseen } else { "Residents now get these rules." }
    toasts.show("Published. {outcome}", kind: :success)
  }

  fn discard() {
    question: Text = "Discard “{draft.summary.title}”?"
    if not await dialog.confirm(
      question,
      detail: "This can't be undone.",
      accept: "Discard",
      is_destructive: true,
    ) {
      return
    }

    await open_draft.decide(draft.version, :discard)
    router.replace("/drafts")
  }

  <div class="row">
    if draft.actions.has(:discard) {
      <menus.Menu class="ghost icon" aria-label="More">
        view label() { <Icon name={icons.ellipsis}/> }
        if draft.actions.has(:change) {
          <menus.MenuItem on.click={@is_retitling = true}>"Rename"</menus.MenuItem>
        }
        <menus.MenuItem on.click={await discard()}>"Discard draft"</menus.MenuItem>
      </menus.Menu>
    }
    if draft.summary.status != :published {
      <a class="button" href="/drafts/{draft.summary.id}/try">
        <Icon name={icons.search}/>"Try a search"
      </a>
    }
    if draft.actions.has(:take_back) {
      <button on.click={await open_draft.decide(draft.version, :take_back)}>"Take back"</button>
    }
    if draft.actions.has(:send_back) {
      <button on.click={@is_sending_back = true}>"Send back"</button>
    }
    if draft.actions.has(:submit) {
      <button class="primary" on.click={await open_draft.decide(draft.version, :submit)}>
        "Submit for review"
      </button>
    }
    if draft.actions.has(:publish) {
      <button class="primary" on.click={await publish()}>"Publish"</button>
    }
  </div>
  if @is_retitling {
    <RetitleDialog summary={draft.summary} on.close={@is_retitling = false}/>
  }
  if @is_sending_back {
    <SendBackDialog
      author={draft.summary.author}
      version={draft.version}
      on.close={@is_sending_back = false}
    />
  }
}

view RetitleDialog(summary: Summary, on.close) {
  var title = Draft.of(summary.title)

  <dialog.Dialog aria-label="Rename the draft" on.close={on.close()}>
    <form
      edits={edit @title}
      key={summary.id}
      on.submit={
        await open_draft.retitle(summary.id, form)
        await on.close()
      }
    >
      <h2>"Rename the draft"</h2>
      <Field label="Title" value={edit @title} required autofocus/>
      <footer>
        <button type="button" on.click={on.close()}>"Cancel"</button>
        <button class="primary">"Save"</button>
      </footer>
    </form>
  </dialog.Dialog>
}

view SendBackDialog(author: Str, version: Version, on.close) {
  fn send_back(reason: Reason) { await open_draft.decide(version, :send_back(reason)) }

  <dialog.Dialog aria-label="Send the draft back" on.close={on.close()}>
    <form
      on.submit={
        await send_back(form)
        await on.close()
      }
    >
      <h2>"Send it back to {author}"</h2>
      <label>
        "What should change?" <textarea name="reason" rows="4" required autofocus></textarea>
      </label>
      <footer>
        <button type="button" on.click={on.close()}>"Cancel"</button>
        <button class="primary">"Send"</button>
      </footer>
    </form>
  </dialog.Dialog>
}
