// The dialogs in which an officer adds or changes a restriction, and sees the street as they type.
import editing { Draft }
import time
import widgets/dialog
import ../../share/changes
import ../../share/clock { Weekday }
import ../../share/permit { Permit }
import ../../share/restriction { Holders, Kind, Priority, Restriction, Rule, Span }
import ../../share/schedule { Schedule }
import ../../share/street { Length }
import ../../src/drafts { ShownDraft }
import ./comparison { BeforeAndAfter }
import ./layout { Field }
import ./open_draft

// A new restriction starts out as resident hours along the whole street.
fn suggest(edit new: Draft<Restriction>, length: Length) {
  new.span.set(Span { start: 0, end: length })
  new.rule.kind.set(:permit_bay)
  new.rule.schedule.set(Schedule {
    days: [:monday, :tuesday, :wednesday, :thursday, :friday],
    starts: time.TimeOfDay { hour: 8, minute: 30, second: 0, ms: 0 },
    ends: time.TimeOfDay { hour: 18, minute: 30, second: 0, ms: 0 },
  })

  follow_kind(edit new.rule)
}

// Fills in what's usual for the kind. Only the officer knows which permits a bay is for.
fn follow_kind(edit rule: Draft<Rule>) {
  kind = rule.kind.value() else return
  rule.priority.set(usual_priority(kind))
  match kind {
    :free_parking => rule.allows.set(:everyone)
    :permit_bay | :disabled_bay => {
      // A case can only be chosen with a valid value, so its permit is then taken out.
      rule.allows.set(:holders(["ANY"]))
      rule.allows.holders.clear()
    }
    :loading | :no_waiting | :suspension => rule.allows.set(:nobody)
  }

  follow_allows(edit rule)
}

// If anyone may park without a limit, nobody is left to make a short stay.
fn follow_allows(edit rule: Draft<Rule>) {
  if rule.allows.value() is some(:everyone) { rule.short_stays.switch(false) }
}

table usual_priority(kind: Kind) -> Priority {
  :permit_bay   => 10
  :free_parking => 20
  :disabled_bay => 30
  :loading      => 50
  :no_waiting   => 70
  :suspension   => 90
}

// A bay is drawn before its permits or its limit are chosen.
fn to_draw(take typed: Draft<Restriction>) -> Restriction? {
  if typed.rule.allows.value() is none { typed.rule.allows.set(:nobody) }
  if typed.rule.short_stays.value() is none { typed.rule.short_stays.switch(false) }
  typed.value()
}

pub view AddDialog(draft: ShownDraft, permits: [Permit], on.close) {
  var typed =
    Draft<Restriction>.blank().preset((edit new) => suggest(edit new, draft.street.length))

  <dialog.Dialog class="editor" aria-label="Add a restriction" on.close={on.close()}>
    <form
      edits={edit @typed}
      key={draft.summary.id}
      on.submit={
        await open_draft.add_restriction(draft.summary.id, form)
        await on.close()
      }
    >
      <h2>"Add a restriction"</h2>
      <Preview draft={draft} id="new" typed={to_draw(copy @typed)}/>
      <Fields typed={edit @typed} permits={permits} on.choose_kind={follow_kind(edit @typed.rule)}/>
      <footer>
        <button type="button" on.click={on.close()}>"Cancel"</button>
        <button class="primary">"Add to draft"</button>
      </footer>
    </form>
  </dialog.Dialog>
}

pub view ChangeDialog(
  draft: ShownDraft,
  id: Text,
  saved: Restriction,
  permits: [Permit],
  on.close,
) {
  var typed = Draft.of(saved)

  <dialog.Dialog class="editor" aria-label="Change a restriction" on.close={on.close()}>
    <form
      edits={edit @typed}
      key={id}
      on.submit={
        await open_draft.change_restriction(draft.summary.id, id, form)
        await on.close()
      }
    >
      <h2>"Change a restriction"</h2>
      <Preview draft={draft} id={id} typed={@typed.value()}/>
      <Fields typed={edit @typed} permits={permits}/>
      <footer>
        <button type="button" on.click={on.close()}>"Cancel"</button>
        <button class="primary">"Save to draft"</button>
      </footer>
    </form>
  </dialog.Dialog>
}

view Preview(draft: ShownDraft, id: Str, typed: Restriction?) {
  <div class="stack preview">
    <BeforeAndAfter
      street={draft.street}
      before={restriction.not_ended(draft.base.values(), clock.day_of(draft.now))}
      after={restriction.not_ended(with_typed(draft, id, typed), clock.day_of(draft.now))}
    />
  </div>
}

// While what's typed doesn't make a restriction, the draft is drawn as it's saved.
fn with_typed(draft: ShownDraft, id: Str, typed: Restriction?) -> List<Restriction> {
  var proposed = changes.apply(draft.base, draft.changes)
  if typed is some(it) { proposed[id] = it }
  proposed.values()
}

view Fields(edit typed: Draft<Restriction>, permits: [Permit], on.choose_kind) {
  <div class="fields">
    <label>
      "Kind"
      <select value={edit @typed.rule.kind} on.change={on.choose_kind()}>
        for kind in Kind.all key kind { <option value={kind}>{kind.label}</option> }
      </select>
    </label>
    <Field label="From meter" inputmode="numeric" value={edit @typed.span.start} required/>
    <Field label="To meter" inputmode="numeric" value={edit @typed.span.end} required/>
    <Field
      label="Priority (highest wins)"
      inputmode="numeric"
      value={edit @typed.rule.priority}
      required
    />
  </div>
  <ScheduleFields schedule={edit @typed.rule.schedule}/>
  <div class="fields">
    <label>
      "Who may park"
      <select value={edit @typed.rule.allows} on.change={follow_allows(edit @typed.rule)}>
        <option value="nobody">"Nobody"</option>
        <option value="holders">"Holders of certain permits"</option>
        <option value="everyone">"Anyone"</option>
      </select>
    </label>
    <Field label="Note for residents" placeholder="Optional" value={edit @typed.rule.note}/>
  </div>
  if @typed.rule.allows.holders.is_on() {
    <PermitChoices legend="Permits" chosen={edit @typed.rule.allows.holders} permits={permits}/>
  }
  if @typed.rule.allows.value() != :everyone or @typed.rule.short_stays.is_on() {
    <ShortStayFields rule={edit @typed.rule} permits={permits}/>
  }
}

view ShortStayFields(edit rule: Draft<Rule>, permits: [Permit]) {
  fn suggest_anyone_else() {
    if @rule.short_stays.is_on() and not @rule.short_stays.allows.holders.is_on() {
      @rule.short_stays.allows.set(:anyone_else)
    }
  }

  <label>
    <input type="checkbox" checked={edit @rule.short_stays} on.change={suggest_anyone_else()}/>
    "Also allow short stays"
  </label>
  if @rule.short_stays.is_on() {
    <div class="fields">
      <label>
        "Short stays for"
        <select value={edit @rule.short_stays.allows}>
          <option value="anyone_else">"Anyone else"</option>
          <option value="holders">"Holders of certain permits"</option>
        </select>
      </label>
      <Field
        label="Longest stay, in minutes"
        inputmode="numeric"
        value={edit @rule.short_stays.limit}
        required
      />
    </div>
    if @rule.short_stays.allows.holders.is_on() {
      <PermitChoices
        legend="Permits for short stays"
        chosen={edit @rule.short_stays.allows.holders}
        permits={permits}
      />
    }
  }
}

view PermitChoices(legend: Str, edit chosen: Draft<Holders>, permits: [Permit]) {
  <fieldset class="choices">
    <legend>{legend}</legend>
    for permit in permits {
      <label>
        <input type="checkbox" value={permit.code} checked={edit @chosen}/>
        "{permit.code} · {permit.name}"
      </label>
    }
  </fieldset>
}

view ScheduleFields(edit schedule: Draft<Schedule>) {
  <fieldset class="choices">
    <legend>"Days"</legend>
    for day in Weekday.all key day {
      <label><input type="checkbox" value={day} checked={edit @schedule.days}/>{day.short}</label>
    }
  </fieldset>
  <div class="fields">
    <Field label="Starts at" type="time" value={edit @schedule.starts} required/>
    <Field label="Ends at" type="time" value={edit @schedule.ends} required/>
    <Field label="First date" type="date" value={edit @schedule.first_date}/>
    <Field label="Last date" type="date" value={edit @schedule.last_date}/>
  </div>
  <small class="muted">
    "00:00 to 00:00 is all day. Leave the dates blank unless it's temporary."
  </small>
}
