// A resident's saved stays, each checked against the rules as they are now.
import icons { Icon }
import widgets/toasts
import ../../share/clock { Minute, Period }
import ../../share/permit { PermitCode }
import ../../share/stay { Stay }
import ../../src/permits
import ../../src/stays { CheckedStay }
import ./answers { AnswerBar, Place, Terms }
import ./layout { Narrow }
import ./permit_choice { PermitOptions, no_permit }
import ./question { Question }
import ./words

view StaysScreen() at "/stays" in Narrow {
  live mine = await Server.stays.mine()
  live usual = await Server.stays.usual_permit()
  live all_permits = await Server.permits.list()

  fn choose(choice: Text) {
    await Server.stays.set_usual_permit(PermitCode.of(choice))
    toasts.show("Searches will start with that.", kind: :success)
  }

  <title>"My stays"</title>
  <hgroup>
    <h1>"My stays"</h1>
    <p>"If new rules spoil a stay, it's marked here. Saving one doesn't reserve a space."</p>
  </hgroup>
  if @mine.stays.is_empty() {
    <p class="empty">
      <span>"You have no stays to come. " <a href="/">"Find parking"</a> " and save one."</span>
    </p>
  }
  for checked in @mine.stays key checked.stay {
    <StayCard checked={checked} now={@mine.now}/>
  }
  <section>
    <label>
      "Your usual permit"
      <select value={Text(@usual else no_permit)} on.change={await choose(value)}>
        <PermitOptions permits={@all_permits}/>
      </select>
    </label>
  </section>
}

fn somewhere_else(stay: Stay, now: Minute) -> Question {
  Question {
    scope: :guide("", stay.spot()),
    permit: stay.permit else no_permit,
    stay: still_to_come(stay.period(), now),
  }
}

// In the hour that comes twice, the clock can be past the end of a stay that isn't over. A search
// for its last minute then takes in all of that hour.
fn still_to_come(stay: Period, now: Minute) -> Period {
  Period { start: max(stay.start, min(now, stay.end - 1)), end: stay.end }
}

view StayCard(checked: CheckedStay, now: Minute) {
  live stay = checked.stay
  live today = clock.day_of(now)
  live times = words.period(@stay.period(), @today)

  <article class="card stack result stay">
    <header class="row">
      <hgroup><h3>{@times}</h3><p>{words.holder(@stay.permit)}</p></hgroup>
      if checked.is_allowed {
        <span class="badge success end">"Allowed"</span>
      } else {
        <span class="badge danger end">"Check this"</span>
      }
    </header>
    if checked.street is some(street) {
      <p>{street.details.full_name()}</p>
      <AnswerBar street={street}/>
      <ul class="list">
        for answer in street.answers key answer.span.start {
          <li>
            <div>
              <Place street={street} answer={answer} permit={@stay.permit}/>
              match answer.verdict {
                :offered(move_by) => <Terms
                  move_by={move_by}
                  noted={answer.notes}
                  change={checked.clock_change}
                  today={@today}
                />
                :refused(refusal) => <small class="danger">{answers.reason(refusal, @today)}</small>
                :to_leave => {}  // Only a search says this.
              }
            </div>
          </li>
        }
      </ul>
    } else {
      <p class="danger">"That street is no longer in the guide, so go by its signs."</p>
    }
    <div class="row">
      if not checked.is_allowed {
        <a class="button small" href={somewhere_else(@stay, now).address()}>
          "Find somewhere else"
        </a>
      }
      <button
        class="ghost small end"
        aria-label="Remove the stay from {@times}"
        on.click={await Server.stays.remove(@stay)}
      >
        <Icon name={icons.trash_2}/>
        "Remove"
      </button>
    </div>
  </article>
}
