// One street's answers for a stay: drawn along the curb, and then in words.
import icons { Icon }
import ../../share/clock { ClockChange, Day }
import ../../share/counting { Refusal }
import ../../share/notes
import ../../share/parking { Answer }
import ../../share/restriction { Restriction }
import ../../src/search { Search }
import ../../src/street_answers { StreetAnswers }
import ./curb { Curb, Piece }
import ./permit_choice { no_permit }
import ./question { Scope, whole_guide }
import ./words

// `button` draws whatever goes beside an offer.
pub view StreetResult(street: StreetAnswers, search: Search, scope: Scope, button: view(Answer)) {
  live meters = parking.meters_offered(street.answers)
  live today = clock.day_of(search.now)

  <article class="card stack result">
    <header class="row">
      <hgroup>
        <h3><a href="/streets/{street.id}">{street.details.name}</a></h3>
        <p>{street.details.side}</p>
      </hgroup>
      if @meters == 0 {
        <span class="badge end">"Nowhere"</span>
      } else {
        <span class="badge success end">"{@meters} of {street.length} m"</span>
      }
    </header>
    <AnswerBar street={street}/>
    <ul class="list offers">
      for answer in street.answers key answer.span.start {
        :offered(move_by) = answer.verdict else continue
        <li>
          <div>
            <Place street={street} answer={answer} permit={search.permit} scope={scope}/>
            <Terms
              move_by={move_by}
              noted={answer.notes}
              change={search.clock_change}
              today={@today}
            />
          </div>
          button(answer)
        </li>
      }
    </ul>
    if @meters < street.length {
      <Refusals street={street} permit={search.permit} today={@today} scope={scope}/>
    }
  </article>
}

pub view AnswerBar(street: StreetAnswers) {
  <Curb length={street.length} landmarks={street.details.landmarks}>
    <div class="bar answers">
      for answer in street.answers key answer.span.start {
        <AnswerPiece answer={answer} length={street.length}/>
      }
    </div>
  </Curb>
}

view AnswerPiece(answer: Answer, length: Int) {
  live is_offered = answer.verdict is :offered(_)
  live label: Text = "{words.span(answer.span)}: {if @is_offered { "May park" } else { "May not" }}"

  <Piece
    start={answer.span.start}
    end={answer.span.end}
    whole={length}
    class={if @is_offered { "offered" } else { "forbidden" }}
    role="img"
    aria-label={@label}
    data-tip={@label}
  >
    <b>
      if @is_offered { "P" } else { <Icon name={icons.x}/> }
    </b>
  </Piece>
}

// The street's week shows what's published, so it wouldn't explain a draft's answer.
pub view Place(street: StreetAnswers, answer: Answer, permit: Str?, scope: Scope = whole_guide) {
  <span>
    if scope is :guide(_, _) {
      <a href="/streets/{street.id}?meter={answer.span.start}&permit={permit else no_permit}">
        {words.span(answer.span)}
      </a>
    } else {
      {words.span(answer.span)}
    }
    if words.place(answer.span, street.details.landmarks) is some(place) { " · {place}" }
  </span>
}

view Refusals(street: StreetAnswers, permit: Str?, today: Day, scope: Scope) {
  <details>
    <summary>"Where you can't park, and why"</summary>
    <ul class="list refusals">
      for answer in street.answers key answer.span.start {
        why: Text = match answer.verdict {
          :offered(_) => continue
          :refused(refusal) => reason(refusal, today)
          :to_leave => "Your saved stay is here. See My stays."
        }
        <li>
          <div>
            <Place street={street} answer={answer} permit={permit} scope={scope}/>
            <small>{why}</small>
          </div>
        </li>
      }
    </ul>
  </details>
}

// When to move, and the notes, since that's where a charge or a "no return" time is.
pub view Terms(move_by: read Refusal?, noted: [Restriction], change: ClockChange?, today: Day) {
  // A limit's note goes next to its time to move by.
  live in_order = noted.sorted_by(it => (not notes.is_limit_of(it, move_by), it.span.start))

  if move_by is some(refusal) {
    cause: Text = if refusal.limit is some(limit) {
      "limit of {words.limit(limit)}"
    } else {
      refusal.rule.kind.label
    }
    <small>"Move by {words.time_to_move(refusal.minute, change, today)} ({cause})"</small>
  } else {
    <small>"No need to move for a week afterward"</small>
  }
  for i, it in @in_order key i {
    <small>"“{it.rule.note}” · {words.span(it.span)}, {words.schedule(it.rule.schedule)}"</small>
  }
}

pub fn reason(refusal: Refusal, today: Day) -> Text {
  (rule, time) = (refusal.rule, words.day_and_time(refusal.minute, today))
  note: Text = if rule.note.is_empty() { "" } else { " “{rule.note}”" }
  match refusal.limit {
    some(limit) => "Over the limit of {words.limit(limit)} on {time}.{note}"
    none => "{rule.kind.label} on {time}. {words.allowed(rule)}.{note}"
  }
}
