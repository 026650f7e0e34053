// One street's answers for a stay: drawn along the curb, and then in words.
import icons { Icon }
import ../../share/clock { Day }
import ../../share/parking { Answer, Refusal }
import ../../src/search { StreetAnswers }
import ./curb { Curb, Piece }
import ./words

pub view StreetResult(street: StreetAnswers, today: Day) {
  live meters = parking.meters_offered(street.answers)

  <article class="card stack result">
    <header class="row">
      <hgroup>
        <h3><a href="/streets/{street.id}">{street.details.name}</a></h3>
        <p>{street.details.side}</p>
      </hgroup>
      if @meters == 0 {
        <span class="badge end">"Nowhere"</span>
      } else {
        <span class="badge success end">"{@meters} of {street.length} m"</span>
      }
    </header>
    <Curb length={street.length} landmarks={street.details.landmarks}>
      <div class="bar answers">
        for answer in street.answers key answer.span.start {
          <AnswerPiece answer={answer} length={street.length}/>
        }
      </div>
    </Curb>
    if @meters > 0 {
      <ul class="list offers">
        for answer in street.answers key answer.span.start {
          if answer.verdict is :offered(move_by) {
            <li>
              <div>
                <Place street={street} answer={answer}/>
                <small>{deadline(move_by, today)}</small>
              </div>
            </li>
          }
        }
      </ul>
    }
    if @meters < street.length { <Refusals street={street} today={today}/> }
  </article>
}

view AnswerPiece(answer: Answer, length: Int) {
  live is_offered = answer.verdict is :offered(_)
  live label: Text = "{words.span(answer.span)}: {if @is_offered { "May park" } else { "May not" }}"

  <Piece
    span={answer.span}
    length={length}
    class={if @is_offered { "offered" } else { "forbidden" }}
    role="img"
    aria-label={@label}
    data-tip={@label}
  >
    <b>
      if @is_offered { "P" } else { <Icon name={icons.x}/> }
    </b>
  </Piece>
}

view Place(street: StreetAnswers, answer: Answer) {
  <span>
    <a href="/streets/{street.id}?meter={answer.span.start}">{words.span(answer.span)}</a>
    if words.place(answer.span, street.details.landmarks) is some(place) { " · {place}" }
  </span>
}

view Refusals(street: StreetAnswers, today: Day) {
  <details>
    <summary>"Where you can't park, and why"</summary>
    <ul class="list refusals">
      for answer in street.answers key answer.span.start {
        if answer.verdict is :refused(refusal) {
          <li>
            <div>
              <Place street={street} answer={answer}/>
              <small>{reason(refusal, today)}</small>
            </div>
          </li>
        }
      }
    </ul>
  </details>
}

pub fn deadline(move_by: Refusal?, today: Day) -> Text {
  refusal = move_by else return "No need to move for a week afterward"
  "Move by {words.day_and_time(refusal.minute, today)} ({refusal.rule.kind.label})"
}

pub fn reason(refusal: Refusal, today: Day) -> Text {
  Refusal { minute, rule } = refusal
  note: Text = if rule.note.is_empty() { "" } else { " “{rule.note}”" }
  "{rule.kind.label} on {words.day_and_time(minute, today)}. {words.allowed(rule.allows)}.{note}"
}
