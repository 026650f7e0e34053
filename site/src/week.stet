// Seven days on one stretch, for one permit. Given two sets of rules, it marks where they differ.
import icons { Icon }
import ../../share/clock { Day, Period, minutes_per_day }
import ../../share/permit { Permit }
import ../../share/restriction { Rule }
import ../../share/timeline { Run }
import ./curb { Piece }
import ./permit_choice { PermitOptions, held }
import ./words

pub view Week(
  before: [Rule],
  after: [Rule],
  permits: [Permit],
  today: Day,
  edit permit: Text,
  edit first_day: Day,
) {
  live has_limits = (before + after).any(rule => rule.short_stays is not none)

  <div class="stack week">
    <div class="row">
      <select aria-label="Permit for the week" value={edit @permit}>
        <PermitOptions permits={permits}/>
      </select>
      <span class="row end">
        <button
          class="ghost icon"
          aria-label="Earlier week"
          disabled={@first_day <= today}
          on.click={@first_day = max(today, @first_day - 7)}
        >
          <Icon name={icons.chevron_left}/>
        </button>
        "From {words.date(clock.date_of(@first_day))}"
        <button class="ghost icon" aria-label="Later week" on.click={@first_day += 7}>
          <Icon name={icons.chevron_right}/>
        </button>
      </span>
    </div>
    <div class="days">
      for offset in 0..7 {
        <DayRow before={before} after={after} permit={held(@permit)} day={@first_day + offset}/>
      }
      <div class="hours" aria-hidden="true">
        for hour in [0, 6, 12, 18] { <span>"{hour.zero_pad(2)}:00"</span> }
      </div>
    </div>
    <ul class="legend">
      <li><i class="allowed"></i>"May park"</li>
      if @has_limits { <li><i class="limited"></i>"Up to a limit"</li> }
      <li><i class="forbidden"></i>"May not"</li>
      if before != after {
        <li>
          <i class="gained"></i>"Newly allowed{if @has_limits { ", or for longer" } else { "" }}"
        </li>
        <li>
          <i class="lost"></i>"Newly forbidden{if @has_limits { ", or for less time" } else { "" }}"
        </li>
      }
    </ul>
  </div>
}

view DayRow(before: [Rule], after: [Rule], permit: Str?, day: Day) {
  live period = Period { start: clock.midnight(day), end: clock.midnight(day + 1) }
  live runs = timeline.runs(before, after, permit, @period)

  <span>{words.day(day)}</span>
  <div class="bar" role="group" aria-label={words.day(day)}>
    for run in @runs key run.period.start {
      label: Text = "{words.hours_of(run.period)}: {outcome(run)}"
      <Piece
        start={run.period.start - @period.start}
        end={run.period.end - @period.start}
        whole={minutes_per_day}
        class={tone(run)}
        role="img"
        aria-label={label}
        data-tip={label}
      >
        match run.after {
          :forbidden(kind) => <small>{kind.label}</small>
          :up_to(_) => <small class="limit">{outcome(run)}</small>
          :unlimited => {}
        }
      </Piece>
    }
  </div>

  // A piece may be too narrow for its words, and never has room for its hours.
  for limit, hours in hours_by_limit(@runs) key limit {
    <p class="limit-hours">
      <b>"{limit}:"</b>
      for i, range in hours key i {
        {if i == 0 { " " } else { ", " }} <span>{range}</span>
      }
    </p>
  }
}

fn hours_by_limit(runs: [Run]) -> Map<Text, List<Text>> {
  var found = Map<Text, List<Text>>()
  for run in runs {
    if run.after is :up_to(_) {
      found.get_or_insert(outcome(run), []).push(words.hours_of(run.period))
    }
  }

  found
}

fn tone(run: Run) -> Literal {
  if run.is_lost() { return "lost" }
  if run.is_gained() { return "gained" }
  match run.after {
    :forbidden(_) => "forbidden"
    :up_to(_) => "limited"
    :unlimited => "allowed"
  }
}

fn outcome(run: Run) -> Text {
  match run.after {
    :unlimited => if run.is_gained() { "Newly allowed" } else { "May park" }
    :up_to(limit) =>
      "{if run.before == run.after { "Up" } else { "Now up" }} to {words.limit(limit)}"
    :forbidden(kind) =>
      "{if run.is_lost() { "Newly forbidden" } else { "May not park" }} ({kind.label})"
  }
}
