// What a draft would change on its street, drawn and in words.
import widgets/tabs
import ../../share/clock { Day, Minute }
import ../../share/impact { Difference, Effect }
import ../../share/permit { Permit }
import ../../share/restriction { Restriction }
import ../../share/stretches
import ../../src/streets { ShownStreet }
import ./curb { Curb, Legend, Piece, StretchBar }
import ./permit_choice { no_permit }
import ./sign { Sign }
import ./week { Week }
import ./words

// The street before and after, with the meters that differ marked in between.
pub view BeforeAndAfter(street: ShownStreet, before: [Restriction], after: [Restriction]) {
  live length = street.length

  <Curb length={@length} landmarks={street.details.landmarks}>
    <div class="before">
      <StretchBar length={@length} stretches={stretches.along(@length, before)}/>
    </div>
    <div class="changed">
      for it in impact.differences(@length, before, after) key it.span.start {
        <Piece
          start={it.span.start}
          end={it.span.end}
          whole={@length}
          role="img"
          aria-label="{words.span(it.span)} changes"
        >
          <small>{words.span(it.span)}</small>
        </Piece>
      }
    </div>
    <div class="after">
      <StretchBar length={@length} stretches={stretches.along(@length, after)}/>
    </div>
  </Curb>
  <div class="row">
    <Legend restrictions={before + after}/>
    <small class="muted end">"Top: without this draft. Bottom: with it."</small>
  </div>
}

pub view Differences(
  street: ShownStreet,
  before: [Restriction],
  after: [Restriction],
  permits: [Permit],
  now: Minute,
) {
  live differences = impact.differences(street.length, before, after)
  var meter = 0
  live selected = @differences.find_where(it => it.span.has(@meter)) else 0

  if @differences.get(@selected) is some(difference) {
    <p class="extent">
      "The rules change on {@differences.sum(it => it.span.length())} of the street's {street.length} m."
    </p>
    <tabs.Tabs
      id="differences"
      aria-label="Stretches that change"
      items={List.filled_by(@differences.size, i => Int(i))}
      selected={@selected}
      on.select={@meter = @differences[value].span.start}
    >
      view label(position) {
        if @differences.get(position) is some(it) { {words.span(it.span)} }
      }
    </tabs.Tabs>
    <tabs.Panel id="differences" class="columns">
      <OneDifference key={difference} difference={difference} permits={permits} now={now}/>
    </tabs.Panel>
  } else {
    <p class="empty">"The rules are the same on every meter."</p>
  }
}

// Drivers whose permit the rules name, or else everyone else, for whom `permit` is `no_permit`.
data Drivers { key permit: Text, name: Text, effect: Effect }

fn affected(difference: Difference, now: Minute) -> List<Drivers> {
  named = difference.named_permits().map(code => {
    Drivers { permit: code, name: "{code} permit holders", effect: difference.effect(code, now) }
  })

  name = if named.is_empty() { "Everyone" } else { "Everyone else" }
  named + [Drivers { permit: no_permit, name, effect: difference.effect(none, now) }]
}

fn first_change(effect: Effect) -> Day? {
  clock.day_of(try [effect.lost, effect.gained].filter_map(it => it).min())
}

// The week starts out showing the first drivers who are affected, from the day on which they are.
view OneDifference(difference: Difference, permits: [Permit], now: Minute) {
  live today = clock.day_of(now)
  live groups = affected(difference, now)
  live first_affected = @groups.first_where(it => it.effect != Effect {})
  var permit: Text = @first_affected?.permit else no_permit
  var first_day = first_change(@first_affected?.effect else Effect {}) else @today

  <div class="stack stretch-rules">
    for i, rule in difference.after if not difference.before.has(rule) key i {
      <div class="row rule-change">
        <Sign rule={rule}/><span class="badge success end">"Comes in"</span>
      </div>
    }
    for i, rule in difference.before if not difference.after.has(rule) key i {
      <div class="row rule-change">
        <Sign rule={rule}/><span class="badge danger end">"Goes"</span>
      </div>
    }
    <dl class="effects">
      for group in @groups {
        <dt>{group.name}</dt>
        if group.effect.lost is some(minute) {
          <dd class="danger">"Parking lost, first on {words.day_and_time(minute, @today)}"</dd>
        }
        if group.effect.gained is some(minute) {
          <dd class="success">"Parking gained, first on {words.day_and_time(minute, @today)}"</dd>
        }
        if group.effect == Effect {} { <dd class="muted">"No change"</dd> }
      }
    </dl>
    if @first_affected is none {
      <p class="alert warning">
        "Nobody's answer changes here. If it should, check the priorities and the hours."
      </p>
    }
  </div>
  <div class="wide">
    <Week
      before={difference.before}
      after={difference.after}
      permits={permits}
      today={@today}
      permit={edit @permit}
      first_day={edit @first_day}
    />
  </div>
}
