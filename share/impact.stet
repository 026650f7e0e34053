// What a draft would change: on which meters, for whom, and from when.
import ./clock { Day, Minute, Period }
import ./permit { PermitCode }
import ./restriction { Meter, Restriction, Rule, Span }
import ./timeline
import ./stretches { are_rules_at, are_same, rules_at }

pub data Difference { span: Span, before: List<Rule>, after: List<Rule> }

// The stretches whose rules differ, in order.
pub fn differences(length: Meter, before: [Restriction], after: [Restriction]) -> List<Difference> {
  // What's shown for a meter is true of it, and no meter that changes is left out.
  claim every it in result {
    not are_same(it.before, it.after) and every meter in it.span.start..it.span.end {
      are_rules_at(it.before, before, meter) and are_rules_at(it.after, after, meter)
    }
  }

  claim every meter in 0..length {
    are_same(rules_at(before, meter), rules_at(after, meter))
      or any it in result { it.span.has(meter) }
  }

  var found = List<Difference>(), start: Meter = 0
  while start < length {
    invariant every meter in 0..start {
      are_same(rules_at(before, meter), rules_at(after, meter))
        or any it in found { it.span.has(meter) }
    }

    earlier = stretches.starting_at(start, length, before)
    later = stretches.starting_at(start, earlier.span.end, after)
    if not are_same(earlier.rules, later.rules) {
      found.push(Difference { span: later.span, before: earlier.rules, after: later.rules })
    }

    start = later.span.end
  }

  found
}

// The permits that these rules name. Any other is treated just as no permit is.
pub fn Difference.named_permits(self) -> List<PermitCode> {
  var codes = Set<PermitCode>()
  for rule in @before + @after {
    if rule.allows is :holders(named) {
      for code in named { codes.add(code) }
    }

    if rule.short_stays is some(short) and short.allows is :holders(named) {
      for code in named { codes.add(code) }
    }
  }

  codes.keys().sorted()
}

// The first minutes at which the answer would be stricter, and looser.
pub data Effect { lost: Minute? = none, gained: Minute? = none }

pub fn Difference.effect(self, permit: Str?, now: Minute) -> Effect {
  var found = Effect {}
  for period in telling_periods(@before + @after, now) {
    for run in timeline.runs(@before, @after, permit, period) {
      if run.is_lost() and found.lost is none { found.lost = run.period.start }
      if run.is_gained() and found.gained is none { found.gained = run.period.start }
    }
  }

  found
}

// Whether the two ever meet with the same priority and disagree, so that neither simply wins.
pub fn are_tied(first: Restriction, second: Restriction, now: Minute) -> Bool {
  if first.rule.priority != second.rule.priority { return false }
  if first.rule.allows == second.rule.allows and first.rule.short_stays == second.rule.short_stays {
    return false
  }

  if first.span.end <= second.span.start or second.span.end <= first.span.start { return false }

  (one, other) = ([closing(first.rule)], [closing(second.rule)])
  telling_periods([first.rule, second.rule], now).any(period => {
    timeline.runs(one, other, none, period)
      .any(run => run.before is :forbidden(_) and run.after is :forbidden(_))
  })
}

// A rule that forbids parking exactly when this one is in force.
fn closing(rule: Rule) -> Rule { Rule { ..rule, allows: :nobody, short_stays: none } }

// Rules repeat weekly until one reaches its first or last date. So whatever they ever do, they
// first do within a week of now or of such a date. The eighth day is for hours that run past
// midnight.
fn telling_periods(rules: [Rule], now: Minute) -> List<Period> {
  var days: List<Day> = [clock.day_of(now)]
  for rule in rules {
    if rule.schedule.first_date is some(first) { days.push(first.day_number()) }
    if rule.schedule.last_date is some(last) { days.push(last.day_number() + 1) }
  }

  var periods = List<Period>(), covered = now
  for day in days.sorted() {
    period = Period { start: max(covered, clock.midnight(day)), end: clock.midnight(day + 8) }
    if period.start >= period.end { continue }
    periods.push(period)
    covered = period.end
  }

  periods
}
