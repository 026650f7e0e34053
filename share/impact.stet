// What a draft would change: on which meters, for whom, and from when.
import ./clock { Day, Minute, Period }
import ./permit { PermitCode }
import ./restriction { Meter, Restriction, Rule, Span, is_unlimited, permits_parking }
import ./schedule
import ./timeline
import ./stretches { are_rules_at, are_same, rules_at }

pub data Difference { span: Span, before: List<Rule>, after: List<Rule> }

// The stretches whose rules differ, in order.
pub fn differences(length: Meter, before: [Restriction], after: [Restriction]) -> List<Difference> {
  // What's shown for a meter is true of it, and no meter that changes is left out.
  claim every it in result {
    not are_same(it.before, it.after) and every meter in it.span.start..it.span.end {
      are_rules_at(it.before, before, meter) and are_rules_at(it.after, after, meter)
    }
  }

  claim every meter in 0..length {
    are_same(rules_at(before, meter), rules_at(after, meter))
      or any it in result { it.span.has(meter) }
  }

  var found = List<Difference>(), start: Meter = 0
  while start < length {
    invariant every meter in 0..start {
      are_same(rules_at(before, meter), rules_at(after, meter))
        or any it in found { it.span.has(meter) }
    }

    earlier = stretches.starting_at(start, length, before)
    later = stretches.starting_at(start, earlier.span.end, after)
    if not are_same(earlier.rules, later.rules) {
      found.push(Difference { span: later.span, before: earlier.rules, after: later.rules })
    }

    start = later.span.end
  }

  found
}

// The permits that these rules name. Any other is treated just as no permit is.
pub fn Difference.named_permits(self) -> List<PermitCode> {
  claim every code: PermitCode {
    result.has(code)
      or every rule in @before + @after { rule.allowance(code) == rule.allowance(none) }
  }

  Set.of((@before + @after).flat_map(rule => rule.named_permits())).keys().sorted()
}

// The first minutes at which the answer would be stricter, and looser.
pub data Effect { lost: Minute? = none, gained: Minute? = none }

pub fn Difference.effect(self, permit: Str?, now: Minute) -> Effect {
  // The page says "No change" only if these drivers' answers stay the same from now on.
  claim if result == Effect {} {
    every minute: Minute {
      if minute >= now { @keeps_answer(permit, minute) }
    }
  }

  periods = telling_periods(@before + @after, now)
  var found = Effect {}
  for at, period in periods {
    invariant if found == Effect {} {
      every done in periods[..at] {
        every minute in done.start..done.end { @keeps_answer(permit, minute) }
      }
    }

    spec earlier = found
    runs = timeline.runs(@before, @after, permit, period)
    for i, run in runs {
      invariant if found == Effect {} {
        earlier == Effect {} and every done in runs[..i] {
          every minute in done.period.start..done.period.end { @keeps_answer(permit, minute) }
        }
      }

      if run.is_lost() and found.lost is none { found.lost = run.period.start }
      if run.is_gained() and found.gained is none { found.gained = run.period.start }
    }
  }

  prove every minute: Minute {
    if found == Effect {} and minute >= now { @keeps_answer(permit, minute) }
  } by {
    weeks_repeat(self, permit, now, minute)
  }

  found
}

// The minute is unlimited on both sides, or has the same limit, or is forbidden on both.
spec fn Difference.keeps_answer(self, permit: Str?, minute: Int) -> Bool {
  is_unlimited(@before, permit, minute) == is_unlimited(@after, permit, minute)
    and every count: Int {
      if count >= 1 {
        permits_parking(@before, permit, minute, count)
          == permits_parking(@after, permit, minute, count)
      }
    }
}

// Whether the minute is within eight days of now, or of a date on which one of the rules begins or
// ends.
spec fn is_telling(rules: [Rule], now: Minute, minute: Int) -> Bool {
  day = minute.floor_div(1_440)
  day < now.floor_div(1_440) + 8 or any rule in rules { rule.schedule.has_date_before(day) }
}

proof fn weeks_repeat(difference: Difference, permit: Str?, now: Minute, minute: Minute) {
  spec rules = difference.before + difference.after

  require minute >= now and every other: Minute {
    if other >= now and is_telling(rules, now, other) { difference.keeps_answer(permit, other) }
  }

  decreases minute - now

  claim difference.keeps_answer(permit, minute)

  if not is_telling(rules, now, minute) {
    weeks_repeat(difference, permit, now, minute - 7 * 1_440)
    prove every rule in rules {
      rule.schedule.includes(minute) == rule.schedule.includes(minute - 7 * 1_440)
    } by {
      schedule.repeats_weekly(rule.schedule, minute)
    }
  }
}

// Whether the two ever meet with the same priority and disagree, so that neither simply wins.
pub fn are_tied(first: Restriction, second: Restriction, now: Minute) -> Bool {
  if first.rule.priority != second.rule.priority { return false }
  if first.rule.allows == second.rule.allows and first.rule.short_stays == second.rule.short_stays {
    return false
  }

  if first.span.end <= second.span.start or second.span.end <= first.span.start { return false }

  (one, other) = ([closing(first.rule)], [closing(second.rule)])
  telling_periods([first.rule, second.rule], now).any(period => {
    timeline.runs(one, other, none, period)
      .any(run => run.before is :forbidden(_) and run.after is :forbidden(_))
  })
}

// A rule that forbids parking exactly when this one is in force.
fn closing(rule: Rule) -> Rule { Rule { ..rule, allows: :nobody, short_stays: none } }

// Rules repeat weekly until one reaches its first or last date. So whatever they ever do, they
// first do within a week of now or of such a date. The eighth day is for hours that run past
// midnight.
fn telling_periods(rules: [Rule], now: Minute) -> List<Period> {
  claim every minute: Minute {
    if minute >= now and is_telling(rules, now, minute) {
      any period in result { period.start <= minute < period.end }
    }
  }

  var days: List<Day> = [clock.day_of(now)]
  for at, rule in rules {
    invariant days.has(now.floor_div(1_440)) and every done in rules[..at] {
      (if done.schedule.first_date is some(first) { days.has(first.day_number()) })
        and (if done.schedule.last_date is some(last) { days.has(last.day_number() + 1) })
    }

    if rule.schedule.first_date is some(first) { days.push(first.day_number()) }
    if rule.schedule.last_date is some(last) { days.push(last.day_number() + 1) }
  }

  days.sort()
  var periods = List<Period>(), covered = now
  for at, day in days {
    invariant covered >= now and every done in days[..at] { (done + 8) * 1_440 <= covered }
    invariant every minute in now..covered {
      if any start in days { start * 1_440 <= minute < (start + 8) * 1_440 } {
        any period in periods { period.start <= minute < period.end }
      }
    }

    period = Period { start: max(covered, clock.midnight(day)), end: clock.midnight(day + 8) }
    if period.start >= period.end { continue }
    periods.push(period)
    covered = period.end
  }

  periods
}
