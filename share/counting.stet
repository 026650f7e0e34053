// How a car's time is counted on one stretch, and the first minute at which it can't be there.
import ./clock { ClockChange, Minute, Period, minutes_per_day }
import ./restriction { Limit, Rule, is_unlimited, permits_parking }

// How long after a stay ends the search goes on, to say when the car would have to move.
pub const look_ahead = 7 * minutes_per_day

// `period` is the part of a stay that's to be checked, which may begin after the car has arrived.
// `clock_change` is any that comes between its arrival and the week after it's to leave.
pub data Visit { arrival: Minute, period: Period, clock_change: ClockChange? = none }
  where arrival <= period.start

// The first minute at which parking is forbidden, and the rule that forbids it. `limit` is that
// rule's if the car would be over it, and none if the rule doesn't let it park at all.
pub data Refusal { minute: Minute, rule: Rule, limit: Limit? = none }

// A car's count as `minute` begins, if it was `carried` as `start` did.
spec fn count(
  rules: [Rule],
  permit: Str?,
  change: ClockChange?,
  start: Int,
  carried: Int,
  minute: Int,
) -> Int {
  decreases minute - start
  claim if carried >= 0 { result >= 0 }

  if minute <= start { return carried }
  previous = minute - 1
  if is_unlimited(rules, permit, previous) { return 0 }
  comes_twice = change is some(:back(hour)) and hour <= previous < hour + 60
  count(rules, permit, change, start, carried, previous) + (if comes_twice { 2 } else { 1 })
}

// A minute is forbidden to a car if it would take its count, or its real time, past that minute's
// limit. But if the count forbids a later minute of the hour that comes twice, the car is to be
// gone before the clocks go back, so real time doesn't come into it.
pub spec fn may_be_parked(rules: [Rule], permit: Str?, visit: Visit, minute: Int) -> Bool {
  opaque

  is_within_count(rules, permit, visit, minute)
    and if visit.clock_change is some(change) {
      is_within_real_time(rules, permit, visit.arrival, change, minute)
        or any later in minute..min(change.hour() + 60, visit.period.end + 7 * 24 * 60) {
          not is_within_count(rules, permit, visit, later)
        }
    }
}

spec fn is_within_count(rules: [Rule], permit: Str?, visit: Visit, minute: Int) -> Bool {
  counted = count(rules, permit, visit.clock_change, visit.arrival, 0, minute + 1)
  permits_parking(rules, permit, minute, counted)
}

// If a rule starts or ends in the hour that the clocks skip or repeat, the count can fall short of
// the time that the car has really been there. So after they jump, it's held to that time too.
spec fn is_within_real_time(
  rules: [Rule],
  permit: Str?,
  arrival: Minute,
  change: ClockChange,
  minute: Int,
) -> Bool {
  from = if change is :back(hour) { hour + 60 } else { change.hour() }
  to = if change is :forward(hour) { hour + 60 } else { change.hour() }
  at_jump = count(rules, permit, none, arrival, 0, from)
  if arrival < from and minute >= to {
    permits_parking(rules, permit, minute, count(rules, permit, none, to, at_jump, minute + 1))
  }
}

// Its rule has the last word at that minute, and gives the permit just that limit or no time at
// all.
pub spec fn Refusal.names_its_cause(self, rules: [Rule], permit: Str?) -> Bool {
  @rule.decides(rules, permit, @minute) and not @rule.admits(permit) and match @limit {
    none => not @rule.lets_stay(permit, 1)
    some(limit) => @rule.lets_stay(permit, limit) and not @rule.lets_stay(permit, limit + 1)
  }
}

// Looks through the visit's period and the week after it.
pub fn first_refusal(rules: [Rule], permit: Str?, visit: Visit) -> Refusal? {
  spec week_later = visit.period.end + 7 * 24 * 60
  claim if result is some(refusal) {
    visit.period.start <= refusal.minute < week_later
      and not may_be_parked(rules, permit, visit, refusal.minute)
      and refusal.names_its_cause(rules, permit)
  }

  claim every minute in visit.period.start..(result?.minute else week_later) {
    may_be_parked(rules, permit, visit, minute)
  }

  period = Period { ..visit.period, end: visit.period.end + look_ahead }
  by_count = refusal_from(rules, permit, visit.clock_change, visit.arrival, 0, period)
  change = visit.clock_change else return by_count
  (from, to) = match change {
    :forward(hour) => (hour, hour + 60)
    :back(hour) => (hour + 60, hour)
  }

  // Real time only matters to a car that has a limit, and is still there after the clocks jump.
  if visit.arrival >= from or rules.all(rule => rule.short_stays is none) { return by_count }
  if by_count is some(refusal) and refusal.minute < change.hour() + 60 { return by_count }

  at_jump = count_after(rules, permit, none, 0, Period { start: visit.arrival, end: from })
  after_jump = Period { start: max(to, period.start), end: by_count?.minute else period.end }
  refusal_from(rules, permit, none, to, at_jump, after_jump) else by_count
}

// Minutes that are forbidden count too, since a car may have been there before they were.
fn count_after(
  rules: [Rule],
  permit: Str?,
  change: ClockChange?,
  carried: Int,
  period: Period,
) -> Int {
  claim result == count(rules, permit, change, period.start, carried, period.end)

  var minute = period.start, so_far = carried
  while minute < period.end {
    invariant period.start <= minute <= max(period.start, period.end)
    invariant so_far == count(rules, permit, change, period.start, carried, minute)

    Stride { until, pace } = stride_from(rules, change, minute, period.end)
    proof counts_steadily(rules, permit, change, period.start, carried, minute, until, pace)
    is_reset = restriction.allowance_at(rules, permit, minute) is :unlimited
    so_far = if is_reset { 0 } else { so_far + pace * (until - minute) }
    minute = until
  }

  so_far
}

// The first refusal in `period`, for a car whose count was `carried` at `start`.
fn refusal_from(
  rules: [Rule],
  permit: Str?,
  change: ClockChange?,
  start: Minute,
  carried: Int,
  period: Period,
) -> Refusal? {
  proved require start <= period.start and carried >= 0
  claim if result is some(refusal) {
    period.start <= refusal.minute < period.end
      and not permits_parking(
        rules,
        permit,
        refusal.minute,
        count(rules, permit, change, start, carried, refusal.minute + 1),
      )
      and refusal.names_its_cause(rules, permit)
  }

  claim every minute in period.start..(result?.minute else period.end) {
    permits_parking(rules, permit, minute, count(rules, permit, change, start, carried, minute + 1))
  }

  var minute = period.start
  var so_far = count_after(rules, permit, change, carried, Period { start, end: period.start })
  while minute < period.end {
    invariant period.start <= minute
      and so_far == count(rules, permit, change, start, carried, minute)
    invariant every earlier in period.start..minute {
      permits_parking(
        rules,
        permit,
        earlier,
        count(rules, permit, change, start, carried, earlier + 1),
      )
    }

    Stride { until, pace } = stride_from(rules, change, minute, period.end)
    proof counts_steadily(rules, permit, change, start, carried, minute, until, pace)
    if restriction.deciding(rules, permit, minute) is some(at) and not rules[at].admits(permit) {
      :up_to(limit) = rules[at].allowance(permit) else return Refusal { minute, rule: rules[at] }

      // A longer limit may have let the count pass this one already.
      over = minute + max(limit - so_far, 0) / pace
      if over < until { return Refusal { minute: over, rule: rules[at], limit } }
      so_far += pace * (until - minute)
    } else {
      so_far = 0
    }

    minute = until
  }

  none
}

// Some minutes that can be counted in one step. No rule starts or ends before `until`, and each
// minute until then counts as `pace`.
data Stride { until: Minute, pace: Int }

fn stride_from(rules: [Rule], change: ClockChange?, minute: Minute, end: Minute) -> Stride {
  require minute < end
  claim minute < result.until <= end and is_steady(rules, change, minute, result.until, result.pace)

  until = restriction.all_steady_until(rules, minute, end)
  match change {
    some(:back(hour)) if minute < hour => Stride { until: min(until, hour), pace: 1 }
    some(:back(hour)) if minute < hour + 60 => Stride { until: min(until, hour + 60), pace: 2 }
    else => Stride { until, pace: 1 }
  }
}

spec fn is_steady(rules: [Rule], change: ClockChange?, from: Int, until: Int, pace: Int) -> Bool {
  (pace == 1 or pace == 2) and every minute in from..until {
    (pace == 2) == (change is some(:back(hour)) and hour <= minute < hour + 60)
      and every rule in rules {
        rule.schedule.includes(minute) == rule.schedule.includes(from)
      }
  }
}

// So the code can count from one rule's start or end to the next in a single step.
proof fn counts_steadily(
  rules: [Rule],
  permit: Str?,
  change: ClockChange?,
  start: Int,
  carried: Int,
  from: Int,
  until: Int,
  pace: Int,
) {
  require start <= from <= until and is_steady(rules, change, from, until, pace)
  decreases until - from

  spec so_far = count(rules, permit, change, start, carried, from)
  claim every minute in from..until {
    count(rules, permit, change, start, carried, minute + 1)
      == (if is_unlimited(rules, permit, from) { 0 } else { so_far + pace * (minute + 1 - from) })
  }

  if from < until {
    counts_steadily(rules, permit, change, start, carried, from, until - 1, pace)
    prove is_unlimited(rules, permit, until - 1) == is_unlimited(rules, permit, from)
  }
}

pub spec fn answer_alike(first: [Rule], second: [Rule], permit: Str?, visit: Visit) -> Bool {
  every minute in visit.period.start..visit.period.end + 7 * 24 * 60 {
    may_be_parked(first, permit, visit, minute) == may_be_parked(second, permit, visit, minute)
  }
}

// A stretch has its rules in the order of its first meter, and without repeats.
pub proof fn order_makes_no_difference(first: [Rule], second: [Rule], permit: Str?, visit: Visit) {
  require (every rule in first { second.has(rule) }) and every rule in second { first.has(rule) }
  claim answer_alike(first, second, permit, visit)

  prove every minute in visit.period.start..visit.period.end + 7 * 24 * 60 {
    may_be_parked(first, permit, visit, minute) == may_be_parked(second, permit, visit, minute)
  } by {
    unfold may_be_parked(first, permit, visit, minute)
    unfold may_be_parked(second, permit, visit, minute)
  }
}

proof fn counts_alike(
  first: [Rule],
  second: [Rule],
  permit: Str?,
  change: ClockChange?,
  start: Int,
  carried: Int,
  minute: Int,
) {
  about count(first, permit, change, start, carried, minute),
    count(second, permit, change, start, carried, minute)

  require (every rule in first { second.has(rule) }) and every rule in second { first.has(rule) }
  decreases minute - start

  claim count(first, permit, change, start, carried, minute)
    == count(second, permit, change, start, carried, minute)

  if minute > start {
    counts_alike(first, second, permit, change, start, carried, minute - 1)
  }
}

// While one of the highest rules gives a car only a short stay, its count keeps up with the time.
pub proof fn a_limit_is_enforced(
  rules: [Rule],
  permit: Str?,
  visit: Visit,
  bay: Rule,
  from: Int,
  to: Int,
) {
  spec extra = if visit.clock_change is some(:back(hour)) and from <= hour and hour + 60 <= to {
    60
  } else {
    0
  }

  require rules.has(bay) and not bay.lets_stay(permit, to - from + extra)
  require every other in rules { other.priority <= bay.priority }
  require visit.arrival <= from < to and every minute in from..to { bay.schedule.includes(minute) }

  claim not may_be_parked(rules, permit, visit, to - 1)

  prove every minute in from..=to {
    count(rules, permit, visit.clock_change, visit.arrival, 0, minute)
      >= minute
        - from
        + (if visit.clock_change is some(:back(hour)) and from <= hour {
          (minute - hour).clamp(0, 60)
        } else {
          0
        })
  }
}
