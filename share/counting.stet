// How a car's time is counted on one stretch, and the first minute at which it can't be there.
import ./clock { ClockChange, Minute, Period }
import ./restriction { Limit, Rule, is_unlimited, permits_parking }

// `period` is the part of a stay that's to be checked, which may begin after the car has arrived.
// `clock_change` is any that comes between its arrival and the week after it's to leave.
pub data Visit { arrival: Minute, period: Period, clock_change: ClockChange? = none }
  where arrival <= period.start

// The first minute at which parking is forbidden, and the rule that forbids it. `limit` is that
// rule's if the car would be over it, and none if the rule doesn't let it park at all.
pub data Refusal { minute: Minute, rule: Rule, limit: Limit? = none }

// A car's count as `minute` begins, if it was `carried` as `start` did.
spec fn count(
  rules: [Rule],
  permit: Str?,
  change: ClockChange?,
  start: Int,
  carried: Int,
  minute: Int,
) -> Int {
  decreases minute - start

  if minute <= start { return carried }
  previous = minute - 1
  if is_unlimited(rules, permit, previous) { return 0 }
  comes_twice = change is some(:back(hour)) and hour <= previous < hour + 60
  count(rules, permit, change, start, carried, previous) + (if comes_twice { 2 } else { 1 })
}

// A minute is forbidden to a car if it would take its count past that minute's limit.
pub spec fn may_be_parked(rules: [Rule], permit: Str?, visit: Visit, minute: Int) -> Bool {
  counted = count(rules, permit, visit.clock_change, visit.arrival, 0, minute + 1)
  permits_parking(rules, permit, minute, counted)
}

// Its rule has the last word at that minute, and gives the permit just that limit or no time at
// all.
pub spec fn Refusal.names_its_cause(self, rules: [Rule], permit: Str?) -> Bool {
  @rule.decides(rules, permit, @minute) and not @rule.admits(permit) and match @limit {
    none => not @rule.lets_stay(permit, 1)
    some(limit) => @rule.lets_stay(permit, limit) and not @rule.lets_stay(permit, limit + 1)
  }
}

// Looks from the start of the visit's period until `end`.
pub fn first_refusal(rules: [Rule], permit: Str?, visit: Visit, end: Minute) -> Refusal? {
  claim if result is some(refusal) {
    visit.period.start <= refusal.minute < end
      and not may_be_parked(rules, permit, visit, refusal.minute)
      and refusal.names_its_cause(rules, permit)
  }

  claim every minute in visit.period.start..(result?.minute else end) {
    may_be_parked(rules, permit, visit, minute)
  }

  (start, change) = (visit.period.start, visit.clock_change)
  so_far = count_after(rules, permit, change, 0, Period { start: visit.arrival, end: start })
  refusal_in(rules, permit, change, so_far, Period { start, end })
}

// Minutes that are forbidden count too, since a car may have been there before they were.
fn count_after(
  rules: [Rule],
  permit: Str?,
  change: ClockChange?,
  carried: Int,
  period: Period,
) -> Int {
  claim result == count(rules, permit, change, period.start, carried, period.end)

  var minute = period.start, so_far = carried
  while minute < period.end {
    (until, pace) = steady_until(rules, change, minute, period.end)
    is_reset = restriction.allowance_at(rules, permit, minute) is :unlimited
    so_far = if is_reset { 0 } else { so_far + pace * (until - minute) }
    minute = until
  }

  so_far
}

fn refusal_in(
  rules: [Rule],
  permit: Str?,
  change: ClockChange?,
  carried: Int,
  period: Period,
) -> Refusal? {
  var minute = period.start, so_far = carried
  while minute < period.end {
    (until, pace) = steady_until(rules, change, minute, period.end)
    if restriction.deciding(rules, permit, minute) is some(at) and not rules[at].admits(permit) {
      :up_to(limit) = rules[at].allowance(permit) else return Refusal { minute, rule: rules[at] }

      // A longer limit may have let the count pass this one already.
      over = minute + max(limit - so_far, 0) / pace
      if over < until { return Refusal { minute: over, rule: rules[at], limit } }
      so_far += pace * (until - minute)
    } else {
      so_far = 0
    }

    minute = until
  }

  none
}

// Returns a later minute, up to `end`, and what each minute until then counts as. No rule starts or
// ends in between.
fn steady_until(rules: [Rule], change: ClockChange?, minute: Minute, end: Minute) -> (Minute, Int) {
  require minute < end

  until = restriction.steady_until(rules, minute, end)
  match change {
    some(:back(hour)) if minute < hour => (min(until, hour), 1)
    some(:back(hour)) if minute < hour + 60 => (min(until, hour + 60), 2)
    else => (until, 1)
  }
}
