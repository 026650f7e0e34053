// Where a permit lets someone stay for a whole visit.
import ./clock { Day, Minute }
import ./counting { Refusal, Visit }
import ./restriction { Meter, Restriction, Rule, Span, is_unlimited, permits_parking }
import ./stretches { Stretch }

// `to_leave` is for the meters that a driver is looking to move from, whatever their rules say.
pub type Verdict = offered(move_by: Refusal?) | refused(Refusal) | to_leave

// `notes` has the restrictions whose notes go with an offer.
pub data Answer { span: Span, verdict: Verdict, notes: List<Restriction> = [] }

// The meaning of a street's restrictions: a car on a meter answers to the rules that cover it.
pub spec fn may_park(
  restrictions: [Restriction],
  permit: Str?,
  meter: Int,
  visit: Visit,
  minute: Int,
) -> Bool {
  counting.may_be_parked(rules_on(restrictions, meter), permit, visit, minute)
}

spec fn rules_on(restrictions: [Restriction], meter: Int) -> [Rule] {
  opaque

  claim stretches.are_rules_at(result, restrictions, meter)

  restrictions.filter(it => it.span.start <= meter < it.span.end).map(it => it.rule)
}

pub spec fn applies(it: Restriction, meter: Int, minute: Int) -> Bool {
  it.span.start <= meter < it.span.end and it.rule.schedule.includes(minute)
}

pub spec fn may_stay(restrictions: [Restriction], permit: Str?, meter: Int, visit: Visit) -> Bool {
  may_stay_until(restrictions, permit, meter, visit, visit.period.end)
}

spec fn may_stay_until(
  restrictions: [Restriction],
  permit: Str?,
  meter: Int,
  visit: Visit,
  end: Int,
) -> Bool {
  every minute in visit.period.start..end { may_park(restrictions, permit, meter, visit, minute) }
}

// Whether all that a driver is told about this meter is so: that they may stay and until when, or
// that they may not and why. The page promises a week, so this doesn't go by `look_ahead`.
pub spec fn Verdict.is_true_at(
  self,
  restrictions: [Restriction],
  permit: Str?,
  meter: Int,
  visit: Visit,
) -> Bool {
  stay = visit.period
  week_later = stay.end + 7 * 24 * 60
  match self {
    :refused(refusal) => stay.start <= refusal.minute < stay.end
      and is_first(refusal, restrictions, permit, meter, visit)
    :offered(some(move_by)) => stay.end <= move_by.minute < week_later
      and is_first(move_by, restrictions, permit, meter, visit)
    :offered(none) => may_stay_until(restrictions, permit, meter, visit, week_later)
    :to_leave => false
  }
}

// Parking is allowed until the refusal's minute, when its rule forbids it on this meter.
spec fn is_first(
  refusal: Refusal,
  restrictions: [Restriction],
  permit: Str?,
  meter: Int,
  visit: Visit,
) -> Bool {
  may_stay_until(restrictions, permit, meter, visit, refusal.minute)
    and not may_park(restrictions, permit, meter, visit, refusal.minute)
    and refusal.names_its_cause(rules_on(restrictions, meter), permit)
}

// The answers follow one another from meter `start` to `end`, so each of those has exactly one.
pub spec fn tile(found: [Answer], start: Int, end: Int) -> Bool {
  (found.first()?.span.start else end) == start
    and (found.last()?.span.end else start) == end
    and every i in 1..found.size { found[i].span.start == found[i - 1].span.end }
}

// Each answer is true of all its meters, and offers them just if the whole stay is allowed. The one
// exception is any meters that the driver is `to_leave`, which say so.
pub spec fn are_true(
  found: [Answer],
  restrictions: [Restriction],
  permit: Str?,
  visit: Visit,
  to_leave: Span?,
) -> Bool {
  every answer in found {
    every meter in answer.span.start..answer.span.end {
      if to_leave is some(span) and span.start <= meter < span.end {
        answer.verdict is :to_leave
      } else {
        (answer.verdict is :offered(_)) == may_stay(restrictions, permit, meter, visit)
          and answer.verdict.is_true_at(restrictions, permit, meter, visit)
      }
    }
  }
}

// Answers for the whole street, in order. Neighbors that have the same verdict are joined.
pub fn answers(
  length: Meter,
  restrictions: [Restriction],
  permit: Str?,
  visit: Visit,
) -> List<Answer> {
  // Every meter has exactly one answer.
  claim (result.last()?.span.end else 0) == length and (result.first()?.span.start else 0) == 0
  claim every i in 1..result.size { result[i].span.start == result[i - 1].span.end }

  // A meter is offered if parking is allowed for the entire stay, and only then.
  claim every answer in result {
    every meter in answer.span.start..answer.span.end {
      (answer.verdict is :offered(_)) == may_stay(restrictions, permit, meter, visit)
    }
  }

  // The time to move by, and the reason for a refusal, are right on each of its meters.
  claim every answer in result {
    every meter in answer.span.start..answer.span.end {
      answer.verdict.is_true_at(restrictions, permit, meter, visit)
    }
  }

  var found = List<Answer>()
  for stretch in stretches.along(length, restrictions) {
    verdict = verdict_on(stretch, restrictions, permit, visit)
    if found.last() is some(previous) and previous.verdict == verdict {
      span = Span { start: previous.span.start, end: stretch.span.end }
      found[found.size - 1].span = span
    } else {
      found.push(Answer { span: stretch.span, verdict })
    }
  }

  found
}

spec fn Answer.is_cut_from(self, found: [Answer]) -> Bool {
  any whole in found {
    whole.verdict == @verdict and whole.span.start <= @span.start and @span.end <= whole.span.end
  }
}

// The answers for part of a street, cut to fit it.
pub fn within(found: [Answer], part: Span) -> List<Answer> {
  claim every cut in result {
    cut.is_cut_from(found) and part.start <= cut.span.start and cut.span.end <= part.end
  }

  // Each meter of the part has one answer, as far as the street goes.
  spec length = found.last()?.span.end else 0
  claim if tile(found, 0, length) { tile(result, part.start, length.clamp(part.start, part.end)) }

  var cuts = List<Answer>()
  for at, answer in found {
    invariant if tile(found, 0, length) {
      tile(cuts, part.start, (found[..at].last()?.span.end else 0).clamp(part.start, part.end))
    }

    (start, end) = (max(answer.span.start, part.start), min(answer.span.end, part.end))
    if start < end { cuts.push(Answer { ..answer, span: Span { start, end } }) }
  }

  cuts
}

// A whole street's answers, for a driver who is to leave one part of it.
pub fn marked_to_leave(found: [Answer], part: Span) -> List<Answer> {
  spec end = found.last()?.span.end else 0
  claim if tile(found, 0, end) { tile(result, 0, end) }
  claim if tile(found, 0, end) {
    every cut in result {
      if cut.span.end <= part.start or part.end <= cut.span.start {
        cut.is_cut_from(found)
      } else {
        cut.verdict is :to_leave and part.start <= cut.span.start and cut.span.end <= part.end
      }
    }
  }

  length = found.last()?.span.end else 0
  prove if tile(found, 0, length) {
    every it in found { it.span.end <= length }
  } by {
    each_meter_has_one_answer(found, 0, length)
  }

  if part.start >= length { return found }

  var cuts = List<Answer>()
  if part.start > 0 { cuts = within(found, Span { start: 0, end: part.start }) }
  cuts.push(Answer { span: Span { ..part, end: min(part.end, length) }, verdict: :to_leave })
  if part.end < length {
    cuts.extend(within(found, Span { start: part.end, end: length }))
  }

  cuts
}

pub fn meters_offered(found: [Answer]) -> Int {
  claim (result > 0) == any answer in found { answer.verdict is :offered(_) }

  // It only comes to all the meters that are answered for if every one of them is offered.
  spec start = found.first()?.span.start else 0
  spec end = found.last()?.span.end else 0
  claim if tile(found, start, end) {
    result <= end - start
      and (result == end - start) == every answer in found { answer.verdict is :offered(_) }
  }

  found.sum(answer => if answer.verdict is :offered(_) { answer.span.length() } else { 0 })
}

fn verdict_on(
  stretch: Stretch,
  restrictions: [Restriction],
  permit: Str?,
  visit: Visit,
) -> Verdict {
  proved require stretch.is_true_to(restrictions)
  claim every meter in stretch.span.start..stretch.span.end {
    (result is :offered(_)) == may_stay(restrictions, permit, meter, visit)
      and result.is_true_at(restrictions, permit, meter, visit)
  }

  prove every meter in stretch.span.start..stretch.span.end {
    counting.answer_alike(stretch.rules, rules_on(restrictions, meter), permit, visit)
  } by {
    counting.order_makes_no_difference(stretch.rules, rules_on(restrictions, meter), permit, visit)
  }

  match counting.first_refusal(stretch.rules, permit, visit) {
    some(refusal) if refusal.minute < visit.period.end => :refused(refusal)
    move_by => :offered(move_by)
  }
}

// What `tile` comes to: no meter is missed, none is answered twice, and none is outside.
pub proof fn each_meter_has_one_answer(found: [Answer], start: Int, end: Int) {
  require tile(found, start, end)
  claim every meter in start..end {
    any answer in found { answer.span.start <= meter < answer.span.end }
  }

  claim every answer in found { start <= answer.span.start and answer.span.end <= end }
  claim every j in 0..found.size {
    every i in 0..j { found[i].span.end <= found[j].span.start }
  }

  if found.last() is some(last) {
    each_meter_has_one_answer(found[..found.size - 1], start, last.span.start)
  }
}

// So counting the meters that are offered tells whether a stay is allowed on all of a span.
pub proof fn all_meters_are_offered_just_if_allowed(
  found: [Answer],
  span: Span,
  end: Int,
  restrictions: [Restriction],
  permit: Str?,
  visit: Visit,
) {
  require tile(found, span.start, end) and end <= span.end
  require are_true(found, restrictions, permit, visit, none)
  claim (meters_offered(found) == span.length())
    == (end == span.end
      and every meter in span.start..span.end { may_stay(restrictions, permit, meter, visit) })

  each_meter_has_one_answer(found, span.start, end)
}

// The harm to avoid is a fine. If one of the highest restrictions there is closes a meter for even
// one minute of a stay, nothing else on the street can get that meter offered.
pub proof fn a_closed_meter_is_never_offered(
  length: Meter,
  restrictions: [Restriction],
  permit: Str?,
  visit: Visit,
  closure: Restriction,
  meter: Int,
  minute: Int,
) {
  require restrictions.has(closure) and closure.rule.allows is :nobody
  require closure.rule.short_stays is none
  require every other in restrictions { other.rule.priority <= closure.rule.priority }
  require applies(closure, meter, minute) and visit.period.start <= minute < visit.period.end
  claim every answer in answers(length, restrictions, permit, visit) {
    if answer.span.has(meter) { answer.verdict is :refused(_) }
  }
}

// Nor is a driver fined for staying on until they were told to move, or for the week after their
// stay if they were told that there's no need.
pub proof fn a_driver_is_told_to_move_before_a_meter_closes(
  length: Meter,
  restrictions: [Restriction],
  permit: Str?,
  visit: Visit,
  closure: Restriction,
  meter: Int,
  minute: Int,
) {
  require restrictions.has(closure) and not closure.rule.lets_stay(permit, 1)
  require every other in restrictions { other.rule.priority <= closure.rule.priority }
  require applies(closure, meter, minute)
  require visit.period.start <= visit.period.end <= minute < visit.period.end + 7 * 24 * 60
  claim every answer in answers(length, restrictions, permit, visit) {
    if answer.span.has(meter) and answer.verdict is :offered(move_by) {
      move_by is some(refusal) and refusal.minute <= minute
    }
  }
}

// Nor for overstaying. Say that one of the highest restrictions gives the permit only a short stay,
// and applies from `from` until `to`, which is longer than that by a stopwatch. A driver who is
// there by `from` is told to be gone before `to`, however much of their stay has passed.
pub proof fn a_driver_never_overstays_a_limit(
  length: Meter,
  restrictions: [Restriction],
  permit: Str?,
  visit: Visit,
  bay: Restriction,
  meter: Int,
  from: Minute,
  to: Minute,
) {
  spec extra = if visit.clock_change is some(:back(hour)) and from <= hour and hour + 60 <= to {
    60
  } else {
    0
  }

  require restrictions.has(bay) and not bay.rule.admits(permit)
  require bay.rule.short_stays is some(short) and to - from + extra > short.limit
  require every other in restrictions { other.rule.priority <= bay.rule.priority }
  require every minute in from..to { applies(bay, meter, minute) }
  require visit.arrival <= from < to and visit.period.start < to

  claim every answer in answers(length, restrictions, permit, visit) {
    if answer.span.has(meter) and answer.verdict is :offered(move_by) {
      visit.period.end < to and (move_by?.minute else visit.period.end + 7 * 24 * 60) < to
    }
  }

  counting.a_limit_is_enforced(rules_on(restrictions, meter), permit, visit, bay.rule, from, to)
  prove not may_park(restrictions, permit, meter, visit, to - 1)
}

// Where no restriction allows short stays, the count and the clocks make no difference.
pub proof fn without_short_stays_only_the_minute_matters(
  restrictions: [Restriction],
  permit: Str?,
  meter: Int,
  visit: Visit,
  minute: Minute,
) {
  require every it in restrictions {
    if it.span.has(meter) { it.rule.short_stays is none }
  }

  claim may_park(restrictions, permit, meter, visit, minute) == every it in restrictions {
    if applies(it, meter, minute) and not it.rule.admits(permit) {
      any higher in restrictions {
        higher.rule.priority > it.rule.priority and applies(higher, meter, minute)
      }
    }
  }
}

// The page leaves out restrictions that have ended, and the search doesn't. From that day on, it
// makes no difference to who may park, or for how long.
pub proof fn leaving_out_what_has_ended_changes_nothing(
  restrictions: [Restriction],
  today: Day,
  permit: Str?,
  meter: Int,
  minute: Minute,
) {
  require minute >= today * 1_440

  spec all = rules_on(restrictions, meter)
  spec current = rules_on(restriction.not_ended(restrictions, today), meter)
  claim is_unlimited(current, permit, minute) == is_unlimited(all, permit, minute)
  claim every count: Int {
    permits_parking(current, permit, minute, count) == permits_parking(all, permit, minute, count)
  }
}
