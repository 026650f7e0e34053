// Where a permit lets someone stay for a whole visit.
import ./clock { Day, Minute, Period, minutes_per_day }
import ./restriction { Meter, Restriction, Rule, Span, is_unlimited }
import ./stretches { Stretch }

// How long after a stay ends the search goes on, to say when the car would have to move.
pub const look_ahead = 7 * minutes_per_day

// The first minute at which parking is forbidden, and the rule that forbids it.
pub data Refusal { minute: Minute, rule: Rule }

pub type Verdict = offered(move_by: Refusal?) | refused(Refusal)

pub data Answer { span: Span, verdict: Verdict }

// The meaning of a street's restrictions. A permit may park unless one that refuses it covers that
// meter and minute, and no higher one does.
pub spec fn may_park(restrictions: [Restriction], permit: Str?, meter: Int, minute: Int) -> Bool {
  every it in restrictions {
    if applies(it, meter, minute) and not it.rule.admits(permit) {
      any higher in restrictions {
        higher.rule.priority > it.rule.priority and applies(higher, meter, minute)
      }
    }
  }
}

spec fn applies(it: Restriction, meter: Int, minute: Int) -> Bool {
  it.span.start <= meter < it.span.end and it.rule.schedule.is_in_force(minute)
}

pub spec fn may_stay(restrictions: [Restriction], permit: Str?, meter: Int, stay: Period) -> Bool {
  every minute in stay.start..stay.end { may_park(restrictions, permit, meter, minute) }
}

// Whether all that a driver is told about this meter is so: that they may stay and until when, or
// that they may not and why. The page promises a week, so this doesn't go by `look_ahead`.
pub spec fn Verdict.is_true_at(
  self,
  restrictions: [Restriction],
  permit: Str?,
  meter: Int,
  stay: Period,
) -> Bool {
  week_later = stay.end + 7 * 24 * 60
  match self {
    :refused(refusal) => stay.start <= refusal.minute < stay.end
      and refusal.is_first_from(stay.start, restrictions, permit, meter)
    :offered(some(move_by)) => may_stay(restrictions, permit, meter, stay)
      and stay.end <= move_by.minute < week_later
      and move_by.is_first_from(stay.end, restrictions, permit, meter)
    :offered(none) => may_stay(restrictions, permit, meter, stay) and every minute: Minute {
      if stay.end <= minute < week_later { may_park(restrictions, permit, meter, minute) }
    }
  }
}

// Parking is allowed from `start` until the refusal's minute. Its rule then applies on this meter,
// refuses the permit, and is outranked by none.
pub spec fn Refusal.is_first_from(
  self,
  start: Minute,
  restrictions: [Restriction],
  permit: Str?,
  meter: Int,
) -> Bool {
  (every minute in start..@minute { may_park(restrictions, permit, meter, minute) })
    and not may_park(restrictions, permit, meter, @minute)
    and not @rule.admits(permit)
    and (any it in restrictions { applies(it, meter, @minute) and it.rule == @rule })
    and every it in restrictions {
      if applies(it, meter, @minute) { it.rule.priority <= @rule.priority }
    }
}

// The answers follow one another from meter `start` to `end`, so each of those has exactly one.
pub spec fn tile(found: [Answer], start: Int, end: Int) -> Bool {
  (found.first()?.span.start else end) == start
    and (found.last()?.span.end else start) == end
    and every i in 1..found.size { found[i].span.start == found[i - 1].span.end }
}

// Each answer is true of all its meters, and offers them just if the whole stay is allowed.
pub spec fn are_true(
  found: [Answer],
  restrictions: [Restriction],
  permit: Str?,
  stay: Period,
) -> Bool {
  every answer in found {
    every meter in answer.span.start..answer.span.end {
      (answer.verdict is :offered(_)) == may_stay(restrictions, permit, meter, stay)
        and answer.verdict.is_true_at(restrictions, permit, meter, stay)
    }
  }
}

// Answers for the whole street, in order. Neighbors that have the same verdict are joined.
pub fn answers(
  length: Meter,
  restrictions: [Restriction],
  permit: Str?,
  stay: Period,
) -> List<Answer> {
  // Every meter has exactly one answer.
  claim (result.last()?.span.end else 0) == length and (result.first()?.span.start else 0) == 0
  claim every i in 1..result.size { result[i].span.start == result[i - 1].span.end }

  // A meter is offered if parking is allowed for the entire stay, and only then.
  claim every answer in result {
    every meter in answer.span.start..answer.span.end {
      (answer.verdict is :offered(_)) == may_stay(restrictions, permit, meter, stay)
    }
  }

  // The time to move by, and the reason for a refusal, are right on each of its meters.
  claim every answer in result {
    every meter in answer.span.start..answer.span.end {
      answer.verdict.is_true_at(restrictions, permit, meter, stay)
    }
  }

  var found = List<Answer>()
  for stretch in stretches.along(length, restrictions) {
    verdict = verdict_on(stretch, restrictions, permit, stay)
    if found.last() is some(previous) and previous.verdict == verdict {
      span = Span { start: previous.span.start, end: stretch.span.end }
      found[found.size - 1].span = span
    } else {
      found.push(Answer { span: stretch.span, verdict })
    }
  }

  found
}

// The answers for part of a street, cut to fit it.
pub fn within(found: [Answer], part: Span) -> List<Answer> {
  claim every cut in result {
    any whole in found {
      whole.verdict == cut.verdict
        and whole.span.start <= cut.span.start
        and cut.span.end <= whole.span.end
    }
  }

  // Each meter of the part has one answer, as far as the street goes.
  spec length = found.last()?.span.end else 0
  claim if tile(found, 0, length) { tile(result, part.start, length.clamp(part.start, part.end)) }

  var cuts = List<Answer>()
  for at, answer in found {
    invariant if tile(found, 0, length) {
      tile(cuts, part.start, (found[..at].last()?.span.end else 0).clamp(part.start, part.end))
    }

    (start, end) = (max(answer.span.start, part.start), min(answer.span.end, part.end))
    if start < end { cuts.push(Answer { ..answer, span: Span { start, end } }) }
  }

  cuts
}

pub fn meters_offered(found: [Answer]) -> Int {
  claim (result > 0) == any answer in found { answer.verdict is :offered(_) }

  // It only comes to all the meters that are answered for if every one of them is offered.
  spec start = found.first()?.span.start else 0
  spec end = found.last()?.span.end else 0
  claim if tile(found, start, end) {
    result <= end - start
      and (result == end - start) == every answer in found { answer.verdict is :offered(_) }
  }

  found.sum(answer => if answer.verdict is :offered(_) { answer.span.length() } else { 0 })
}

fn verdict_on(
  stretch: Stretch,
  restrictions: [Restriction],
  permit: Str?,
  stay: Period,
) -> Verdict {
  proved require stretch.is_true_to(restrictions)
  claim every meter in stretch.span.start..stretch.span.end {
    (result is :offered(_)) == may_stay(restrictions, permit, meter, stay)
      and result.is_true_at(restrictions, permit, meter, stay)
  }

  if first_refusal(stretch.rules, permit, stay) is some(refusal) { return :refused(refusal) }
  :offered(first_refusal(stretch.rules, permit, Period {
    start: stay.end,
    end: stay.end + look_ahead,
  }))
}

pub fn first_refusal(rules: [Rule], permit: Str?, period: Period) -> Refusal? {
  claim if result is some(refusal) {
    period.start <= refusal.minute < period.end
      and not is_unlimited(rules, permit, refusal.minute)
      and refusal.rule.forbids(rules, permit, refusal.minute)
  }

  claim every minute in period.start..(result?.minute else period.end) {
    is_unlimited(rules, permit, minute)
  }

  var minute = period.start
  while minute < period.end {
    if restriction.refusing(rules, permit, minute) is some(at) {
      return Refusal { minute, rule: rules[at] }
    }

    minute = restriction.steady_until(rules, minute, period.end)
  }

  none
}

// What `tile` comes to: no meter is missed, none is answered twice, and none is outside.
pub proof fn each_meter_has_one_answer(found: [Answer], start: Int, end: Int) {
  require tile(found, start, end)
  claim every meter in start..end {
    any answer in found { answer.span.start <= meter < answer.span.end }
  }

  claim every answer in found { start <= answer.span.start and answer.span.end <= end }
  claim every j in 0..found.size {
    every i in 0..j { found[i].span.end <= found[j].span.start }
  }

  if found.last() is some(last) {
    each_meter_has_one_answer(found[..found.size - 1], start, last.span.start)
  }
}

// So counting the meters that are offered tells whether a stay is allowed on all of a span.
pub proof fn all_meters_are_offered_just_if_allowed(
  found: [Answer],
  span: Span,
  end: Int,
  restrictions: [Restriction],
  permit: Str?,
  stay: Period,
) {
  require tile(found, span.start, end) and end <= span.end
  require are_true(found, restrictions, permit, stay)
  claim (meters_offered(found) == span.length())
    == (end == span.end
      and every meter in span.start..span.end { may_stay(restrictions, permit, meter, stay) })

  each_meter_has_one_answer(found, span.start, end)
}

// The harm to avoid is a fine. If one of the highest restrictions there is closes a meter for even
// one minute of a stay, nothing else on the street can get that meter offered.
pub proof fn a_closed_meter_is_never_offered(
  length: Meter,
  restrictions: [Restriction],
  permit: Str?,
  stay: Period,
  closure: Restriction,
  meter: Int,
  minute: Int,
) {
  require restrictions.has(closure) and closure.rule.allows is :nobody
  require every other in restrictions { other.rule.priority <= closure.rule.priority }
  require applies(closure, meter, minute) and stay.start <= minute < stay.end
  claim every answer in answers(length, restrictions, permit, stay) {
    if answer.span.has(meter) { answer.verdict is :refused(_) }
  }
}

// Nor is a driver fined for staying on until they were told to move, or for the week after their
// stay if they were told that there's no need.
pub proof fn a_driver_is_told_to_move_before_a_meter_closes(
  length: Meter,
  restrictions: [Restriction],
  permit: Str?,
  stay: Period,
  closure: Restriction,
  meter: Int,
  minute: Int,
) {
  require restrictions.has(closure) and not closure.rule.admits(permit)
  require every other in restrictions { other.rule.priority <= closure.rule.priority }
  require applies(closure, meter, minute) and stay.end <= minute < stay.end + 7 * 24 * 60
  claim every answer in answers(length, restrictions, permit, stay) {
    if answer.span.has(meter) and answer.verdict is :offered(move_by) {
      move_by is some(refusal) and refusal.minute <= minute
    }
  }
}

// The page leaves out restrictions that have ended, and the search doesn't. From that day on, it
// makes no difference to who may park.
pub proof fn leaving_out_what_has_ended_changes_nothing(
  restrictions: [Restriction],
  today: Day,
  permit: Str?,
  meter: Int,
  minute: Minute,
) {
  require minute >= today * 1_440
  claim may_park(restriction.not_ended(restrictions, today), permit, meter, minute)
    == may_park(restrictions, permit, meter, minute)
}
