// Which restrictions' notes go with an offer. A note is where a charge is written.
import ./clock { Minute, Period }
import ./counting { Refusal, Visit, look_ahead }
import ./parking { Answer }
import ./restriction { Restriction, Rule, Span }
import ./stretches { Stretch }

pub spec fn are_given(found: [Answer], restrictions: [Restriction], visit: Visit) -> Bool {
  every answer in found { are_right(answer.notes, restrictions, answer, visit) }
}

// These are the notes that are due, once each, and no others.
spec fn are_right(
  notes: [Restriction],
  restrictions: [Restriction],
  answer: Answer,
  visit: Visit,
) -> Bool {
  (every it in restrictions { notes.has(it) == is_due(it, restrictions, answer, visit) })
    and (every it in notes { restrictions.has(it) })
    and every j in 0..notes.size {
      every i in 0..j { notes[i] != notes[j] }
    }
}

// A note is due if its restriction decides any offered meter before the car has to move, or if its
// limit is why the car has to.
spec fn is_due(it: Restriction, restrictions: [Restriction], answer: Answer, visit: Visit) -> Bool {
  :offered(move_by) = answer.verdict else return false
  Span { start, end } = answer.span
  until = move_by?.minute else visit.period.end + 7 * 24 * 60
  is_the_limit = move_by is some(refusal) and refusal.limit is not none and refusal.rule == it.rule
  not it.rule.note.is_empty()
    and (decides(it, restrictions, start, end, visit.period.start, until)
      or (is_the_limit and it.span.start < end and start < it.span.end))
}

// On one of these meters, at one of these minutes, it's in force and no higher restriction is.
spec fn decides(
  it: Restriction,
  restrictions: [Restriction],
  start: Int,
  end: Int,
  from: Int,
  until: Int,
) -> Bool {
  any meter in start..end {
    any minute in from..until {
      parking.applies(it, meter, minute) and every other in restrictions {
        if parking.applies(other, meter, minute) { other.rule.priority <= it.rule.priority }
      }
    }
  }
}

// Notes depend on an answer's meters, so they're added once those have been joined or cut.
pub fn added_to(found: [Answer], restrictions: [Restriction], visit: Visit) -> List<Answer> {
  claim are_given(result, restrictions, visit)
  claim result.size == found.size and every i in 0..found.size {
    result[i].span == found[i].span and result[i].verdict == found[i].verdict
  }

  found.map(it => Answer { ..it, notes: due(it, restrictions, visit) })
}

pub fn is_limit_of(it: Restriction, move_by: read Refusal?) -> Bool {
  move_by is some(refusal) and refusal.limit is not none and refusal.rule == it.rule
}

fn due(answer: Answer, restrictions: [Restriction], visit: Visit) -> List<Restriction> {
  claim are_right(result, restrictions, answer, visit)

  :offered(move_by) = answer.verdict else return []
  period = Period { ..visit.period, end: move_by?.minute else visit.period.end + look_ahead }
  noted = restrictions.filter(it => not it.rule.note.is_empty() and it.span.overlaps(answer.span))
  var left_out = noted.filter(it => not is_limit_of(it, move_by)), meter = answer.span.start
  while meter < answer.span.end and not left_out.is_empty() {
    invariant answer.span.start <= meter <= answer.span.end
    invariant every it in left_out { noted.has(it) and restrictions.has(it) }
    invariant every it in noted {
      left_out.has(it)
        == (not is_limit_of(it, move_by)
          and not decides(it, restrictions, answer.span.start, meter, period.start, period.end))
    }

    stretch = stretches.starting_at(meter, answer.span.end, restrictions)
    left_out = never_highest(left_out, stretch, restrictions, period)
    meter = stretch.span.end
  }

  var notes = List<Restriction>()
  for at, it in noted {
    invariant every given in notes { noted.has(given) and not left_out.has(given) }
    invariant every earlier in noted[..at] { left_out.has(earlier) or notes.has(earlier) }

    if not left_out.has(it) and not notes.has(it) { notes.push(it) }
  }

  notes
}

// Those of `candidates` that don't decide any of the stretch during the period.
fn never_highest(
  take candidates: List<Restriction>,
  stretch: Stretch,
  restrictions: [Restriction],
  period: Period,
) -> List<Restriction> {
  proved require stretch.is_true_to(restrictions)
    and every it in candidates { restrictions.has(it) }
  claim every it in result { (old candidates).has(it) }
  claim every it in old candidates {
    result.has(it)
      != decides(it, restrictions, stretch.span.start, stretch.span.end, period.start, period.end)
  }

  // The rules of the candidates on the stretch move from `rest` to `highest` as they come out on
  // top.
  var rest =
    candidates.filter_map(it => if it.span.overlaps(stretch.span) { copy it.rule } else { none })
  var highest = List<Rule>(), minute = period.start
  while minute < period.end and not rest.is_empty() {
    invariant period.start <= minute <= max(period.start, period.end)
    invariant every it in candidates {
      if it.span.overlaps(stretch.span) { rest.has(it.rule) != highest.has(it.rule) }
    }

    invariant every it in candidates {
      (it.span.overlaps(stretch.span) and highest.has(it.rule))
        == decides(it, restrictions, stretch.span.start, stretch.span.end, period.start, minute)
    }

    top = restriction.deciding(stretch.rules, none, minute).map(at => stretch.rules[at])
    if rest.any(rule => is_highest(rule, top, minute)) {
      highest.extend(rest.filter(rule => is_highest(rule, top, minute)))
      rest.retain(rule => not is_highest(rule, top, minute))
    }

    // Each of the rest stays out of force or outranked, until it or the top rule starts or ends.
    top_until = min(period.end, top?.schedule.steady_until(minute) else period.end)
    until = restriction.all_steady_until(rest, minute, top_until)
    prove every it in candidates {
      if it.span.overlaps(stretch.span) and is_highest(it.rule, top, minute) {
        decides(it, restrictions, stretch.span.start, stretch.span.end, minute, until)
      } else if rest.has(it.rule) {
        not decides(it, restrictions, stretch.span.start, stretch.span.end, minute, until)
      }
    } by {
      one_minute_speaks_for_the_rest(it, restrictions, stretch, top, minute, until)
    }

    minute = until
  }

  candidates.retain(it => not (it.span.overlaps(stretch.span) and highest.has(it.rule)))
  candidates
}

spec fn is_steady(it: Restriction, from: Int, until: Int) -> Bool {
  every minute in from..until {
    it.rule.schedule.includes(minute) == it.rule.schedule.includes(from)
  }
}

// `top` is the rule that has the last word on the stretch at that minute.
fn is_highest(rule: Rule, top: Rule?, minute: Minute) -> Bool {
  top is some(it) and rule.priority >= it.priority and rule.schedule.is_in_force(minute)
}

proof fn one_minute_speaks_for_the_rest(
  it: Restriction,
  restrictions: [Restriction],
  stretch: Stretch,
  top: Rule?,
  from: Minute,
  until: Minute,
) {
  require stretch.is_true_to(restrictions) and restrictions.has(it) and from < until
  require if top is some(rule) {
    rule.decides(stretch.rules, none, from)
      and every minute in from..until { rule.schedule.includes(minute) }
  } else {
    every rule in stretch.rules { not rule.schedule.includes(from) }
  }

  spec start = stretch.span.start
  spec end = stretch.span.end

  claim if it.span.overlaps(stretch.span) and is_highest(it.rule, top, from) {
    decides(it, restrictions, start, end, from, until)
  } else if is_steady(it, from, until) or not it.span.overlaps(stretch.span) {
    not decides(it, restrictions, start, end, from, until)
  }

  if it.span.overlaps(stretch.span) and is_highest(it.rule, top, from) {
    meter = max(it.span.start, stretch.span.start)
    prove stretches.are_rules_at(stretch.rules, restrictions, meter)
    prove parking.applies(it, meter, from) and every other in restrictions {
      if parking.applies(other, meter, from) { other.rule.priority <= it.rule.priority }
    }
  }
}
