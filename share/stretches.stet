// Cuts a street into stretches, each of which has the same rules all along.
import ./restriction { Meter, Restriction, Rule, Span }

pub data Stretch { span: Span, rules: List<Rule> }

pub fn along(length: Meter, restrictions: [Restriction]) -> List<Stretch> {
  // Each stretch starts where the one before it ends, and together they're the whole street.
  claim (result.last()?.span.end else 0) == length and (result.first()?.span.start else 0) == 0
  claim every i in 1..result.size { result[i].span.start == result[i - 1].span.end }
  claim every stretch in result { stretch.is_true_to(restrictions) }
  claim every i in 1..result.size { not are_same(result[i - 1].rules, result[i].rules) }

  var found = List<Stretch>(), start: Meter = 0
  while start < length {
    stretch = starting_at(start, length, restrictions)
    start = stretch.span.end
    found.push(stretch)
  }

  found
}

// Two restrictions with the same rule may meet end to end, so a stretch can go on past an edge.
pub fn starting_at(start: Meter, length: Meter, restrictions: [Restriction]) -> Stretch {
  require start < length
  claim result.span.start == start and result.span.end <= length
  claim result.is_true_to(restrictions) and result.rules == rules_at(restrictions, start)
  claim result.span.end == length
    or not are_same(result.rules, rules_at(restrictions, result.span.end))

  rules = rules_at(restrictions, start)
  var end = next_edge(restrictions, start, length)
  while end < length and are_same(rules, rules_at(restrictions, end)) {
    end = next_edge(restrictions, end, length)
  }

  Stretch { span: Span { start, end }, rules }
}

// Returns the next meter at which a restriction starts or ends, or else the street's length.
fn next_edge(restrictions: [Restriction], meter: Meter, length: Meter) -> Meter {
  require meter < length
  claim meter < result <= length
  claim every restriction in restrictions {
    not (meter < restriction.span.start < result) and not (meter < restriction.span.end < result)
  }

  var edge = length
  for restriction in restrictions {
    Span { start, end } = restriction.span
    if meter < start < edge { edge = start }
    if meter < end < edge { edge = end }
  }

  edge
}

pub fn rules_at(restrictions: [Restriction], meter: Int) -> List<Rule> {
  claim are_rules_at(result, restrictions, meter)

  var rules = List<Rule>()
  for restriction in restrictions {
    if restriction.span.has(meter) and not rules.has(restriction.rule) {
      rules.push(restriction.rule)
    }
  }

  rules
}

// The order of rules makes no difference.
pub fn are_same(first: [Rule], second: [Rule]) -> Bool {
  first.all(rule => second.has(rule)) and second.all(rule => first.has(rule))
}

pub spec fn Stretch.is_true_to(self, restrictions: [Restriction]) -> Bool {
  every meter in @span.start..@span.end { are_rules_at(@rules, restrictions, meter) }
}

// Whether these are the rules of the restrictions that cover the meter, and no others.
pub spec fn are_rules_at(rules: [Rule], restrictions: [Restriction], meter: Int) -> Bool {
  (every it in restrictions {
    if it.span.start <= meter < it.span.end { rules.has(it.rule) }
  })
    and every rule in rules {
      any it in restrictions { it.span.start <= meter < it.span.end and it.rule == rule }
    }
}
