// Which restrictions' notes go with an offer. A note is where a charge is written.
import ./counting { Visit }
import ./parking { Answer }
import ./restriction { Restriction, Span }

// Each answer has the notes that are due, once each, and no others.
pub spec fn are_given(found: [Answer], restrictions: [Restriction], visit: Visit) -> Bool {
  every answer in found {
    (every it in restrictions {
      answer.notes.has(it) == is_due(it, restrictions, answer, visit)
    })
      and (every it in answer.notes { restrictions.has(it) })
      and every j in 0..answer.notes.size {
        every i in 0..j { answer.notes[i] != answer.notes[j] }
      }
  }
}

// A note is due if its restriction decides any offered meter before the car has to move, or if its
// limit is why the car has to.
spec fn is_due(it: Restriction, restrictions: [Restriction], answer: Answer, visit: Visit) -> Bool {
  :offered(move_by) = answer.verdict else return false
  until = move_by?.minute else visit.period.end + 7 * 24 * 60
  is_the_limit = move_by is some(refusal) and refusal.limit is not none and refusal.rule == it.rule
  not it.rule.note.is_empty() and any meter in answer.span.start..answer.span.end {
    it.span.start <= meter < it.span.end
      and (is_the_limit
        or any minute in visit.period.start..until { is_highest(it, restrictions, meter, minute) })
  }
}

// It's in force, and no restriction on that meter that's in force has a higher priority.
spec fn is_highest(it: Restriction, restrictions: [Restriction], meter: Int, minute: Int) -> Bool {
  it.rule.schedule.includes(minute) and every other in restrictions {
    if parking.applies(other, meter, minute) { other.rule.priority <= it.rule.priority }
  }
}
