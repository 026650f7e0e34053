// A restriction is a rule, and the meters of curb that it covers.
import ./clock { Day, Minute }
import ./permit { PermitCode }
import ./schedule { Schedule }

pub const longest_street = 5_000

pub type Meter = Int where 0 <= it <= longest_street, "Enter whole meters, from 0 to 5,000."

// The meters from `start` up to, but not including, `end`.
pub data Span { start: Meter, end: Meter } where start < end, "It has to end after it starts."

pub fn Span.has(self, meter: Int) -> Bool { @start <= meter < @end }
pub fn Span.overlaps(self, other: Span) -> Bool { @start < other.end and other.start < @end }
pub fn Span.length(self) -> Int { @end - @start }

// A kind only names and colors a rule. It has no say in who may park.
pub table Kind | label: Str {
  permit_bay   | "Permit bay"
  free_parking | "Free parking"
  disabled_bay | "Disabled bay"
  loading      | "Loading only"
  no_waiting   | "No waiting"
  suspension   | "Suspension"
}

pub type Priority = Int where 1 <= it <= 99, "Choose a priority from 1 to 99."
pub type Note = Text where it.char_count() <= 80, "Keep the note to 80 characters."
pub type Holders = List<PermitCode> where not it.is_empty(), "Choose at least one permit."
pub type Allowed = nobody | holders(Holders) | everyone

pub const longest_limit = 1_440

pub type Limit = Int where 5 <= it <= longest_limit, "Enter whole minutes, from 5 to 1,440."
pub type ShortStayers = anyone_else | holders(Holders)
pub data ShortStays { allows: ShortStayers, limit: Limit }

// `allows` says who may park without a limit.
pub data Rule {
  kind: Kind,
  note: Note,
  priority: Priority,
  schedule: Schedule,
  allows: Allowed,
  short_stays: ShortStays? = none,
}

pub data Restriction { span: Span, rule: Rule }

pub fn not_ended(restrictions: [Restriction], today: Day) -> List<Restriction> {
  claim every it in result { restrictions.has(it) }

  // It never hides a restriction that's still to come in force.
  claim every it in restrictions {
    every minute: Minute {
      if minute >= today * 1_440 and it.rule.schedule.includes(minute) { result.has(it) }
    }
  }

  restrictions.filter(it => not it.rule.schedule.has_ended(today))
}

// Whether the permit may park without a limit. `permit` is none for a driver who has no permit.
pub fn Rule.admits(self, permit: Str?) -> Bool {
  claim result
    == (@allows is :everyone
      or (@allows is :holders(codes)
        and permit is some(held)
        and any code in codes { code == held }))

  match @allows {
    :nobody => false
    :holders(codes) => permit is some(held) and codes.any(code => code == held)
    :everyone => true
  }
}

// Whether a car with this permit may be here until its count of minutes reaches `count`.
pub spec fn Rule.lets_stay(self, permit: Str?, count: Int) -> Bool {
  @admits(permit)
    or (@short_stays is some(short)
      and count <= short.limit
      and (if short.allows is :holders(codes) {
        any code in codes { permit == code }
      }))
}

// The answer for one minute. A forbidden one has the kind of rule that forbids it.
pub type Allowance = forbidden(Kind) | up_to(Limit) | unlimited

// The lower this is, the stricter the answer.
pub fn Allowance.rank(self) -> Int {
  match self {
    :forbidden(_) => 0
    :up_to(limit) => limit
    :unlimited => longest_limit + 1
  }
}

pub fn Rule.allowance(self, permit: Str?) -> Allowance {
  if @admits(permit) { return :unlimited }
  short = @short_stays else return :forbidden(@kind)
  if short.allows is :holders(codes) and not codes.any(code => permit == code) {
    return :forbidden(@kind)
  }

  :up_to(short.limit)
}

// The permits in either of its lists.
pub fn Rule.named_permits(self) -> List<PermitCode> {
  claim every code: PermitCode { result.has(code) or @allowance(code) == @allowance(none) }

  var codes = List<PermitCode>()
  if @allows is :holders(named) { codes.extend(named) }
  if @short_stays is some(short) and short.allows is :holders(named) { codes.extend(named) }
  codes
}

// Of two rules with the same priority, the stricter outranks the other.
fn Rule.outranks(self, other: Rule, permit: Str?) -> Bool {
  if @priority != other.priority { return @priority > other.priority }
  @allowance(permit).rank() < other.allowance(permit).rank()
}

// Returns the position of the rule that has the last word, or none if no rule is in force.
pub fn deciding(rules: [Rule], permit: Str?, minute: Minute) -> Size? {
  claim if result is some(at) {
    at < rules.size and rules[at].decides(rules, permit, minute)
  } else {
    every rule in rules { not rule.schedule.includes(minute) }
  }

  var best: Size? = none
  for at, rule in rules {
    if not rule.schedule.is_in_force(minute) { continue }
    if best is some(so_far) and not rule.outranks(rules[so_far], permit) { continue }
    best = at
  }

  best
}

pub fn allowance_at(rules: [Rule], permit: Str?, minute: Minute) -> Allowance {
  claim result.is_true_at(rules, permit, minute)

  at = deciding(rules, permit, minute) else return :unlimited
  rules[at].allowance(permit)
}

pub spec fn Allowance.is_true_at(self, rules: [Rule], permit: Str?, minute: Int) -> Bool {
  match self {
    :forbidden(_) => not permits_parking(rules, permit, minute, 1)
    :up_to(limit) => permits_parking(rules, permit, minute, limit)
      and not permits_parking(rules, permit, minute, limit + 1)
    :unlimited => is_unlimited(rules, permit, minute)
  }
}

// Whether this is one of the rules, is in force with none above it, and is the strictest of a tie.
pub spec fn Rule.decides(self, rules: [Rule], permit: Str?, minute: Int) -> Bool {
  rules.has(self) and @schedule.includes(minute) and every other in rules {
    if other.schedule.includes(minute) {
      other.priority < @priority
        or (other.priority == @priority
          and other.allowance(permit).rank() >= @allowance(permit).rank())
    }
  }
}

// A minute that brings a car's count to `count` is allowed unless a rule that's in force refuses
// that, and no higher one is in force. This doesn't depend on the rules' order, so there's only one
// answer.
pub spec fn permits_parking(rules: [Rule], permit: Str?, minute: Int, count: Int) -> Bool {
  every rule in rules {
    if rule.schedule.includes(minute) and not rule.lets_stay(permit, count) {
      is_outranked(rule, rules, minute)
    }
  }
}

pub spec fn is_unlimited(rules: [Rule], permit: Str?, minute: Int) -> Bool {
  every rule in rules {
    if rule.schedule.includes(minute) and not rule.admits(permit) {
      is_outranked(rule, rules, minute)
    }
  }
}

spec fn is_outranked(rule: Rule, rules: [Rule], minute: Int) -> Bool {
  any higher in rules {
    higher.priority > rule.priority and higher.schedule.includes(minute)
  }
}

// Returns a later minute, up to `end`, before which none of the rules starts or ends.
pub fn all_steady_until(rules: [Rule], minute: Minute, end: Minute) -> Minute {
  require minute < end
  claim minute < result <= end
  claim every rule in rules {
    every later in minute..result {
      rule.schedule.includes(later) == rule.schedule.includes(minute)
    }
  }

  var until = end
  for rule in rules { until = min(until, rule.schedule.steady_until(minute)) }
  until
}
