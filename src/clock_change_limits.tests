// Limits on the nights that the clocks change. The model lives through a night a minute of UTC at a
// time, by the law's clocks, and shares no code with the count.
import ../share/clock { Minute, Period }
import ../share/counting
import ../share/examples { every_day, hours, rule, with_limit }
import ../share/restriction { Rule }
import ./helpers/summer_time { Summer, summer_of }
import ./london

// A night has six parts, which start at these minutes after midnight. The last runs until 22:00.
const edges: List<Int> = [-120, 0, 60, 75, 105, 120, 1_320]

// What the sign says in one part, as the most minutes that a car may have been there.
table Sign | most: Int {
  closed   | 0
  short    | 45
  medium   | 125
  long     | 240
  open     | 9_999
}

fn clock_text(minute: Int) -> Text {
  "{(minute.floor_mod(1_440) / 60).zero_pad(2)}:{minute.floor_mod(60).zero_pad(2)}"
}

fn rules_for(signs: [Sign]) -> List<Rule> {
  var rules = List<Rule>()
  for i, sign in signs {
    part = hours(every_day, clock_text(edges[i]), clock_text(edges[i + 1]))
    closed = rule(:permit_bay, 10, part, :nobody)
    match sign {
      :open => {}
      :closed => rules.push(closed)
      else => rules.push(with_limit(closed, sign.most))
    }
  }

  rules
}

fn sign_at(signs: [Sign], shown: Minute) -> Sign {
  time = (shown + 120) % 1_440 - 120
  signs[edges.count(edge => edge <= time) - 1]
}

// A car arrives at `arrives`, and is checked from `from` on. Both are minutes of UTC.
data Night { signs: List<Sign>, summer: Summer, is_autumn: Bool, arrives: Int, from: Int }

// The time on the sign at which the hour that's skipped or repeated starts. It's 01:00 UTC too.
fn Night.hour(self) -> Minute {
  if @is_autumn { @summer.end } else { @summer.start }
}

fn Night.end(self) -> Minute { @hour() + 600 }

fn Night.told(self) -> Minute? {
  stay = Period { start: @summer.shown(@arrives), end: @end() }
  visit = london.rest_of_visit(stay, @summer.shown(@from))
  refusal = try counting.first_refusal(rules_for(@signs), none, visit)
  if refusal.minute < @end() { refusal.minute } else { none }
}

// The first minute on the sign that's forbidden, as NOTES.md says to count.
fn Night.by_the_rules(self) -> Minute? {
  hour = @hour()
  (arrival, from) = (@widened(@summer.shown(@arrives)), @widened(@summer.shown(@from)))
  var count = 0
  for shown in arrival..@end() {
    sign = sign_at(@signs, shown)
    count += if @is_autumn and hour <= shown < hour + 60 { 2 } else { 1 }
    if sign == :open { count = 0 }
    if shown >= from and count > sign.most { return shown }
  }

  none
}

fn Night.widened(self, shown: Minute) -> Minute {
  if @is_autumn and @hour() <= shown < @hour() + 60 { @hour() } else { shown }
}

// The first minute of UTC in which the car really has been there for too long.
fn Night.overstays(self) -> Int? {
  var count = 0
  for utc in @arrives..@leaves(@end()) {
    sign = sign_at(@signs, @summer.shown(utc))
    count = if sign == :open { 0 } else { count + 1 }
    if utc >= @from and count > sign.most { return utc }
  }

  none
}

// A driver leaves when the clocks first reach the time that they were told.
fn Night.leaves(self, told: Minute) -> Int {
  var utc = @hour() - 300
  while @summer.shown(utc) < told { utc += 1 }
  utc
}

fn night_of(signs: [Sign], is_autumn: Bool, offset: Int, delay: Int = 0) -> Night {
  summer = summer_of(2027)
  arrives = (if is_autumn { summer.end } else { summer.start }) + offset
  Night { signs, summer, is_autumn, arrives, from: arrives + delay }
}

fn Night.is_safe_until(self, told: Minute?) -> Bool {
  @leaves(told else @end()) <= (@overstays() else return true)
}

test "a limit that ends in the hour that comes twice still holds when that hour comes again" {
  // The car arrives at 00:00. At 01:05 for the second time, it has been there for 125 minutes.
  night = night_of([:medium, :medium, :medium, :long, :long, :long], true, -120)
  expect night.by_the_rules() == night.hour() + 120 and night.told() == night.hour() + 5
}

test "unlimited minutes that the clocks skip don't let a car stay for longer than the limit" {
  // The car arrives at 00:00, so 03:05 is 125 minutes later.
  night = night_of([:medium, :medium, :open, :open, :open, :medium], false, -60)
  expect night.by_the_rules() == night.hour() + 185 and night.told() == night.hour() + 125
}

type Offset = Int where -240 <= it <= 90
type Delay = Int where 0 <= it <= 200

test "nobody overstays on those nights, and only that makes an answer stricter than the count's" (
  signs: [Sign; 6],
  is_autumn: Bool,
  offset: Offset,
  delay: Delay?,
) {
  night = night_of(signs, is_autumn, offset, delay: delay else 0)
  (told, counted) = (night.told(), night.by_the_rules())
  expect night.is_safe_until(told)

  // A time in the hour that comes twice could be as early as the start of it.
  earliest = Night {
    ..night,
    arrives: night.leaves(night.widened(night.summer.shown(night.arrives))),
    from: night.leaves(night.widened(night.summer.shown(night.from))),
  }

  expect (told == counted) == earliest.is_safe_until(counted)
}
