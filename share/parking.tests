import ./clock { Period, Weekday }
import ./examples {
  covering, hours, loading_period, march, resident_hours, rule, suspension, with_limit,
}
import ./notes
import ./restriction { Allowed, ShortStayers }
import ./schedule { Days }

fn street() -> List<Restriction> {
  [
    covering(10, 60, resident_hours()),
    covering(30, 40, loading_period()),
    covering(50, 70, suspension()),
  ]
}

fn arriving(start: Minute, end: Minute) -> Visit {
  Visit { arrival: start, period: Period { start, end } }
}

fn offered(permit: Str?, start: Minute, end: Minute) -> List<Text> {
  answers(80, street(), permit, arriving(start, end))
    .filter(answer => answer.verdict is :offered(_))
    .map(answer => "{answer.span.start}-{answer.span.end}")
}

test "a stay may end just as a restriction starts, but not a minute later" {
  expect offered(none, march(1, "20:00"), march(2, "07:00")).has("30-40")
  expect not offered(none, march(1, "20:00"), march(2, "07:01")).has("30-40")
}

test "a restriction in the middle of a stay counts, though both ends are clear" {
  expect offered("R1", march(9, "20:00"), march(13, "12:00")) == ["0-30", "40-50", "70-80"]
  expect offered(none, march(1, "06:00"), march(1, "20:00")) == ["0-10", "60-80"]
}

test "an answer says why it's refused, or when the car has to move" {
  stay = arriving(march(5, "09:30"), march(5, "12:00"))
  expect answers(80, street(), "R1", stay).map(answer => answer.verdict) == [
    :offered(none),
    :refused(Refusal { minute: march(5, "09:30"), rule: loading_period() }),
    :offered(none),
    :offered(Refusal { minute: march(10, "00:00"), rule: suspension() }),
    :offered(none),
  ]
}

test "a driver is told to move for a rule that starts in the last minute of the week after" {
  works = [covering(0, 9, suspension())]
  end = march(3, "00:00")
  expect answers(9, works, none, arriving(end - 60, end))[0].verdict == :offered(none)
  expect answers(9, works, none, arriving(end - 60, end + 1))[0].verdict
    == :offered(Refusal { minute: march(10, "00:00"), rule: suspension() })
}

test "answers are cut to fit a part of the street, and only offered meters are counted" {
  found = answers(80, street(), "R1", arriving(march(5, "09:30"), march(5, "12:00")))
  expect meters_offered(found) == 70
  part = within(found, Span { start: 25, end: 50 })
  expect part.map(it => "{it.span.start}-{it.span.end}") == ["25-30", "30-40", "40-50"]
  expect meters_offered(part) == 15
  expect within(found, Span { start: 80, end: 90 }).is_empty()
}

// ## A plain model
// It paints each restriction's hours onto a calendar, and shares no code with the search. There
// are few meters, priorities and times, so that they often coincide.

type Few = Int where 0 <= it <= 3
type DayInMarch = Int where 2 <= it <= 12

// Its limit is one more than `slots`, so up to a day.
data ShortSketch { slots: Few, only_for: OnePermit? }
type OnePermit = a | b

data Sketch {
  start: Few,
  length: Few,
  priority: Few,
  days: Days,
  starts: Few,
  ends: Few,
  first: DayInMarch?,
  last: DayInMarch?,
  admits_a: Bool,
  admits_b: Bool,
  short: ShortSketch?,
  has_note: Bool,
}

// The model's unit of time is six hours, counted from the start of March.
fn slots_of(sketch: Sketch) -> List<Int> {
  var slots = List<Int>()
  for day in (sketch.first else 1)..=(sketch.last else 24) {
    if not sketch.days.has(Weekday.all[(day - 1) % 7]) { continue }
    var slot = (day - 1) * 4 + sketch.starts
    loop {
      slots.push(slot)
      slot += 1
      if slot % 4 == sketch.ends { break }
    }
  }

  slots
}

const no_limit = 999

fn slots_for_a(sketch: Sketch) -> Int {
  if sketch.admits_a { return no_limit }
  if sketch.short is some(short) and short.only_for != :b { short.slots + 1 } else { 0 }
}

fn model_highest(sketches: [Sketch], meter: Int, slot: Int) -> List<Sketch> {
  in_force =
    sketches.filter(it => it.start <= meter <= it.start + it.length and slots_of(it).has(slot))
  top = in_force.map(it => it.priority).max()
  in_force.filter(it => it.priority == top)
}

// The sketches that have the last word for permit A, which is more than one if they agree.
fn model_deciders(sketches: [Sketch], meter: Int, slot: Int) -> List<Sketch> {
  tied = model_highest(sketches, meter, slot)
  tied.filter(it => slots_for_a(it) == tied.map(slots_for_a).min())
}

// The first of `slots` that's forbidden to a car that has been there since `arrival`.
fn model_closes(sketches: [Sketch], meter: Int, arrival: Int, slots: Period) -> Int? {
  var count = 0
  for slot in arrival..slots.end {
    limit = model_deciders(sketches, meter, slot).first().map(slots_for_a) else no_limit
    count = if limit == no_limit { 0 } else { count + 1 }
    if slot >= slots.start and count > limit { return slot }
  }

  none
}

fn start_of(slot: Int) -> Minute { march(1, "00:00") + slot * 360 }

fn restriction_from(sketch: Sketch) -> Restriction {
  var schedule =
    hours(sketch.days, "{(sketch.starts * 6).zero_pad(2)}:00", "{(sketch.ends * 6).zero_pad(2)}:00")
  schedule.first_date = sketch.first.map(day => examples.date("2027-03-{day.zero_pad(2)}"))
  schedule.last_date = sketch.last.map(day => examples.date("2027-03-{day.zero_pad(2)}"))
  allows: Allowed = match (sketch.admits_a, sketch.admits_b) {
    (true, true) => :everyone
    (true, false) => :holders(["A"])
    (false, true) => :holders(["B"])
    (false, false) => :nobody
  }

  var what = rule(:permit_bay, sketch.priority + 1, schedule, allows)
  if sketch.short is some(short) {
    stayers: ShortStayers = match short.only_for {
      none => :anyone_else
      some(:a) => :holders(["A"])
      some(:b) => :holders(["B"])
    }

    what = with_limit(what, (short.slots + 1) * 360, allows: stayers)
  }

  if sketch.has_note { what.note = "Pay here" }
  covering(sketch.start, sketch.start + sketch.length + 1, what)
}

test "the answers agree with a plain model" (
  drawn: List<Sketch>,
  day: DayInMarch,
  quarter: Few,
  extra: Few,
  already_there: Few,
) {
  sketches = drawn[..min(drawn.size, 6)]
  first_slot = (day - 1) * 4 + quarter
  end_slot = first_slot + extra * 2 + 1
  arrival = first_slot - already_there
  stay = Visit { ..arriving(start_of(first_slot), start_of(end_slot)), arrival: start_of(arrival) }
  found = answers(8, sketches.map(restriction_from), "A", stay)
  with_week_after = Period { start: first_slot, end: end_slot + 7 * 4 }
  for meter in 0..8 {
    [answer] = found.filter(it => it.span.has(meter)) else panic("it hasn't just one answer")
    closes = model_closes(sketches, meter, arrival, with_week_after)
    expect (answer.verdict is :offered(_)) == ((closes else end_slot) >= end_slot)

    told = match answer.verdict {
      :offered(move_by) => move_by
      :refused(refusal) => some(refusal)
      :to_leave => panic("no stay is being left")
    }

    expect told?.minute == closes.map(start_of)
    if told is some(refusal) and closes is some(slot) {
      expect model_deciders(sketches, meter, slot).any(it => {
        restriction_from(it).rule == refusal.rule
          and slots_for_a(it) * 360 == (refusal.limit else 0)
      })
    }
  }
}

test "the notes agree with a plain model" (drawn: List<Sketch>, day: DayInMarch, quarter: Few) {
  (sketches, first_slot) = (drawn[..min(drawn.size, 6)], (day - 1) * 4 + quarter)
  (all, stay) =
    (sketches.map(restriction_from), arriving(start_of(first_slot), start_of(first_slot + 1)))
  for answer in notes.added_to(answers(8, all, "A", stay), all, stay) {
    var expected = List<Restriction>()
    for meter in answer.span.start..answer.span.end {
      :offered(move_by) = answer.verdict else continue
      until = model_closes(sketches, meter, first_slot, Period {
        start: first_slot,
        end: first_slot + 29,
      })

      for slot in first_slot..(until else first_slot + 29) {
        expected.extend(model_highest(sketches, meter, slot).map(restriction_from))
      }

      if move_by?.limit is not none {
        expected.extend(all.filter(it => it.span.has(meter) and it.rule == move_by?.rule))
      }
    }

    for it in all {
      is_due = expected.has(it) and it.rule.note != ""
      expect answer.notes.count(given => given == it) == if is_due { 1 } else { 0 }
    }
  }
}
