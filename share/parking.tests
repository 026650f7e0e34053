import ./clock { Weekday }
import ./examples { covering, hours, loading_period, march, resident_hours, rule, suspension }
import ./restriction { Allowed }
import ./schedule { Days }

fn street() -> List<Restriction> {
  [
    covering(10, 60, resident_hours()),
    covering(30, 40, loading_period()),
    covering(50, 70, suspension()),
  ]
}

fn offered(permit: Str?, start: Minute, end: Minute) -> List<Text> {
  answers(80, street(), permit, Period { start, end })
    .filter(answer => answer.verdict is :offered(_))
    .map(answer => "{answer.span.start}-{answer.span.end}")
}

test "a stay may end just as a restriction starts, but not a minute later" {
  expect offered(none, march(1, "20:00"), march(2, "07:00")).has("30-40")
  expect not offered(none, march(1, "20:00"), march(2, "07:01")).has("30-40")
}

test "a restriction in the middle of a stay counts, though both ends are clear" {
  expect offered("R1", march(9, "20:00"), march(13, "12:00")) == ["0-30", "40-50", "70-80"]
  expect offered(none, march(1, "06:00"), march(1, "20:00")) == ["0-10", "60-80"]
}

test "an answer says why it's refused, or when the car has to move" {
  stay = Period { start: march(5, "09:30"), end: march(5, "12:00") }
  expect answers(80, street(), "R1", stay).map(answer => answer.verdict) == [
    :offered(none),
    :refused(Refusal { minute: march(5, "09:30"), rule: loading_period() }),
    :offered(none),
    :offered(Refusal { minute: march(10, "00:00"), rule: suspension() }),
    :offered(none),
  ]
}

// ## A plain model
// It paints each restriction's hours onto a calendar, and shares no code with the search. There
// are few meters, priorities and times, so that they often coincide.

type Few = Int where 0 <= it <= 3
type DayInMarch = Int where 2 <= it <= 12

data Sketch {
  start: Few,
  length: Few,
  priority: Few,
  days: Days,
  starts: Few,
  ends: Few,
  first: DayInMarch?,
  last: DayInMarch?,
  admits_a: Bool,
  admits_b: Bool,
}

// The model's unit of time is six hours, counted from the start of March.
fn slots_of(sketch: Sketch) -> List<Int> {
  var slots = List<Int>()
  for day in (sketch.first else 1)..=(sketch.last else 20) {
    if not sketch.days.has(Weekday.all[(day - 1) % 7]) { continue }
    var slot = (day - 1) * 4 + sketch.starts
    loop {
      slots.push(slot)
      slot += 1
      if slot % 4 == sketch.ends { break }
    }
  }

  slots
}

fn model_allows(sketches: [Sketch], meter: Int, slot: Int) -> Bool {
  in_force =
    sketches.filter(it => it.start <= meter <= it.start + it.length and slots_of(it).has(slot))
  top = in_force.map(it => it.priority).max()
  in_force.all(it => it.priority != top or it.admits_a)
}

fn restriction_from(sketch: Sketch) -> Restriction {
  var schedule =
    hours(sketch.days, "{(sketch.starts * 6).zero_pad(2)}:00", "{(sketch.ends * 6).zero_pad(2)}:00")
  schedule.first_date = sketch.first.map(day => examples.date("2027-03-{day.zero_pad(2)}"))
  schedule.last_date = sketch.last.map(day => examples.date("2027-03-{day.zero_pad(2)}"))
  allows: Allowed = match (sketch.admits_a, sketch.admits_b) {
    (true, true) => :everyone
    (true, false) => :holders(["A"])
    (false, true) => :holders(["B"])
    (false, false) => :nobody
  }

  what = rule(:permit_bay, sketch.priority + 1, schedule, allows)
  covering(sketch.start, sketch.start + sketch.length + 1, what)
}

test "the answers agree with a plain model" (
  drawn: List<Sketch>,
  day: DayInMarch,
  quarter: Few,
  extra: Few,
) {
  sketches = drawn[..min(drawn.size, 6)]
  slots = List.filled_by(extra * 2 + 1, i => (day - 1) * 4 + quarter + i)
  start = march(1, "00:00") + slots[0] * 360
  found =
    answers(8, sketches.map(restriction_from), "A", Period { start, end: start + slots.size * 360 })
  for meter in 0..8 {
    expect found
        .filter(answer => answer.span.has(meter))
        .map(answer => answer.verdict is :offered(_))
      == [slots.all(slot => model_allows(sketches, meter, slot))]
  }
}
