import ./examples {
  between, covering, every_day, hours, loading_period, march, resident_hours, rule, shared_bay,
  suspension, with_limit,
}
import ./schedule { Days }

fn first_of_march() -> Minute { march(1, "00:00") }

test "only the meters whose rules change are listed" {
  before = [covering(10, 60, resident_hours()), covering(30, 40, loading_period())]
  after = [
    covering(30, 40, loading_period()), covering(20, 50, resident_hours()),
    covering(50, 70, resident_hours()),
  ]
  expect differences(80, before, after) == [
    Difference { span: Span { start: 10, end: 20 }, before: [resident_hours()], after: [] },
    Difference { span: Span { start: 60, end: 70 }, before: [], after: [resident_hours()] },
  ]
  expect differences(80, before, before.reversed()).is_empty()
}

fn change(before: [Rule], after: [Rule]) -> Difference {
  Difference { span: Span { start: 0, end: 1 }, before, after }
}

test "a change is found however far off it starts, and one that's outranked has no effect" {
  far_off = Rule {
    ..suspension(),
    schedule: between(suspension().schedule, "2150-01-01", "2150-01-01"),
  }

  expect change([], [far_off]).effect("R1", first_of_march())
    == Effect { lost: clock.midnight(examples.date("2150-01-01").day_number()) }

  closed = rule(:no_waiting, 99, hours(every_day, "00:00", "00:00"), :nobody)
  expect change([closed], [closed, resident_hours()]).effect("R1", first_of_march()) == Effect {}
  expect change([resident_hours()], []).effect("R1", first_of_march()) == Effect {}
  expect change([resident_hours()], []).effect(none, first_of_march())
    == Effect { gained: march(1, "08:30") }
}

test "hours that have passed today aren't counted, but those of next week are" {
  mondays = Rule { ..loading_period(), schedule: hours([:monday], "07:00", "10:00") }
  expect change([], [mondays]).effect(none, march(1, "09:59")) == Effect { lost: march(1, "09:59") }
  expect change([], [mondays]).effect(none, march(1, "10:00")) == Effect { lost: march(8, "07:00") }
}

type DayInMarch = Int where 1 <= it <= 31
type Quarter = Int where 0 <= it <= 3

data Sketch {
  days: Days,
  starts: Quarter,
  ends: Quarter,
  first: DayInMarch?,
  last: DayInMarch?,
  priority: Quarter,
  hours_allowed: Quarter,  // 3 is without a limit.
}

fn rule_from(it: Sketch) -> Rule {
  var schedule =
    hours(it.days, "{(it.starts * 6).zero_pad(2)}:00", "{(it.ends * 6).zero_pad(2)}:00")
  schedule.first_date = it.first.map(day => examples.date("2027-03-{day.zero_pad(2)}"))
  schedule.last_date = it.last.map(day => examples.date("2027-03-{day.zero_pad(2)}"))
  closed = rule(:permit_bay, it.priority + 1, schedule, :nobody)
  match it.hours_allowed {
    0 => closed
    3 => Rule { ..closed, allows: :everyone }
    else => with_limit(closed, it.hours_allowed * 60)
  }
}

test "skipping the weeks that repeat finds what trying every hour does" (
  kept: Sketch,
  removed: Sketch,
  added: Sketch,
) {
  (before, after) = ([rule_from(kept), rule_from(removed)], [rule_from(kept), rule_from(added)])
  every_hour = List.filled_by(60 * 24, hour => march(1, "00:00") + hour * 60)
  expect change(before, after).effect(none, first_of_march()) == Effect {
    lost: every_hour.first_where(
      it => hours_allowed([kept, added], it) < hours_allowed([kept, removed], it)
    ),
    gained: every_hour.first_where(
      it => hours_allowed([kept, added], it) > hours_allowed([kept, removed], it)
    ),
  }
}

fn hours_allowed(sketches: [Sketch], minute: Minute) -> Int {
  in_force = sketches.filter(it => rule_from(it).schedule.is_in_force(minute))
  in_force.min_by(it => (-it.priority, it.hours_allowed))?.hours_allowed else 3
}

test "a permit is named whichever list it's in, and on whichever side" {
  for_b = with_limit(resident_hours(), 30, allows: :holders(["B"]))
  expect change([for_b], []).named_permits() == ["B", "R1"]
  expect change([shared_bay()], [for_b]).named_permits() == ["B", "R1"]
}

test "two restrictions are tied only if they meet, disagree and have the same priority" {
  (bay, now) = (covering(0, 10, resident_hours()), first_of_march())
  loading = Rule { ..loading_period(), priority: 10 }
  expect are_tied(bay, covering(9, 20, loading), now)
  expect not are_tied(bay, covering(10, 20, loading), now)
  expect not are_tied(bay, covering(0, 10, loading_period()), now)
  expect not are_tied(bay, covering(0, 10, resident_hours()), now)
  early = Rule { ..loading, schedule: hours(every_day, "07:00", "08:30") }
  expect not are_tied(bay, covering(0, 10, early), now)
}

test "two restrictions that differ only in their short stays are tied" {
  (bay, now) = (covering(0, 10, shared_bay()), first_of_march())
  for_b = with_limit(shared_bay(), 120, allows: :holders(["B"]))
  expect are_tied(bay, covering(0, 10, each(resident_hours(), shared_bay(30), for_b)), now)
  expect not are_tied(bay, bay, now)
}
