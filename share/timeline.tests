import ./examples { loading_period, march, resident_hours }

test "a day is cut wherever either answer changes, and nowhere else" {
  monday = Period { start: march(1, "00:00"), end: march(2, "00:00") }
  (before, after) = ([resident_hours()], [resident_hours(), loading_period()])
  expect runs(before, after, "B", monday).map(run => (run.period.end, run.before, run.after)) == [
    (march(1, "07:00"), none, none),
    (march(1, "08:30"), none, :loading),
    (march(1, "10:00"), :permit_bay, :loading),
    (march(1, "18:30"), :permit_bay, :permit_bay),
    (march(2, "00:00"), none, none),
  ]
  expect runs(before, after, "R1", monday).map(run => run.is_lost()) == [false, true, false]
  expect runs(after, before, "R1", monday).map(run => run.is_gained()) == [false, true, false]
}
