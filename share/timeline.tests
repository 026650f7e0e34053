import ./examples { loading_period, march, resident_hours, shared_bay }

test "a day is cut wherever either answer changes, and nowhere else" {
  monday = Period { start: march(1, "00:00"), end: march(2, "00:00") }
  (before, after) = ([resident_hours()], [resident_hours(), loading_period()])
  expect runs(before, after, "B", monday).map(run => (run.period.end, run.before, run.after)) == [
    (march(1, "07:00"), :unlimited, :unlimited),
    (march(1, "08:30"), :unlimited, :forbidden(:loading)),
    (march(1, "10:00"), :forbidden(:permit_bay), :forbidden(:loading)),
    (march(1, "18:30"), :forbidden(:permit_bay), :forbidden(:permit_bay)),
    (march(2, "00:00"), :unlimited, :unlimited),
  ]
  expect runs(before, after, "R1", monday).map(run => run.is_lost()) == [false, true, false]
  expect runs(after, before, "R1", monday).map(run => run.is_gained()) == [false, true, false]
}

test "any stricter answer is parking lost, and any looser one is parking gained" {
  strictest_first: List<List<Rule>> = [[resident_hours()], [shared_bay(5)], [shared_bay(1_440)], []]
  (was, now) = (each(0..4), each(0..4))
  noon = Period { start: march(1, "12:00"), end: march(1, "13:00") }
  expect runs(strictest_first[was], strictest_first[now], none, noon)
      .map(run => (run.is_lost(), run.is_gained()))
    == [(now < was, now > was)]
}
