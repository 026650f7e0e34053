import ./examples {
  every_day, hours, loading_period, march, resident_hours, rule, shared_bay, suspension, weekdays,
  with_limit,
}

test "the highest priority in force decides, and anyone may park when none is" {
  rules = [suspension(), resident_hours(), loading_period()]
  expect allowance_at(rules, "R1", march(1, "09:00")) == :forbidden(:loading)
  expect allowance_at(rules, "R1", march(1, "10:00")) is :unlimited
  expect allowance_at(rules, each(some("R2"), none), march(1, "10:00")) == :forbidden(:permit_bay)
  expect allowance_at(rules, none, march(1, "18:30")) is :unlimited
  expect allowance_at(rules, "R1", march(10, "09:00")) == :forbidden(:suspension)
}

test "a higher priority can open what a lower one closes" {
  holiday = rule(:free_parking, 11, hours(every_day, "00:00", "00:00"), :everyone)
  expect allowance_at([resident_hours(), holiday], none, march(1, "12:00")) is :unlimited
}

test "a tie admits only the permits that both rules do, whichever comes first" {
  shared = rule(:permit_bay, 10, hours(weekdays, "08:30", "18:30"), :holders(["B", "R1"]))
  rules = each([shared, resident_hours()], [resident_hours(), shared])
  expect allowance_at(rules, "R1", march(1, "12:00")) is :unlimited
  expect allowance_at(rules, "B", march(1, "12:00")) is :forbidden(_)
}

test "short stays are for those whom they name, and only where there isn't a higher rule" {
  (for_b, noon) = (with_limit(resident_hours(), 30, allows: :holders(["B"])), march(1, "12:00"))
  expect allowance_at([for_b], "R1", noon) == :unlimited
  expect allowance_at([for_b], "B", noon) == :up_to(30)
  expect allowance_at([for_b], each(some("R2"), none), noon) == :forbidden(:permit_bay)
  expect allowance_at([for_b, Rule { ..shared_bay(), priority: 11 }], "B", noon) == :up_to(120)
}

test "the stricter of two tied rules decides, whichever comes first" {
  open = Rule { ..resident_hours(), allows: :everyone }
  strictest_first = [resident_hours(), shared_bay(5), shared_bay(1_440), open]
  (one, other) = (each(0..4), each(0..4))
  expect allowance_at([strictest_first[one], strictest_first[other]], none, march(1, "12:00"))
    == strictest_first[min(one, other)].allowance(none)
}
