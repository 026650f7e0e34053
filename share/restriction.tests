import ./examples {
  every_day, hours, loading_period, march, resident_hours, rule, suspension, weekdays,
}

test "the highest priority in force decides, and anyone may park when none is" {
  rules = [suspension(), resident_hours(), loading_period()]
  expect refusing(rules, "R1", march(1, "09:00")) == 2
  expect refusing(rules, "R1", march(1, "10:00")) is none
  expect refusing(rules, each(some("R2"), none), march(1, "10:00")) == 1
  expect refusing(rules, none, march(1, "18:30")) is none
  expect refusing(rules, "R1", march(10, "09:00")) == 0
}

test "a higher priority can open what a lower one closes" {
  holiday = rule(:free_parking, 11, hours(every_day, "00:00", "00:00"), :everyone)
  expect refusing([resident_hours(), holiday], none, march(1, "12:00")) is none
}

test "a tie admits only the permits that both rules do, whichever comes first" {
  shared = rule(:permit_bay, 10, hours(weekdays, "08:30", "18:30"), :holders(["B", "R1"]))
  rules = each([shared, resident_hours()], [resident_hours(), shared])
  expect refusing(rules, "R1", march(1, "12:00")) is none
  expect refusing(rules, "B", march(1, "12:00")) is not none
}
