import ../../share/examples {
  between, disabled_bay, every_day, loading_period, march, resident_hours, shared_bay, weekdays,
  with_limit,
}

test "a schedule reads as a sign does" {
  expect schedule(examples.hours(weekdays, "08:30", "18:30")) == "Mon–Fri, 08:30–18:30"
  expect schedule(examples.hours([:sunday, :monday, :saturday], "22:00", "06:00"))
    == "Mon, Sat, Sun, 22:00–06:00 next day"
  expect schedule(examples.hours([:monday, :tuesday, :wednesday, :friday], "18:00", "00:00"))
    == "Mon–Wed, Fri, 18:00–00:00"
  expect schedule(between(examples.hours(every_day, "00:00", "00:00"), "2027-12-30", "2028-01-02"))
    == "Every day, all day, 30 Dec 2027 to 2 Jan 2028"
}

test "short stays are described after those who have no limit, and whole hours as hours" {
  expect allowed(shared_bay()) == "R1 permit holders, or anyone for 2 hours"
  expect allowed(with_limit(loading_period(), 90)) == "Anyone for 90 minutes"
  expect allowed(disabled_bay()) == "BLUE permit holders for 3 hours"
  expect allowed(with_limit(resident_hours(), 60, allows: :holders(["B", "BLUE"])))
    == "R1 permit holders, or B, BLUE permit holders for 1 hour"
  expect [limit(5), limit(1_439), limit(1_440)] == ["5 minutes", "1,439 minutes", "24 hours"]
}

test "a span is placed by the landmarks on it, or else by the nearest" {
  marks = [
    Landmark { id: 1, meter: 50, name: "the school" },
    Landmark { id: 2, meter: 10, name: "No. 2" },
  ]
  expect place(Span { start: 0, end: 50 }, marks) == "Past No. 2 and the school"
  expect place(Span { start: 5, end: 20 }, marks) == "By No. 2"
  expect place(Span { start: 25, end: 40 }, marks) == "Near the school"
  expect place(Span { start: 25, end: 40 }, []) is none
}

test "a time has its year, unless that's this one" {
  today = clock.day_of(march(1, "09:00"))
  expect day_and_time(march(2, "07:05"), today) == "Tue 2 Mar, 07:05"
  expect day_and_time(march(2, "07:05") + 366 * 1_440, today) == "Thu 2 Mar 2028, 07:05"
}

expect [0, 25, 26, 52].map(letter) == ["A", "Z", "AA", "BA"]
