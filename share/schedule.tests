import ./examples { between, every_day, hours, march, weekdays }

test "a day's weekday is the calendar's" (date: CalendarDate) {
  monday = clock.monday_of(date.day_number())
  expect clock.date_of(monday) == date.monday() and clock.weekday_of(monday) == :monday
}

test "hours include their start and not their end, on their own days" {
  office = hours(weekdays, "08:30", "18:30")
  expect office.is_in_force(each(march(1, "08:30"), march(5, "18:29")))
  expect not office.is_in_force(each(march(1, "08:29"), march(1, "18:30"), march(6, "12:00")))
}

test "overnight hours belong to the day on which they start" {
  friday_night = hours([:friday], "22:00", "06:00")
  expect friday_night.is_in_force(each(march(5, "22:00"), march(6, "05:59")))
  expect not friday_night.is_in_force(each(march(5, "05:00"), march(6, "06:00"), march(6, "23:00")))
}

test "midnight to midnight is all day, and both dates are included" {
  works = between(hours(every_day, "00:00", "00:00"), "2027-03-10", "2027-03-12")
  expect works.is_in_force(each(march(10, "00:00"), march(12, "23:59")))
  expect not works.is_in_force(each(march(9, "23:59"), march(13, "00:00")))
}

test "a schedule has ended once its last run is over" {
  by_day = between(hours(every_day, "00:00", "00:00"), "2027-03-10", "2027-03-12")
  by_night = between(hours(every_day, "22:00", "06:00"), "2027-03-10", "2027-03-12")
  twelfth = clock.day_of(march(12, "00:00"))
  expect not by_day.has_ended(each(twelfth - 300, twelfth)) and by_day.has_ended(twelfth + 1)
  expect not by_night.has_ended(twelfth + 1) and by_night.has_ended(twelfth + 2)
  expect not hours([:sunday], "10:00", "11:00").has_ended(twelfth)
}

test "hours that end at midnight don't outlast their date, but a minute more does" {
  twelfth = clock.day_of(march(12, "00:00"))
  for (starts, ends, is_over) in [
    ("18:00", "00:00", true),
    ("18:00", "00:01", false),
    ("18:00", "18:00", false),
    ("18:00", "18:01", true),
  ] {
    once = between(hours(every_day, starts, ends), "2027-03-12", "2027-03-12")
    expect once.has_ended(twelfth + 1) == is_over
  }
}

test "a schedule whose first run is years off hasn't ended, unless it will never have one" {
  today = clock.day_of(march(1, "00:00"))
  sundays = hours([:sunday], "10:00", "11:00")
  expect not between(sundays, "2199-12-23", "2199-12-29").has_ended(today)
  expect between(sundays, "2199-12-23", "2199-12-28").has_ended(today)
}
