import ../../share/examples { march }

fn starting(now: Minute) -> Period { Period { start: now, end: now + 120 } }

test "a preset never starts in the past" {
  expect Preset.overnight.stay(starting(march(1, "09:00")))
    == Period { start: march(1, "19:00"), end: march(2, "08:00") }
  expect Preset.overnight.stay(starting(march(2, "01:00")))
    == Period { start: march(2, "01:00"), end: march(2, "08:00") }
  expect Preset.tomorrow.stay(starting(march(1, "23:59")))
    == Period { start: march(2, "09:00"), end: march(2, "17:00") }
  expect Preset.weekend.stay(starting(march(7, "12:00")))
    == Period { start: march(7, "12:00"), end: march(8, "08:00") }
}
