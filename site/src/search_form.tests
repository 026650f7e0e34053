import ../../share/examples { march }

test "a preset never starts in the past" {
  expect Preset.overnight.stay(march(1, "09:00"))
    == Period { start: march(1, "19:00"), end: march(2, "08:00") }
  expect Preset.overnight.stay(march(2, "01:00"))
    == Period { start: march(2, "01:00"), end: march(2, "08:00") }
  expect Preset.tomorrow.stay(march(1, "23:59"))
    == Period { start: march(2, "09:00"), end: march(2, "17:00") }
  expect Preset.weekend.stay(march(7, "12:00"))
    == Period { start: march(7, "12:00"), end: march(8, "08:00") }
}
