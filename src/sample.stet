// A made-up neighborhood that a manager can load into an empty guide. Its rules arrive as drafts,
// since nothing reaches residents without being published.
import calls
import time
import server/backend { Staff, Tx }
import ../share/changes { Change, Changes, only_adds }
import ../share/clock { CalendarDate, ClockTime, Day }
import ../share/permit { Permit }
import ../share/restriction { Allowed, Kind, Meter, Note, Priority, Restriction, Rule, Span }
import ../share/schedule { Days, Schedule }
import ../share/street { Details, Label, Landmark, Landmarks, Length }
import ./access
import ./draft { Draft, Title }
import ./london
import ./state { State, Street }

export mutation load(staff: Staff, edit db: State, edit tx: Tx) {
  access.check_manager(staff.role)
  if db.streets.size() > 0 {
    fail calls.invalid("The sample is only for a guide with no streets.")
  }

  for permit in permits {
    if not db.permits.has(permit.code) { db.permits.insert(permit.code, permit) }
  }

  for sample in streets(london.day_at(tx.now)) {
    invariant only_gained_drafts(old db, db, tx.user_id)

    add(edit db, edit tx, sample)
  }
}

spec fn only_gained_drafts(before: State, after: State, user_id: Str) -> Bool {
  every id: Text {
    identical(after.drafts.row(id), before.drafts.row(id))
      or (before.drafts.row(id) is none and is_new_from(after, id, user_id))
  }
}

spec fn is_new_from(db: State, id: Text, user_id: Str) -> Bool {
  db.draft(id) is some(saved)
    and saved.author_id == user_id
    and saved.stage is :submitted
    and only_adds(saved.changes)
}

fn add(edit db: State, edit tx: Tx, sample: Sample) {
  claim only_gained_drafts(old db, db, tx.user_id)

  (street_id, id) = (tx.new_id(), tx.new_id())
  db.streets.insert(street_id, sample.street)
  changes = additions(id, sample.restrictions)
  submitted = Draft {
    street_id,
    title: sample.title,
    author_id: tx.user_id,
    changes,
    stage: :submitted,
  }

  db.add_draft(id, submitted, tx.now)
}

fn additions(draft_id: Str, restrictions: [Restriction]) -> Changes {
  claim only_adds(result)

  var changes = Changes()
  for i, added in restrictions {
    changes["{draft_id}-{i}"] = Change { before: none, after: added }
  }

  changes
}

const permits: List<Permit> = [
  Permit { code: "R1", name: "Resident, zone 1" },
  Permit { code: "R2", name: "Resident, zone 2" },
  Permit { code: "B", name: "Business" },
  Permit { code: "BLUE", name: "Blue Badge" },
]

const weekdays: Days = [:monday, :tuesday, :wednesday, :thursday, :friday]
const every_day: Days = weekdays + [:saturday, :sunday]

data Sample { title: Title, street: Street, restrictions: List<Restriction> }

fn streets(today: Day) -> List<Sample> {
  all_day = hours(every_day, "00:00", "00:00")
  controlled = hours(weekdays, "08:30", "18:30")
  three_days = Schedule { ..all_day, first_date: date(today + 2), last_date: date(today + 4) }
  [
    Sample {
      title: "Resident hours, deliveries and gas works",
      street: street("Bellfounder Street", "West side", 140, [
        (0, "Candle Lane"), (42, "No. 12"), (74, "Bakery"), (140, "Alder Grove"),
      ]),
      restrictions: [
        on(0, 10, :no_waiting, 70, all_day, :nobody),
        on(10, 130, :permit_bay, 10, controlled, :holders(["BLUE", "R1"])),
        on(62, 86, :loading, 50, hours(weekdays, "07:00", "10:00"), :nobody),
        on(76, 104, :suspension, 90, three_days, :nobody, note: "Gas main repairs"),
        on(130, 140, :no_waiting, 70, all_day, :nobody),
      ],
    },
    Sample {
      title: "Shared bays and the Saturday market",
      street: street("Candle Lane", "North side", 90, [
        (0, "Bellfounder Street"), (30, "Pharmacy"), (68, "Market square"),
      ]),
      restrictions: [
        on(
          0,
          90,
          :permit_bay,
          10,
          hours(weekdays + [:saturday], "08:00", "20:00"),
          :holders(["B", "R1", "R2"]),
        ),
        on(24, 36, :disabled_bay, 30, all_day, :holders(["BLUE"])),
        on(
          50,
          90,
          :no_waiting,
          70,
          hours([:saturday], "05:00", "17:00"),
          :nobody,
          note: "Street market",
        ),
      ],
    },
    Sample {
      title: "School hours and zone 2 bays",
      street: street("Alder Grove", "South side", 200, [
        (20, "No. 3"), (95, "School gate"), (170, "Alder Park"),
      ]),
      restrictions: [
        on(0, 150, :permit_bay, 10, controlled, :holders(["R2"])),
        on(
          80,
          112,
          :no_waiting,
          70,
          hours(weekdays, "08:00", "16:30"),
          :nobody,
          note: "School entrance",
        ),
        on(120, 150, :free_parking, 20, hours(weekdays, "12:00", "14:00"), :everyone),
      ],
    },
  ]
}

fn street(name: Label, side: Label, length: Length, marks: List<(Meter, Label)>) -> Street {
  landmarks =
    List.filled_by(marks.size, i => Landmark { id: i, meter: marks[i].0, name: marks[i].1 })
  Street { details: Details { name, side, landmarks: Landmarks(landmarks) }, length }
}

fn on(
  start: Meter,
  end: Meter,
  kind: Kind,
  priority: Priority,
  schedule: Schedule,
  allows: Allowed,
  note: Note = "",
) -> Restriction {
  Restriction { span: Span { start, end }, rule: Rule { kind, note, priority, schedule, allows } }
}

fn hours(days: Days, starts: Str, ends: Str) -> Schedule {
  Schedule { days, starts: clock_time(starts), ends: clock_time(ends) }
}

fn clock_time(text: Str) -> ClockTime {
  ClockTime(time.TimeOfDay.parse(text) else panic("it's a time"))
}

fn date(day: Day) -> CalendarDate { CalendarDate(clock.date_of(day)) }
