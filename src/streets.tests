import calls { Edit }
import test_tabs { css }
import server/scenarios { anonymous, wait }
import ../share/examples { covering, suspension }
import ../share/street { Landmark, Landmarks }
import ./account { joined, signed_in }
import ./helpers/drawing { day_row, drawn }
import ./helpers/office { Office, open_office, usual_rules }
import ./main { play }
import ./people { invited }
import ./search

with scenarios

test "a manager adds a street, and marks landmarks that are on it" with test_tabs {
  play(() => {
    manager = signed_in("manager")
    tab = manager.open_tab("/streets")
    tab.click("Add a street")
    tab.type("Name", "Amwell Street")
    tab.type("Side", "West side")
    tab.type("Length in meters", "80")
    tab.click("Add street")
    tab.click("Add a landmark")
    tab.type("Landmark 1", "No. 12")
    tab.type("Meter of landmark 1", "81")
    tab.click("Save")
    expect tab.has_text(css("form"), "The street ends at 80 m.")
    tab.type("Meter of landmark 1", "80")
    tab.click("Save")
    expect manager.send(Server.streets.list("")).streets[0].details.landmarks
      is [Landmark { meter: 80, name: "No. 12", .. }]
    tab.visit("/streets")
    expect tab.texts(css(".street-card hgroup p")) == ["West side · 80 m"]
  })
}

test "a side of a street is listed once, however it's spelled, unless the first is hidden" {
  play(() => {
    office = open_office()
    again = Server.streets.add("amwell  street", "WEST SIDE", 90)
    expect office.manager.send(again) fails e and e.message.contains("already listed")
    office.hide_street()
    _ = office.manager.send(again)
  })
}

test "only a manager adds or describes a street, and only staff see one that isn't published" {
  play(() => {
    id = signed_in("manager").send(Server.streets.add("Amwell Street", "West side", 80))
    (oli, _) = invited("oli", :officer)
    details = oli.send(Server.streets.one(id)).details
    expect oli.send(Server.streets.add("Mine", "East", 9)) fails e and e.kind is :forbidden
    describing = Server.streets.describe(id, Edit.of(details, Details { name: "A", side: "B" }))
    expect oli.send(describing) fails e and e.kind is :forbidden
    for outsider in [joined("ann"), anonymous()] {
      expect outsider.send(Server.streets.list("")).streets.is_empty()
      expect outsider.send(Server.streets.one(id)) fails e and e.kind is :not_found
    }
  })
}

test "a street is drawn to scale as stretches, each with its rules" with test_tabs {
  play(() => {
    office = open_office()
    office.publish(usual_rules() + [covering(60, 80, suspension())])
    tab = anonymous().open_tab("/streets")
    tab.click(css(".street-card"))
    expect drawn(tab, ".stretches") == [
      "0–10 m: No restrictions | left: 0%; width: 12.5%;",
      "10–30 m: Permit bay | left: 12.5%; width: 25%;",
      "30–40 m: Loading only, Permit bay | left: 37.5%; width: 12.5%;",
      "40–60 m: Permit bay | left: 50%; width: 25%;",
      "60–80 m: Suspension | left: 75%; width: 25%;",
    ]
    expect tab.texts(css(".axis span")) == ["0", "20", "40", "60", "80 m"]

    tab.click("C · 30–40 m")
    expect tab.texts(css(".sign > div > *")) == [
      "Loading only", "Mon–Fri, 07:00–10:00", "Nobody may park · Priority 50",
      "Permit bay", "Mon–Fri, 08:30–18:30", "R1 permit holders only · Priority 10",
    ]

    tab.close()
    wait(12 * 24h)
    expect drawn(anonymous().open_tab("/streets/{office.street_id}"), ".stretches").last()
      == "60–80 m: No restrictions | left: 75%; width: 25%;"
  })
}

test "a stretch's week shows when the chosen permit may park" with test_tabs {
  play(() => {
    office = open_office()
    office.publish(usual_rules() + [covering(30, 40, suspension())])
    tab = anonymous().open_tab("/streets/{office.street_id}?meter=35")
    expect day_row(tab, "Mon 1 Mar") == [
      "00:00–07:00: May park | left: 0%; width: 29.16%;",
      "07:00–10:00: May not park (Loading only) | left: 29.16%; width: 12.5%;",
      "10:00–18:30: May not park (Permit bay) | left: 41.66%; width: 35.41%;",
      "18:30–24:00: May park | left: 77.08%; width: 22.91%;",
    ]
    expect tab.texts(css(`[aria-label="Mon 1 Mar"] .forbidden`)) == ["Loading only", "Permit bay"]
    expect tab.count(css(`[aria-label="Mon 1 Mar"] .allowed`)) == 2
    expect day_row(tab, "Sun 7 Mar") == ["00:00–24:00: May park | left: 0%; width: 100%;"]

    tab.type("Permit for the week", "R1 · Resident")
    expect day_row(tab, "Fri 5 Mar").last()
      == "10:00–24:00: May park | left: 41.66%; width: 58.33%;"
    expect tab.is_disabled("Earlier week")
    tab.click("Later week")
    expect day_row(tab, "Wed 10 Mar")
      == ["00:00–24:00: May not park (Suspension) | left: 0%; width: 100%;"]
  })
}

test "a long list of streets is cut short, and the rest are found by name" with test_tabs {
  play(() => {
    manager = signed_in("manager")
    for number in reverse 10..42 {
      _ = manager.send(Server.streets.add(Label("Road {number}"), "West side", 80))
    }

    tab = manager.open_tab("/streets")
    expect tab.texts(css(".street-card h2")) == List.filled_by(30, i => Text("Road {i + 10}"))
    expect tab.is_visible("These are the first 30 of 32 streets. Search to find another.")
    tab.type("Search streets", "road 41")
    expect tab.texts(css(".street-card h2")) == ["Road 41"]
    expect anonymous().send(Server.streets.list("")).total == 0
  })
}

test "each landmark's label starts or ends at its meter" with test_tabs {
  play(() => {
    office = open_office()
    office.publish([])
    marks: Landmarks = [
      Landmark { id: 1, meter: 60, name: "School" },
      Landmark { id: 2, meter: 8, name: "No. 2" },
    ]
    office.describe_street(it => { it.landmarks = marks })

    tab = anonymous().open_tab("/streets/{office.street_id}")
    expect tab.attribute(css(".landmarks :not(.leans-left)", text: "No. 2"), "style")
      == "left: 10%; width: 50%;"
    expect tab.attribute(css(".landmarks .leans-left", text: "School"), "style")
      == "left: 25%; width: 50%;"
  })
}

test "a street is found, and isn't listed twice, when its name is typed as a phone would" {
  play(() => {
    manager = signed_in("manager")
    street_id = manager.send(Server.streets.add("St John's Street", "West side", 80))
    Office { manager, officer: manager, street_id }.publish([])
    for typed in ["St John's Street ", "St. Johns", "St John's Street West"] {
      expect anonymous().send(Server.search.find(:usual, none, none, typed)).outcome
          is :found(found)
        and found.searched == 1
      expect anonymous().send(Server.streets.list(typed)).total == 1
    }

    expect manager.send(Server.streets.add("St John’s Street", "West side", 80)) fails e
      and e.message.contains("already listed")
  })
}

// None of these is part of another.
table Word | plain: Str | fancy: Str {
  saint    | "st"       | "St."
  johns    | "john's"   | "John’s"
  marys    | "marys"    | "MARY'S"
  cafe     | "cafe"     | "Café"
  twelve   | "12"       | "(12)"
}

table Gap    | text: Str {
  space      | " "
  spaces     | "  "
  hard_space | "\u{a0}"
  comma      | ", "
  hyphen     | "-"
}

data Written { word: Word, is_fancy: Bool, gap: Gap }
type Spelling = List<Written> where 1 <= it.size <= 3

fn spelled(spelling: Spelling) -> Label {
  Label(
    spelling
      .map(it => "{if it.is_fancy { it.word.fancy } else { it.word.plain }}{it.gap.text}")
      .join("")
  )
}

test "only a name's words decide whether a street is found, or is already listed" (
  saved: Spelling,
  typed: Spelling,
) {
  var db = State {}
  db.streets.insert("saved", Street {
    details: Details { name: spelled(saved), side: "North" },
    length: 9,
  })

  (words, wanted) = (saved.map(it => it.word), typed.map(it => it.word))

  var is_part = false
  for at in 0..words.size {
    if words[at..min(at + wanted.size, words.size)] == wanted { is_part = true }
  }

  expect with_name(db, spelled(typed)).has("saved") == is_part

  var is_listed = false
  check_is_distinct(db, "new", Details { name: spelled(typed), side: "north " }) catch _ {
    is_listed = true
  }

  expect is_listed == (words == wanted)
}
