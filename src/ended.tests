// `not_ended` is proved, but each screen has to give it the right day.
import test_tabs { css }
import server/scenarios { wait }
import ../share/examples { between, covering, every_day, hours, rule }
import ./helpers/drawing { drawn }
import ./helpers/office { Office, open_office }
import ./main { play }

with scenarios

// What each drawing of the street says about its first stretch.
fn first_stretches(office: Office, draft_id: Str) -> List<Text> {
  tab = office.officer.open_tab("/streets")
  var found: List<Text> = [drawn(tab, ".stretches")[0]]
  tab.visit("/streets/{office.street_id}")
  found.push(drawn(tab, ".stretches")[0])
  tab.visit("/drafts/{draft_id}")
  for side in [".before", ".after"] { found.push(drawn(tab, "{side} .stretches")[0]) }
  tab.click("Add a restriction")
  tab.type("From meter", "70")
  for side in [".before", ".after"] { found.push(drawn(tab, ".preview {side} .stretches")[0]) }
  tab.click("Cancel")
  tab.close()
  found.map(piece => Text(piece.cut(':').1?.cut('|').0.trim() else ""))
}

test "a restriction is drawn everywhere until its last hours are over, and then nowhere"
    with test_tabs {
  play(() => {
    office = open_office()
    tonight = between(hours(every_day, "22:00", "06:00"), "2027-03-01", "2027-03-01")
    office.publish([covering(0, 20, rule(:suspension, 90, tonight, :nobody))])
    id = office.draft("Tidy up", [])

    wait(20h)  // It's 05:00 on the day after its last date.
    expect first_stretches(office, id) == List.filled(6, Text("Suspension"))
    early = office.officer.open_tab("/drafts/{id}")
    expect early.count(css(".restrictions .badge")) == 0
    early.close()

    wait(19h)
    expect first_stretches(office, id) == List.filled(6, Text("No restrictions"))
    tab = office.officer.open_tab("/drafts/{id}")
    expect tab.texts(css(".restrictions .badge")) == ["Ended"]
    tab.visit("/streets")
    expect tab.texts(css(".legend li")) == ["No restrictions"]
  })
}
