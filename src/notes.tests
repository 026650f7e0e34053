// A restriction's note is where its charge is, so an offer has to show it.
import test_tabs { css }
import server/scenarios { wait }
import ../share/examples { between, covering, every_day, hours, march, paid_bay, rule }
import ../share/restriction { Rule }
import ./account { joined }
import ./helpers/driver { open_search, results, stay_on }
import ./helpers/office { Office, open_office, paid_rules }
import ./main { play }
import ./stays

with scenarios, test_tabs

const machine = "“Pay at the machine, £5 an hour” · 10–60 m, Mon–Fri, 08:30–18:30"
const phone = "“Pay by phone” · 70–80 m, Mon–Fri, 08:30–18:30"
const no_need = "No need to move for a week afterward"
const loading = "Move by Tue 9 Mar, 07:00 (Loading only)"
const limit = "Move by Tue 9 Mar, 10:30 (limit of 2 hours)"

fn paid_street() -> Office {
  office = open_office()
  office.publish(paid_rules())
  office
}

test "every offer in a paid bay shows its charge once, in a search and when a draft is tried" {
  play(() => {
    office = paid_street()
    path: Text = each("/", "/drafts/{office.draft("Nothing", [])}/try")
    visitor = open_search(office.officer, "none", march(8, "17:00"), march(8, "18:00"), path: path)
    expect results(visitor).offered == [
      ["0–10 m", no_need],
      ["10–30 m", limit, machine],
      ["30–40 m", loading, machine],
      ["40–60 m", limit, machine],
      ["60–80 m", no_need, phone],
    ]
    holder = open_search(office.officer, "R1", march(8, "17:00"), march(8, "18:00"), path: path)
    expect results(holder).offered[2] == ["40–80 m", no_need, machine, phone]
  })
}

test "a note is left out if the car has to go before its hours, or it's outranked until then" {
  play(() => {
    office = paid_street()
    tab = open_search(office.officer, "none", march(8, "19:00"), march(8, "20:00"))
    evening = results(tab).offered
    expect evening[2] == ["30–40 m", loading] and evening[4] == ["60–80 m", no_need, phone]

    that_day = between(hours(every_day, "00:00", "00:00"), "2027-03-08", "2027-03-08")
    office.publish([covering(30, 40, rule(:free_parking, 60, that_day, :everyone))])
    afternoon = open_search(office.officer, "none", march(8, "17:00"), march(8, "18:00"))
    expect results(afternoon).offered[2] == ["30–40 m", loading]
  })
}

test "a saved stay shows the notes for its own meters, and for the time that's left" {
  play(() => {
    (office, ann) = (paid_street(), joined("ann"))
    tab = open_search(ann, "none", march(8, "17:00"), march(8, "18:00"))
    tab.click("Save Amwell Street, 30–40 m")
    tab.click("Saved")
    expect tab.texts(css(".stay li > div > *")) == ["30–40 m", loading, machine]
    tab.close()

    bo = joined("bo")
    bo.send(Server.stays.save(stay_on(office, 30, 40, march(1, "17:00"), march(1, "20:00"))))
    bo.send(Server.stays.save(stay_on(office, 60, 70, march(1, "17:01"), march(1, "20:00"))))
    (by_morning, is_after_hours) = ("Move by Tue 2 Mar, 07:00 (Loading only)", each(false, true))
    wait(if is_after_hours { 9h + 30m } else { 9h + 29m })
    expect account.signed_in("bo").open_tab("/stays").texts(css(".stay li small"))
      == if is_after_hours { [by_morning, no_need] } else { [by_morning, machine, no_need] }
  })
}

test "a limit's note comes next to its time to move by, even if its hours only start then" {
  play(() => {
    office = paid_street()
    lunch =
      examples.with_limit(rule(:free_parking, 20, hours(every_day, "12:00", "14:00"), :nobody), 30)
    office.publish([
      covering(10, 20, Rule { ..lunch, note: "No return" }),
      covering(10, 60, paid_bay()),
    ])
    tab = open_search(office.officer, "none", march(8, "11:00"), march(8, "11:30"))
    expect results(tab).offered[1] == [
      "10–20 m",
      "Move by Mon 8 Mar, 12:00 (limit of 30 minutes)",
      "“No return” · 10–20 m, Every day, 12:00–14:00",
      machine,
    ]
  })
}
