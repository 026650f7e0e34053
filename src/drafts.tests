import test_tabs { css }
import server/scenarios
import ../share/examples { covering, suspension }
import ./account { joined }
import ./helpers/drawing { day_row, drawn }
import ./helpers/office { open_office, usual_rules }
import ./main { play }

with scenarios

test "a draft shows which meters would change, for whom, and from when" with test_tabs {
  play(() => {
    office = open_office()
    office.publish(usual_rules())
    id = office.draft("Gas works", [covering(50, 70, suspension())])
    tab = office.manager.open_tab("/drafts/{id}")
    expect drawn(tab, ".before .stretches").last()
      == "60–80 m: No restrictions | left: 75%; width: 25%;"
    expect drawn(tab, ".after .stretches")[4]
      == "50–60 m: Suspension, Permit bay | left: 62.5%; width: 12.5%;"
    expect drawn(tab, ".changed") == [
      "50–60 m changes | left: 62.5%; width: 12.5%;",
      "60–70 m changes | left: 75%; width: 12.5%;",
    ]
    expect tab.texts(css(".extent")) == ["The rules change on 20 of the street's 80 m."]
    expect tab.texts(css(".rule-change :is(strong, .badge)")) == ["Suspension", "Comes in"]
    expect tab.texts(css(".effects > *")) == [
      "R1 permit holders",
      "Parking lost, first on Wed 10 Mar, 00:00",
      "Everyone else",
      "Parking lost, first on Wed 10 Mar, 00:00",
    ]
    expect day_row(tab, "Fri 12 Mar")
      == ["00:00–24:00: Newly forbidden (Suspension) | left: 0%; width: 100%;"]
    expect tab.count(css(".days .lost")) == 3 and tab.count(css(".days .gained")) == 0
    tab.type("Permit for the week", "No permit")
    expect day_row(tab, "Fri 12 Mar")[1]
      == "08:30–18:30: May not park (Suspension) | left: 35.41%; width: 41.66%;"

    tab.click("60–70 m")
    expect tab.texts(css(".effects dt")) == ["Everyone"]
  })
}

test "a published draft goes on showing what it changed at the time" with test_tabs {
  play(() => {
    office = open_office()
    id = office.draft("Gas works", [covering(50, 70, suspension())])
    office.submit_and_publish(id)
    office.publish(usual_rules())
    scenarios.wait(20 * 24h)
    tab = account.signed_in("manager").open_tab("/drafts/{id}")
    expect drawn(tab, ".changed") == ["50–70 m changes | left: 62.5%; width: 25%;"]
    expect tab.texts(css(".effects > *"))
      == ["Everyone", "Parking lost, first on Wed 10 Mar, 00:00"]
  })
}

test "staff start and list drafts, and a resident is offered none of that" with test_tabs {
  play(() => {
    office = open_office()
    office.publish(usual_rules())
    tab = office.officer.open_tab("/streets/{office.street_id}")
    tab.click("Start a draft")
    tab.type("Title", "Gas works")
    tab.click("Start")
    expect tab.is_visible("The rules are the same on every meter.")
    tab.click("Amwell Street, West side")
    expect tab.texts(css(".history :is(a, .badge)"))
      == ["Gas works", "Drafting", "New rules", "Published"]

    office.submit(office.draft("Film crew", [covering(0, 9, suspension())]))
    tab.visit("/drafts")
    expect tab.texts(css("tbody :is(a, .badge)"))
      == ["Film crew", "Awaiting review", "Gas works", "Drafting", "New rules", "Published"]
    expect office.manager.open_tab("/streets").texts(css("nav .badge")) == ["1"]

    tab.click("Start a draft")
    tab.type("Title", "Skip")
    tab.type("On which street", "amw")
    tab.press("enter")
    tab.click("Start")
    expect tab.texts(css("main hgroup :is(h1, a)")) == ["Skip", "Amwell Street, West side"]

    outsider = joined("ann").open_tab("/streets/{office.street_id}")
    expect not outsider.screen().contains("raft")
  })
}

test "the list has the last 20 drafts that were published, and their street has them all"
    with test_tabs {
  play(() => {
    office = open_office()
    office.publish(usual_rules())
    for number in 1..=20 {
      scenarios.wait(1m)
      office.submit_and_publish(office.draft(Title("Works {number}"), [
        covering(0, 9, suspension()),
      ]))
    }

    scenarios.wait(1m)
    _ = office.draft("Open", [])
    newest_first = [Text("Open")] + List.filled_by(20, i => Text("Works {20 - i}"))
    tab = office.officer.open_tab("/drafts")
    expect tab.texts(css("tbody a")) == newest_first
    tab.visit("/streets/{office.street_id}")
    expect tab.texts(css(".history a")) == newest_first + ["New rules"]
  })
}
