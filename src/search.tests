import test_tabs { css, role }
import server/scenarios { anonymous, kill, start, wait }
import ../share/examples { at, covering, every_day, hours, march, rule, suspension }
import ../share/street { Label, Length }
import ./helpers/drawing { drawn }
import ./helpers/driver { ask, offered }
import ./helpers/office { open_office, usual_rules }
import ./main { play }
import ./review

with scenarios

test "a draft affects nobody's answers until it's published, and they survive a restart" {
  play(() => {
    office = open_office()
    office.publish(usual_rules())
    id = office.draft("Gas works", [covering(0, 20, suspension())])
    office.submit(id)
    (from, to) = (march(9, "23:00"), march(10, "00:01"))
    for who in [anonymous(), office.officer, office.manager] {
      expect offered(who, "R1", from, to) == [(0, 30), (30, 40), (40, 80)]
    }

    office.manager.send(Server.review.publish(office.seen(id)))
    kill()
    start([])
    expect offered(anonymous(), "R1", from, to) == [(20, 30), (30, 40), (40, 80)]
    expect offered(anonymous(), "R1", from, to - 1)[0] == (0, 20)
  })
}

test "a street that's unpublished or hidden is never offered, even to staff" {
  play(() => {
    office = open_office()
    (from, to) = (march(2, "09:00"), march(2, "10:00"))
    expect offered(office.manager, none, from, to).is_empty()
    office.publish([])
    expect offered(office.manager, none, from, to) == [(0, 80)]
    office.hide_street()
    expect offered(office.manager, none, from, to).is_empty()
  })
}

test "a stay that can't be meant gets the reason" {
  play(() => {
    who = open_office().officer
    noon = march(1, "12:00")
    expect ask(who, "Z9", noon, noon + 1) == :mistake("That permit isn't in the guide.")
    expect ask(who, none, noon, noon) == :mistake("You have to leave after you arrive.")
    expect ask(who, none, march(1, "08:00"), march(1, "09:00"))
      == :mistake("That stay is already over.")
    expect ask(who, none, noon, noon + 31 * 1_440) is :found(_)
    expect ask(who, none, noon, noon + 31 * 1_440 + 1) == :mistake("A stay can last up to 31 days.")
    expect ask(who, none, noon, march(28, "01:30")) is :mistake(why)
      and why.contains("clocks go forward")
  })
}

test "when the clocks go back, a time that comes twice is answered for both" {
  play(() => {
    office = open_office()
    office.publish([
      covering(0, 10, rule(:no_waiting, 9, hours(every_day, "01:30", "01:45"), :nobody)),
    ])
    for (day, is_offered) in [("2027-10-30", true), ("2027-10-31", false)] {
      midnight = at(day, "00:00")
      expect offered(anonymous(), none, midnight, midnight + 75).has((0, 10)) == is_offered
      expect offered(anonymous(), none, midnight + 110, midnight + 180).has((0, 10)) == is_offered
    }
  })
}

test "a resident enters a permit and a stay, and sees where to park and when to move"
    with test_tabs {
  play(() => {
    office = open_office()
    office.publish(usual_rules())
    tab = anonymous().open_tab("/")
    expect tab.texts(css(".totals > *"))
      == ["30 m of curb on 1 street", "No permit · Mon 1 Mar, 09:00 to 11:00"]

    tab.type("Your permit", "R1 · Resident")
    tab.type("Arrive at", "18:00")
    tab.type("Leave on", "2027-03-02")
    tab.type("Leave at", "07:01")
    tab.click(role(:button, "Find parking"))
    expect tab.texts(css(".totals > *"))
      == ["70 m of curb on 1 street", "Permit R1 · Mon 1 Mar, 18:00 to Tue 2 Mar, 07:01"]
    expect tab.texts(css(".result .badge")) == ["70 of 80 m"]
    expect drawn(tab, ".answers") == [
      "0–30 m: May park | left: 0%; width: 37.5%;",
      "30–40 m: May not | left: 37.5%; width: 12.5%;",
      "40–80 m: May park | left: 50%; width: 50%;",
    ]
    expect tab.attribute(css(".answers .forbidden"), "aria-label") == "30–40 m: May not"
    expect tab.texts(css(".answers .offered")) == ["P", "P"]
    tab.click("Where you can't park, and why")
    expect tab.texts(css(".refusals :is(a, small)"))
      == ["30–40 m", "Loading only on Tue 2 Mar, 07:00. Nobody may park."]

    tab.type("Your permit", "B · Business")
    tab.click("The weekend")
    expect tab.value("Leave on") == "2027-03-08"
    expect tab.texts(css(".offers :is(a, small)")) == [
      "0–10 m", "No need to move for a week afterward",
      "10–30 m", "Move by Mon 8 Mar, 08:30 (Permit bay)",
      "40–60 m", "Move by Mon 8 Mar, 08:30 (Permit bay)",
      "60–80 m", "No need to move for a week afterward",
    ]

    office.publish([
      covering(0, 80, rule(:no_waiting, 70, hours([:sunday], "23:59", "00:00"), :nobody)),
    ])
    wait(2s)
    expect tab.texts(css(".totals h2")) == ["There's nowhere for the whole stay"]
    tab.type("Leave on", "2027-03-04")
    tab.click(role(:button, "Find parking"))
    expect tab.is_visible("You have to leave after you arrive.") and tab.count(css(".result")) == 0
  })
}

test "the streets with the most room come first, and any other is found by name" with test_tabs {
  play(() => {
    office = open_office()
    for length in 1..=22 {
      office.on_new_street(Label("Road & {length}"), "North side", Length(length))
        .publish([covering(0, 1, examples.resident_hours())])
    }

    tab = anonymous().open_tab("/")
    expect tab.texts(css(".totals h2")) == ["231 m of curb on 21 streets"]
    names = tab.texts(css(".result h3"))
    expect names.size == 20 and names[0] == "Road & 22" and names[19] == "Road & 3"
    tab.type("Street", "road & 2")
    tab.click(role(:button, "Find parking"))
    expect tab.texts(css(".result h3")).has("Road & 2")
      and not tab.texts(css(".result h3")).has("Road & 3")
  })
}

test "a screen that has been open for hours still knows when the next two are" with test_tabs {
  play(() => {
    open_office().publish([])
    tab = anonymous().open_tab("/")
    wait(5h)
    tab.click("Next 2 hours")
    expect tab.texts(css(".totals p")) == ["No permit · Mon 1 Mar, 14:00 to 16:00"]
  })
}

test "the next two hours are two hours, on the night that the clocks go forward" with test_tabs {
  play(() => {
    open_office().publish([])
    wait(26 * 24h + 14h + 30m)
    tab = anonymous().open_tab("/")
    tab.click("Next 2 hours")
    expect tab.texts(css(".totals p")) == ["No permit · Sat 27 Mar, 23:30 to Sun 28 Mar, 02:30"]
    wait(1h)
    tab.click("Next 2 hours")
    expect tab.texts(css(".totals p")) == ["No permit · Sun 28 Mar, 00:30 to 03:30"]
  })
}

test "a preset that's chosen again puts back a time that was typed since" with test_tabs {
  play(() => {
    open_office().publish([])
    tab = anonymous().open_tab("/")
    tab.click("Tomorrow, 9 to 5")
    tab.type("Leave at", "20:00")
    tab.click("Tomorrow, 9 to 5")
    expect tab.texts(css(".totals p")) == ["No permit · Tue 2 Mar, 09:00 to 17:00"]
    expect tab.value("Leave at") == "17:00"
  })
}

test "after any search, the form shows the question that was answered" with test_tabs {
  play(() => {
    open_office().publish([])
    entries: List<(Str, Str)> = [
      ("Arrive on", "2027-03-03"), ("Arrive at", "07:00"), ("Leave on", "2027-03-09"),
      ("Leave at", "20:00"), ("Your permit", "B · Business"), ("Street", "amwell"),
    ]

    tab = anonymous().open_tab("/")
    press: Text = each(
      "Next 2 hours",
      "Overnight",
      "Tomorrow, 9 to 5",
      "The weekend",
      role(:button, "Find parking"),
    )
    tab.click(press)
    for (field, typed) in entries {
      tab.type(field, typed)
      tab.click(press)
      afresh = anonymous().open_tab(tab.address())
      expect entries.map(it => tab.value(it.0)) == entries.map(it => afresh.value(it.0))
      afresh.close()
    }

    expect tab.value("Your permit") == "B" and tab.value("Street") == "amwell"
  })
}
