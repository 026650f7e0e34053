import test_tabs { css }
import server/scenarios { TestClient, anonymous, wait }
import ../share/examples { at, between, covering, every_day, hours, march, rule, suspension }
import ../share/restriction { Meter, Rule }
import ./account { joined }
import ./helpers/driver { stay_on }
import ./helpers/office { open_office, usual_rules }
import ./main { play }

with scenarios

fn standing(who: TestClient) -> List<Bool> {
  who.send(Server.stays.mine()).stays.map(it => it.is_allowed)
}

test "only a stay that's offered can be saved, and saving it twice keeps one" {
  play(() => {
    (office, ann) = (open_office(), joined("ann"))
    (from, to) = (march(2, "09:00"), march(2, "12:00"))
    good = stay_on(office, 10, 30, from, to)
    expect ann.send(Server.stays.save(good)) fails e and e.message.contains("isn't offered")
    office.publish(usual_rules())
    for bad in [
      stay_on(office, 10, 31, from, to),
      stay_on(office, 60, 81, from, to),
      Stay { ..good, permit: none },
    ] {
      expect ann.send(Server.stays.save(bad)) fails e and e.message.contains("isn't offered")
    }

    past = stay_on(office, 10, 30, march(1, "07:00"), march(1, "08:00"))
    expect ann.send(Server.stays.save(past)) fails e and e.message.contains("already over")
    expect anonymous().send(Server.stays.save(good)) fails e and e.kind is :signed_out
    ann.send(Server.stays.save(good))
    ann.send(Server.stays.save(good))
    expect standing(ann) == [true] and standing(office.manager).is_empty()
  })
}

test "removing a stay or choosing a usual permit keeps the other stays" {
  play(() => {
    (office, ann) = (open_office(), joined("ann"))
    office.publish([])
    (from, to) = (march(2, "09:00"), march(2, "12:00"))
    (removed, kept) = (stay_on(office, 0, 5, from, to), stay_on(office, 5, 10, from, to))
    for stay in [removed, kept] { ann.send(Server.stays.save(stay)) }
    ann.send(Server.stays.set_usual_permit("B"))
    ann.send(Server.stays.remove(removed))
    expect ann.send(Server.stays.mine()).stays.map(it => it.stay) == [kept]
    expect ann.send(Server.stays.usual_permit()) == "B"
  })
}

test "a saved stay is spoiled by publishing and not by a draft, and goes when it's over" {
  play(() => {
    (office, ann) = (open_office(), joined("ann"))
    office.publish(usual_rules())
    ann.send(Server.stays.save(stay_on(office, 10, 30, march(9, "18:00"), march(10, "08:00"))))
    ann.send(Server.stays.save(stay_on(office, 10, 30, march(1, "08:00"), march(1, "12:00"))))
    this_morning = between(hours(every_day, "08:00", "09:00"), "2027-03-01", "2027-03-01")
    id = office.draft("Works", [
      covering(29, 50, suspension()),
      covering(0, 80, rule(:suspension, 90, this_morning, :nobody)),
    ])
    expect standing(ann) == [true, true]
    office.submit_and_publish(id)
    expect standing(ann) == [true, false]
    office.hide_street()
    expect standing(ann) == [false, false]
    wait(3h)
    expect standing(ann) == [false]
  })
}

test "there's a limit on stays, toward which those that are over don't count" {
  play(() => {
    (office, ann) = (open_office(), joined("ann"))
    office.publish([])
    noon = march(1, "12:00")
    for hour in 0..30 {
      ann.send(Server.stays.save(stay_on(office, 0, 5, noon, noon + 60 * hour + 1)))
    }

    another = stay_on(office, 5, 9, noon, noon + 600)
    expect ann.send(Server.stays.save(another)) fails e and e.message.contains("30 stays")
    wait(3h + 1m)
    ann.send(Server.stays.save(another))
  })
}

test "a resident saves a stay, and is warned when a suspension spoils part of it" with test_tabs {
  play(() => {
    office = open_office()
    office.publish(usual_rules())
    tab = joined("ann").open_tab("/stays")
    tab.type("Your usual permit", "R1 · Resident")
    tab.click("Find")
    tab.click("Tomorrow, 9 to 5")
    expect tab.texts(css(".totals p")) == ["Permit R1 · Tue 2 Mar, 09:00 to 17:00"]
    tab.click("Save Amwell Street, 40–80 m")
    tab.click("Saved")
    expect tab.texts(css(".stay :is(h3, .badge, li a)"))
      == ["Tue 2 Mar, 09:00 to 17:00", "Allowed", "40–80 m"]
    expect tab.count(css("nav .badge")) == 0

    office.publish([
      covering(70, 80, rule(:suspension, 90, hours(every_day, "16:59", "18:00"), :nobody)),
    ])
    wait(2s)
    expect tab.texts(css("nav .badge")) == ["1"]
    expect tab.texts(css(".stay :is(.badge, li a, li small)")) == [
      "Check this",
      "40–70 m",
      "No need to move for a week afterward",
      "70–80 m",
      "Suspension on Tue 2 Mar, 16:59. Nobody may park.",
    ]

    tab.click("70–80 m")
    expect tab.value("Permit for the week") == "R1" and tab.is_visible("Rules for 70–80 m")
    tab.back()
    tab.click("Remove the stay from Tue 2 Mar, 09:00 to 17:00")
    expect tab.count(css(".stay")) == 0 and tab.count(css("nav .badge")) == 0
  })
}

test "in the hour that comes twice, a stay is still shown, and checked for all of that hour" {
  play(() => {
    office = open_office()
    office.publish([])
    one_am = at("2027-10-31", "01:00")
    joined("ann").send(Server.stays.save(stay_on(office, 0, 10, one_am - 60, one_am + 30)))
    office.publish([
      covering(9, 20, rule(:no_waiting, 9, hours(every_day, "01:05", "01:10"), :nobody)),
    ])

    // The clocks show 01:45 for the first time, so both 01:05 and 01:30 are still to come again.
    wait(243 * 24h + 15h + 45m)
    ann = account.signed_in("ann")
    expect ann.send(Server.stays.mine()).now == one_am + 45 and standing(ann) == [false]
    wait(1h + 15m)
    expect standing(ann).is_empty()
  })
}

test "a saved stay says when to move, and a spoiled one leads to the same search" with test_tabs {
  play(() => {
    (office, ann) = (open_office(), joined("ann"))
    office.publish(usual_rules())
    ann.send(Server.stays.save(stay_on(office, 30, 35, march(1, "18:00"), march(2, "06:00"))))
    tab = ann.open_tab("/stays")
    expect tab.texts(css(".stay :is(.success, li small)"))
      == ["Allowed", "Move by Tue 2 Mar, 07:00 (Loading only)"]

    works = rule(:suspension, 90, hours(every_day, "05:00", "06:00"), :nobody)
    office.publish([covering(0, 80, Rule { ..works, note: "Gas main" })])
    wait(2s)
    expect tab.texts(css(".stay .danger"))
      == ["Check this", "Suspension on Tue 2 Mar, 05:00. Nobody may park. “Gas main”"]
    tab.click("Find somewhere else")
    expect tab.texts(css(".totals p")) == ["Permit R1 · Mon 1 Mar, 18:00 to Tue 2 Mar, 06:00"]
    expect tab.texts(css(".result .badge")) == ["Nowhere"]
      and tab.count(css(".result .success")) == 0
  })
}

test "a resident who has to move is offered curb whose restriction is already over" with test_tabs {
  play(() => {
    (office, ann) = (open_office(), joined("ann"))
    office.publish([covering(10, 80, examples.loading_period())])
    ann.send(Server.stays.save(stay_on(office, 0, 10, march(1, "09:00"), march(2, "06:00"))))
    wait(3h)
    office.publish([
      covering(0, 10, rule(:suspension, 90, hours(every_day, "13:00", "18:00"), :nobody)),
    ])

    tab = ann.open_tab("/stays")
    tab.click("Find somewhere else")
    expect tab.texts(css(".totals > *"))
      == ["70 m of curb on 1 street", "Permit R1 · Mon 1 Mar, 12:00 to Tue 2 Mar, 06:00"]
  })
}

test "at any time, the search for somewhere else offers just what would be marked as allowed"
    with test_tabs {
  play(() => {
    (office, ann) = (open_office(), joined("ann"))
    office.publish([])

    // The stays end in the hour that comes twice, and each part of the street closes at another
    // time.
    one_am = at("2027-10-31", "01:00")
    var closures = List<restriction.Restriction>()
    for i, (starts, ends) in [
      ("00:00", "00:00"), ("22:00", "23:00"), ("00:10", "00:20"), ("01:05", "01:10"),
      ("03:00", "04:00"),
    ] {
      (first, last) = (Meter(i * 16), Meter(i * 16 + 16))
      ann.send(Server.stays.save(stay_on(office, first, last, one_am - 180, one_am + 30)))
      closures.push(
        covering(first, last, rule(:no_waiting, 9, hours(every_day, starts, ends), :nobody))
      )
    }

    office.publish(closures)
    until_one_am = 243 * 24h + 15h
    wait(until_one_am + 1m * each(-240, -121, -120, -1, 15, 45, 75))
    tab = account.signed_in("ann").open_tab("/stays")
    allowed = tab.texts(css(".stay:has(.badge.success) li a"))
    tab.click(css(".stay:first-of-type a.button"))
    expect tab.texts(css(".offers div a")) == allowed and allowed.has("64–80 m")
  })
}

test "an open list of stays follows their street as it's hidden and shown again" with test_tabs {
  play(() => {
    (office, ann) = (open_office(), joined("ann"))
    office.publish(usual_rules())
    stay = stay_on(office, 60, 80, march(2, "10:00"), march(2, "12:00"))
    ann.send(Server.stays.save(Stay { ..stay, permit: none }))
    tab = ann.open_tab("/stays")
    office.hide_street()
    wait(2s)
    expect tab.texts(css(".stay .danger"))
      == ["Check this", "That street is no longer in the guide, so go by its signs."]
    expect tab.texts(css(`nav a[href="/stays"] .badge`)) == ["1"]

    details = office.manager.open_tab("/streets/{office.street_id}/details")
    details.click("Hide from residents")
    details.click("Save")
    wait(2s)
    expect tab.texts(css(".stay :is(.badge, li small)"))
      == ["Allowed", "No need to move for a week afterward"]
    expect tab.count(css("nav .badge")) == 0
  })
}
