import test_tabs { css }
import server/scenarios { TestClient, anonymous, wait }
import ../share/examples { at, between, covering, every_day, hours, march, rule, suspension }
import ./account { joined }
import ./helpers/driver { stay_on }
import ./helpers/office { open_office, usual_rules }
import ./main { play }

with scenarios

fn standing(who: TestClient) -> List<Bool> {
  who.send(Server.stays.mine()).stays.map(it => it.is_allowed)
}

test "only a stay that's offered can be saved, and saving it twice keeps one" {
  play(() => {
    (office, ann) = (open_office(), joined("ann"))
    (from, to) = (march(2, "09:00"), march(2, "12:00"))
    good = stay_on(office, 10, 30, from, to)
    expect ann.send(Server.stays.save(good)) fails e and e.message.contains("isn't offered")
    office.publish(usual_rules())
    for bad in [
      stay_on(office, 10, 31, from, to),
      stay_on(office, 60, 81, from, to),
      Stay { ..good, permit: none },
    ] {
      expect ann.send(Server.stays.save(bad)) fails e and e.message.contains("isn't offered")
    }

    past = stay_on(office, 10, 30, march(1, "07:00"), march(1, "08:00"))
    expect ann.send(Server.stays.save(past)) fails e and e.message.contains("already over")
    expect anonymous().send(Server.stays.save(good)) fails e and e.kind is :signed_out
    ann.send(Server.stays.save(good))
    ann.send(Server.stays.save(good))
    expect standing(ann) == [true] and standing(office.manager).is_empty()
  })
}

test "removing a stay or choosing a usual permit keeps the other stays" {
  play(() => {
    (office, ann) = (open_office(), joined("ann"))
    office.publish([])
    (from, to) = (march(2, "09:00"), march(2, "12:00"))
    (removed, kept) = (stay_on(office, 0, 5, from, to), stay_on(office, 5, 10, from, to))
    for stay in [removed, kept] { ann.send(Server.stays.save(stay)) }
    ann.send(Server.stays.set_usual_permit("B"))
    ann.send(Server.stays.remove(removed))
    expect ann.send(Server.stays.mine()).stays.map(it => it.stay) == [kept]
    expect ann.send(Server.stays.usual_permit()) == "B"
  })
}

test "a saved stay is spoiled by publishing and not by a draft, and goes when it's over" {
  play(() => {
    (office, ann) = (open_office(), joined("ann"))
    office.publish(usual_rules())
    ann.send(Server.stays.save(stay_on(office, 10, 30, march(9, "18:00"), march(10, "08:00"))))
    ann.send(Server.stays.save(stay_on(office, 10, 30, march(1, "08:00"), march(1, "12:00"))))
    this_morning = between(hours(every_day, "08:00", "09:00"), "2027-03-01", "2027-03-01")
    id = office.draft("Works", [
      covering(29, 50, suspension()),
      covering(0, 80, rule(:suspension, 90, this_morning, :nobody)),
    ])
    expect standing(ann) == [true, true]
    office.submit_and_publish(id)
    expect standing(ann) == [true, false]
    office.hide_street()
    expect standing(ann) == [false, false]
    wait(3h)
    expect standing(ann) == [false]
  })
}

test "there's a limit on stays, toward which those that are over don't count" {
  play(() => {
    (office, ann) = (open_office(), joined("ann"))
    office.publish([])
    noon = march(1, "12:00")
    for hour in 0..30 {
      ann.send(Server.stays.save(stay_on(office, 0, 5, noon, noon + 60 * hour + 1)))
    }

    another = stay_on(office, 5, 9, noon, noon + 600)
    expect ann.send(Server.stays.save(another)) fails e and e.message.contains("30 stays")
    wait(3h + 1m)
    ann.send(Server.stays.save(another))
  })
}

test "a resident saves a stay, and is warned when a suspension spoils part of it" with test_tabs {
  play(() => {
    office = open_office()
    office.publish(usual_rules())
    tab = joined("ann").open_tab("/stays")
    tab.type("Your usual permit", "R1 · Resident")
    tab.click("Find")
    tab.click("Tomorrow, 9 to 5")
    expect tab.texts(css(".totals p")) == ["Permit R1 · Tue 2 Mar, 09:00 to 17:00"]
    tab.click("Save Amwell Street, 40–80 m")
    tab.click("Saved")
    expect tab.texts(css(".stay :is(h3, .badge, li a)"))
      == ["Tue 2 Mar, 09:00 to 17:00", "Allowed", "40–80 m"]
    expect tab.count(css("nav .badge")) == 0

    office.publish([
      covering(70, 80, rule(:suspension, 90, hours(every_day, "16:59", "18:00"), :nobody)),
    ])
    wait(2s)
    expect tab.texts(css("nav .badge")) == ["1"]
    expect tab.texts(css(".stay :is(.badge, li a, li small)")) == [
      "Check this",
      "40–70 m",
      "No need to move for a week afterward",
      "70–80 m",
      "Suspension on Tue 2 Mar, 16:59. Nobody may park.",
    ]

    tab.click("70–80 m")
    expect tab.value("Permit for the week") == "R1" and tab.is_visible("Rules for 70–80 m")
    tab.back()
    tab.click("Remove the stay from Tue 2 Mar, 09:00 to 17:00")
    expect tab.count(css(".stay")) == 0 and tab.count(css("nav .badge")) == 0
  })
}

test "in the hour that comes twice, a stay is still shown, and checked for all of that hour" {
  play(() => {
    office = open_office()
    office.publish([])
    one_am = at("2027-10-31", "01:00")
    joined("ann").send(Server.stays.save(stay_on(office, 0, 10, one_am - 60, one_am + 30)))
    office.publish([
      covering(9, 20, rule(:no_waiting, 9, hours(every_day, "01:05", "01:10"), :nobody)),
    ])

    // The clocks show 01:45 for the first time, so both 01:05 and 01:30 are still to come again.
    wait(243 * 24h + 15h + 45m)
    ann = account.signed_in("ann")
    expect ann.send(Server.stays.mine()).now == one_am + 45 and standing(ann) == [false]
    wait(1h + 15m)
    expect standing(ann).is_empty()
  })
}

test "an open list of stays follows their street as it's hidden and shown again" with test_tabs {
  play(() => {
    (office, ann) = (open_office(), joined("ann"))
    office.publish(usual_rules())
    stay = stay_on(office, 60, 80, march(2, "10:00"), march(2, "12:00"))
    ann.send(Server.stays.save(Stay { ..stay, permit: none }))
    tab = ann.open_tab("/stays")
    office.hide_street()
    wait(2s)
    expect tab.texts(css(".stay .danger"))
      == ["Check this", "That street is no longer in the guide, so go by its signs."]
    expect tab.texts(css(`nav a[href="/stays"] .badge`)) == ["1"]

    details = office.manager.open_tab("/streets/{office.street_id}/details")
    details.click("Hide from residents")
    details.click("Save")
    wait(2s)
    expect tab.texts(css(".stay :is(.badge, li small)"))
      == ["Allowed", "No need to move for a week afterward"]
    expect tab.count(css("nav .badge")) == 0
  })
}
