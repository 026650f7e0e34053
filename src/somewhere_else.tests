// "Find somewhere else" searches on behalf of a saved stay, whose car may already be parked.
import test_tabs { BrowserTab, css, role }
import server/scenarios { TestClient, anonymous, wait }
import ../share/clock { Minute }
import ../share/examples {
  at, between, covering, every_day, hours, march, paid_bay, rule, with_limit,
}
import ../share/restriction { Meter, Restriction, Rule }
import ../share/stay { Stay }
import ./account { joined }
import ./helpers/driver { open_search, results, stay_on }
import ./helpers/office { Office, open_office, paid_rules, usual_rules }
import ./main { play }
import ./stays

with scenarios, test_tabs

const is_here = "Your saved stay is here. See My stays."

fn save(who: TestClient, office: Office, first: Meter, last: Meter, from: Minute, to: Minute) {
  who.send(Server.stays.save(Stay { ..stay_on(office, first, last, from, to), permit: none }))
}

fn bay_for_an_hour() -> Restriction { covering(10, 60, with_limit(paid_bay(), 60)) }

test "a saved stay says when to move, and a spoiled one leads to the same search" {
  play(() => {
    (office, ann) = (open_office(), joined("ann"))
    office.publish(usual_rules())
    ann.send(Server.stays.save(stay_on(office, 30, 35, march(1, "18:00"), march(2, "06:00"))))
    tab = ann.open_tab("/stays")
    expect tab.texts(css(".stay :is(.success, li small)"))
      == ["Allowed", "Move by Tue 2 Mar, 07:00 (Loading only)"]

    works = rule(:suspension, 90, hours(every_day, "05:00", "06:00"), :nobody)
    office.publish([covering(0, 80, Rule { ..works, note: "Gas main" })])
    wait(2s)
    expect tab.texts(css(".stay .danger"))
      == ["Check this", "Suspension on Tue 2 Mar, 05:00. Nobody may park. “Gas main”"]
    tab.click("Find somewhere else")
    expect tab.texts(css(".totals p")) == ["Permit R1 · Mon 1 Mar, 18:00 to Tue 2 Mar, 06:00"]
    expect tab.texts(css(".result .badge")) == ["Nowhere"]
      and tab.count(css(".result .success")) == 0
  })
}

test "a resident who has to move is offered curb whose restriction is already over" {
  play(() => {
    (office, ann) = (open_office(), joined("ann"))
    office.publish([covering(10, 80, examples.loading_period())])
    ann.send(Server.stays.save(stay_on(office, 0, 10, march(1, "09:00"), march(2, "06:00"))))
    wait(3h)
    office.publish([
      covering(0, 10, rule(:suspension, 90, hours(every_day, "13:00", "18:00"), :nobody)),
    ])

    tab = ann.open_tab("/stays")
    tab.click("Find somewhere else")
    expect tab.texts(css(".totals > *"))
      == ["70 m of curb on 1 street", "Permit R1 · Mon 1 Mar, 12:00 to Tue 2 Mar, 06:00"]
  })
}

test "a driver who has to leave a bay isn't offered it, though a visitor is" {
  play(() => {
    (office, ann) = (open_office(), joined("ann"))
    office.publish(paid_rules())
    save(ann, office, 10, 60, march(1, "10:00"), march(1, "11:30"))
    wait(1h + 50m)
    office.submit_and_publish(office.draft_change("Shorter stays", bay_for_an_hour()))

    tab = ann.open_tab("/stays")
    tab.click("Find somewhere else")
    for round in 0..3 {
      if round == 1 { tab.reload() }
      if round == 2 {
        tab.type("Street", "Amwell")
        tab.click(role(:button, "Find parking"))
      }

      expect tab.texts(css(".totals > *"))
        == ["30 m of curb on 1 street", "No permit · Mon 1 Mar, 10:50 to 11:30"]
      expect tab.texts(css(".offers div a")) == ["0–10 m", "60–80 m"]
      expect tab.attribute(css(".answers .forbidden"), "aria-label") == "10–60 m: May not"
      expect tab.count(css(".result button")) == 2
        and results(tab).refused == [["10–60 m", is_here]]
    }

    visitor = anonymous().open_tab("/?start={march(1, "10:50")}&end={march(1, "11:30")}")
    expect visitor.texts(css(".totals h2")) == ["80 m of curb on 1 street"]
    expect visitor.texts(css(".offers li:nth-child(2) :is(a, small)"))[..2]
      == ["10–60 m", "Move by Mon 1 Mar, 11:50 (limit of 1 hour)"]
  })
}

test "the meters of a stay that hasn't begun are still offered" {
  play(() => {
    (office, ann) = (open_office(), joined("ann"))
    office.publish(paid_rules())
    save(ann, office, 10, 60, march(8, "10:00"), march(8, "12:00"))
    that_day = between(hours(every_day, "00:00", "00:00"), "2027-03-08", "2027-03-08")
    office.publish([covering(10, 20, rule(:suspension, 90, that_day, :nobody))])

    tab = ann.open_tab("/stays")
    tab.click("Find somewhere else")
    expect tab.texts(css(".totals h2")) == ["70 m of curb on 1 street"]
    expect tab.texts(css(".offers li:nth-child(2) :is(a, small)"))[..2]
      == ["20–60 m", "Move by Mon 8 Mar, 12:00 (limit of 2 hours)"]
    tab.click("Save Amwell Street, 20–60 m")
    expect ann.send(Server.stays.mine()).stays.map(it => it.is_allowed) == [false, true]
  })
}

// The meters that are offered on one side of the street, one by one.
fn offered_meters(tab: BrowserTab, street_id: Str) -> List<Int> {
  tab.texts(css(`.offers a[href^="/streets/` + street_id + `"]`)).flat_map(words => {
    (first, last) = words.replace(" m", "").cut_text("–")
    range(first.to_int() else panic("no start"), last?.to_int() else panic("no end"))
  })
}

fn range(start: Int, end: Int) -> List<Int> { List.filled_by(end - start, i => start + i) }

type Step = reload | name_the_street | change_permit | leave_later | preset | linger
type Steps = List<Step> where it.size <= 4
type Tens = Int where 0 <= it <= 7

table Opened   | after: Duration {
  just_before  | 59m
  as_it_begins | 60m
  under_way    | 110m
}

fn take_step(tab: BrowserTab, step: Step) {
  match step {
    :reload => tab.reload()
    :name_the_street => tab.type("Street", "amwell")
    :change_permit => tab.type("Your permit", "R1 · Resident")
    :leave_later => tab.type("Leave at", "19:00")
    :preset => tab.click("Next 2 hours")
    :linger => wait(1m)
  }

  if step is :name_the_street | :change_permit | :leave_later {
    tab.click(role(:button, "Find parking"))
  }

  wait(3s)
}

test "somewhere else is all that a visitor is offered, less the meters of a stay that has begun" (
  first: Tens,
  last: Tens,
  closed: Tens,
  opened: Opened,
  steps: Steps,
) {
  set_time_limit(3m)
  play(() => {
    (west, ann) = (open_office(), joined("ann"))
    east = west.on_new_street("Amwell Street", "East side", 80)
    for office in [west, east] { office.publish(paid_rules()) }

    // Her other stay is under way too, but it isn't the one that she's asking about.
    (start, end) = (Meter(min(first, last) * 10 + 1), Meter(max(first, last) * 10 + 9))
    save(ann, west, start, end, march(1, "10:00"), march(1, "11:30"))
    save(ann, east, 60, 80, march(1, "09:00"), march(1, "12:00"))
    works = rule(:suspension, 90, hours(every_day, "11:20", "11:25"), :nobody)
    west.publish([start, Meter(closed * 10)].map(it => covering(it, it + 1, works)))

    wait(opened.after)
    tab = ann.open_tab("/stays")
    tab.click("Find somewhere else")
    for done in 0..=steps.size {
      if done > 0 { take_step(tab, steps[done - 1]) }
      visitor = anonymous().open_tab(tab.address())
      has_begun = ann.send(Server.stays.mine()).now >= march(1, "10:00")
      on_west = offered_meters(visitor, west.street_id)
        .filter(meter => not (has_begun and start <= meter < end))
      on_east = offered_meters(visitor, east.street_id)
      expect offered_meters(tab, west.street_id) == on_west
      expect offered_meters(tab, east.street_id) == on_east
      expect tab.texts(css(".totals h2"))[0].starts_with("{on_west.size + on_east.size} m of curb")
      expect results(tab).refused.count(row => row.has(is_here)) == if has_begun { 1 } else { 0 }
      visitor.close()
    }
  })
}

test "a stay's meters are kept out even after its end, but only for its owner while it's saved" {
  play(() => {
    (office, ann) = (open_office(), joined("ann"))
    office.publish(paid_rules())
    save(ann, office, 10, 60, march(1, "10:00"), march(1, "11:30"))
    office.submit_and_publish(office.draft_change("Shorter stays", bay_for_an_hour()))
    stay = ann.send(Server.stays.mine()).stays[0].stay
    wait(3h)

    address: Text =
      "/?start={march(1, "12:00")}&end={march(1, "12:30")}&leaving={stay.spot().text()}"
    tab = ann.open_tab(address)
    expect results(tab).refused == [["10–60 m", is_here]]
    expect results(joined("bo").open_tab(address)).refused.is_empty()
    expect results(ann.open_tab(address.replace("-10-60-", "-60-10-"))).refused.is_empty()
    tab.click("Find")
    expect not tab.screen().contains(is_here) and not tab.address().contains("leaving")

    ann.send(Server.stays.remove(stay))
    expect results(ann.open_tab(address)).refused.is_empty()
  })
}

test "the street that a driver has to leave is ranked and counted without their meters" {
  play(() => {
    (amwell, ann) = (open_office(), joined("ann"))
    amwell.publish(usual_rules())
    amwell.on_new_street("Candle Lane", "North side", 40).publish([])
    tab = open_search(ann, "R1", march(1, "10:00"), march(1, "12:00"))
    expect tab.texts(css(".totals h2, .result h3"))
      == ["120 m of curb on 2 streets", "Amwell Street", "Candle Lane"]
    ann.send(Server.stays.save(stay_on(amwell, 0, 80, march(1, "10:00"), march(1, "12:00"))))

    wait(1h + 30m)
    today = between(hours(every_day, "11:00", "12:00"), "2027-03-01", "2027-03-01")
    amwell.publish([covering(0, 5, rule(:suspension, 90, today, :nobody))])
    tab.visit("/stays")
    tab.click("Find somewhere else")
    expect tab.texts(css(".totals h2, .result :is(h3, .badge)"))
      == ["40 m of curb on 1 street", "Candle Lane", "40 of 40 m", "Amwell Street", "Nowhere"]
    expect results(tab).refused == [["0–80 m", is_here]]

    tab.type("Street", "Amwell")
    tab.click(role(:button, "Find parking"))
    expect tab.texts(css(".totals h2")) == ["There's nowhere for the whole stay"]
  })
}

test "with no limits, somewhere else offers what My stays allows, apart from the stay's own meters" {
  play(() => {
    (office, ann) = (open_office(), joined("ann"))
    office.publish([])

    // The stays end in the hour that comes twice, and each part of the street closes at another
    // time. The search is for the first stay, whose meters are always closed.
    one_am = at("2027-10-31", "01:00")
    var closures = List<Restriction>()
    for i, (starts, ends) in [
      ("00:00", "00:00"), ("22:00", "23:00"), ("00:10", "00:20"), ("01:05", "01:10"),
      ("03:00", "04:00"),
    ] {
      (first, last) = (Meter(i * 16), Meter(i * 16 + 16))
      ann.send(Server.stays.save(stay_on(office, first, last, one_am - 180, one_am + 30)))
      closures.push(
        covering(first, last, rule(:no_waiting, 9, hours(every_day, starts, ends), :nobody))
      )
    }

    office.publish(closures)
    until_one_am = 243 * 24h + 15h
    wait(until_one_am + 1m * each(-240, -121, -120, -1, 15, 45, 75))
    tab = account.signed_in("ann").open_tab("/stays")
    allowed = tab.texts(css(".stay:has(.badge.success) li a"))
    tab.click(css(".stay:first-of-type a.button"))
    expect tab.texts(css(".offers div a")) == allowed and allowed.has("64–80 m")
  })
}
