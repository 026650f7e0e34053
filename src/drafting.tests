import test_tabs { css, role }
import server/scenarios { wait }
import ../share/examples {
  between, covering, hours, resident_hours, rule, shared_bay, suspension, weekdays, with_limit,
}
import ../share/restriction { Kind, Rule }
import ./account { joined }
import ./drafts
import ./helpers/drawing { drawn }
import ./helpers/office { open_office, usual_rules }
import ./main { play }
import ./people { invited }
import ./permits

with scenarios

test "a restriction that can't be meant is refused, with the reason" {
  play(() => {
    office = open_office()
    id = office.draft("Works", [])
    for (restriction, reason) in [
      (covering(70, 81, suspension()), "The street ends at 80 m."),
      (dated("2027-03-12", "2027-03-10"), "The last date can't be before the first."),
      (dated("2027-02-01", "2027-02-28"), "None of its days is still to come between those dates."),
      (dated("2027-03-06", "2027-03-07"), "None of its days is still to come between those dates."),
      (for_holders(weekdays, ["R1", "R9"]), "There's no permit R9."),
      (short_stays_for(["B", "R9"]), "There's no permit R9."),
      (short_stays_for(["B", "R1"]), "R1 can't both park without a limit and have short stays."),
      (
        covering(0, 9, Rule { ..shared_bay(), allows: :everyone }),
        "Anyone may park without a limit, so there can't be short stays too.",
      ),
    ] {
      expect office.officer.send(Server.drafting.add_restriction(id, restriction)) fails e
        and e.message == reason
    }

    office.officer.send(Server.drafting.add_restriction(id, dated("2027-02-01", "2027-03-01")))
  })
}

fn dated(first: Str, last: Str) -> Restriction {
  covering(
    0,
    9,
    rule(:suspension, 90, between(hours(weekdays, "08:00", "10:00"), first, last), :nobody),
  )
}

fn for_holders(days: Days, codes: Holders) -> Restriction {
  covering(0, 9, rule(:permit_bay, 10, hours(days, "08:00", "10:00"), :holders(codes)))
}

fn short_stays_for(codes: Holders) -> Restriction {
  covering(0, 9, with_limit(resident_hours(), 60, allows: :holders(codes)))
}

test "the permits for short stays are saved in one order, without repeats" {
  play(() => {
    office = open_office()
    office.manager.send(Server.permits.add("BLUE", "Blue Badge"))
    id = office.draft("Bay", [short_stays_for(["BLUE", "B", "BLUE"])])
    saved = office.shown(id).changes.values()
    expect saved[0].after == short_stays_for(["B", "BLUE"])
  })
}

test "days and permits are saved in one order, without repeats" {
  play(() => {
    office = open_office()
    id = office.draft("Bay", [for_holders([:friday, :monday, :friday], ["R1", "B", "R1"])])
    saved = office.shown(id).changes.values()
    expect saved[0].after == for_holders([:monday, :friday], ["B", "R1"])
  })
}

test "a street can't be given more restrictions than the limit" {
  play(() => {
    office = open_office()
    id = office.draft("Many", List.filled(60, covering(0, 9, resident_hours())))
    expect office.officer.send(
      Server.drafting.add_restriction(id, covering(0, 9, suspension()))
    ) fails e and e.message == "A street can have 60 restrictions. Remove one first."
  })
}

test "a screen that's out of date can't overwrite or remove a restriction" {
  play(() => {
    office = open_office()
    (was, now) = (covering(0, 9, resident_hours()), covering(0, 20, resident_hours()))
    id = office.draft("Bay", [was])
    bay = office.shown(id).changes.keys()[0]
    _ = office.officer.send(Server.drafting.change_restriction(id, bay, Edit.of(was, now)))

    late = Edit.of(was, covering(5, 9, resident_hours()))
    expect office.officer.send(Server.drafting.change_restriction(id, bay, late)) fails e
      and e.code == "changed_elsewhere"
    expect office.officer.send(Server.drafting.remove_restriction(id, bay, Seen.of(was))) fails e
      and e.code == "changed_elsewhere"
  })
}

test "other staff can read a draft but not change it, and a resident can do neither" {
  play(() => {
    office = open_office()
    bay = covering(0, 9, resident_hours())
    id = office.draft("Bay", [bay])
    for other in [invited("pat", :officer).0, copy office.manager] {
      bay_id = other.send(Server.drafts.one(id)).changes.keys()[0]
      for call in [
        Server.drafting.add_restriction(id, bay),
        Server.drafting.remove_restriction(id, bay_id, Seen.of(bay)),
        Server.drafting.undo(id, bay_id),
      ] {
        expect other.send(call) fails e and e.message == "Only its author can do that."
      }

      expect other.send(Server.drafting.change_restriction(id, bay_id, Edit.of(bay, bay))) fails e
        and e.kind is :forbidden
      expect other.send(Server.drafting.retitle(id, Edit.of("Bay", "Mine"))) fails e
        and e.kind is :forbidden
    }

    ann = joined("ann")
    expect ann.send(Server.drafts.one(id)) fails e and e.kind is :forbidden
    expect ann.send(Server.drafting.start(office.street_id, "Mine")) fails e
      and e.kind is :forbidden
  })
}

const listed = ".restrictions :is(.sign > div > *, .badge, small)"

test "an officer adds a restriction, and sees the street change as they type" with test_tabs {
  play(() => {
    office = open_office()
    tab = office.officer.open_tab("/drafts/{office.draft("Gas works", [])}")
    tab.click("Add a restriction")
    tab.type("Kind", "Suspension")
    tab.type("From meter", "20")
    tab.type("To meter", "81")
    tab.click("Sat")
    tab.click("Mon")
    tab.type("Ends at", "06:00")
    tab.type("First date", "2027-02-20")
    tab.type("Last date", "2027-02-26")
    tab.type("Note for residents", "Gas main")
    tab.click("Add to draft")
    expect tab.has_text(css("dialog"), "The street ends at 80 m.")
    tab.type("To meter", "30")
    tab.click("Add to draft")
    expect tab.has_text(css("dialog"), "None of its days is still to come")
    tab.type("Last date", "2027-03-09")
    expect drawn(tab, ".preview .changed") == ["20–30 m changes | left: 25%; width: 12.5%;"]

    tab.set_network(:lost_reply(1))
    tab.click("Add to draft")
    wait(20s)
    expect tab.texts(css(listed)) == [
      "Suspension, 20–30 m",
      "Tue–Sat, 08:30–06:00 next day, 20 Feb 2027 to 9 Mar 2027",
      "Nobody may park · Priority 90",
      "Gas main",
      "Added",
    ]
  })
}

test "an officer changes, removes and restores published restrictions" with test_tabs {
  play(() => {
    office = open_office()
    office.publish(usual_rules())
    tab = office.officer.open_tab("/drafts/{office.draft("Tidy up", [])}")
    tab.click("Change Permit bay, 10–60 m")
    tab.click("B · Business")
    tab.type("Priority (highest wins)", "50")
    tab.click("Save to draft")
    expect tab.texts(css(listed))[..5] == [
      "Permit bay, 10–60 m",
      "Mon–Fri, 08:30–18:30",
      "B, R1 permit holders only · Priority 50",
      "It has the same priority as Loading only, 30–40 m. Where they disagree, parking is refused.",
      "Changed",
    ]

    tab.click("As it was")
    expect tab.texts(css(".was .sign > div > *"))
      == ["Permit bay, 10–60 m", "Mon–Fri, 08:30–18:30", "R1 permit holders only · Priority 10"]

    tab.click("Remove Loading only, 30–40 m")
    expect tab.texts(css(".restrictions :is(.badge, small)")) == ["Changed", "Removed"]
    tab.click("Undo Permit bay, 10–60 m")
    tab.click("Undo")
    expect tab.texts(css(".restrictions :is(strong, .badge)"))
      == ["Loading only, 30–40 m", "Removed", "Permit bay, 10–60 m"]
    expect tab.texts(css(".effects > *")) == [
      "R1 permit holders",
      "Parking gained, first on Mon 1 Mar, 09:00",
      "Everyone else",
      "Parking gained, first on Tue 2 Mar, 07:00",
    ]
    expect tab.texts(css(".rule-change :is(strong, .badge)")) == ["Loading only", "Goes"]
    expect tab.count(css(".days .gained")) == 5 and tab.count(css(".days .lost")) == 0
    expect office.manager.open_tab(tab.address()).count(css(".restrictions button")) == 0
  })
}

test "a disabled bay isn't given to business permits unless the officer says so" with test_tabs {
  play(() => {
    office = open_office()
    office.manager.send(Server.permits.add("BLUE", "Blue Badge"))
    tab = office.officer.open_tab("/drafts/{office.draft("Disabled bay", [])}")
    tab.click("Add a restriction")
    tab.type("Kind", "Disabled bay")
    tab.click("BLUE · Blue Badge")
    tab.click("Add to draft")
    expect tab.texts(css(listed))[2] == "BLUE permit holders only · Priority 30"
  })
}

test "a new restriction of any kind is drawn as it's typed, and names only permits that were ticked"
    with test_tabs {
  play(() => {
    office = open_office()
    id = office.draft("Bays", [])
    tab = office.officer.open_tab("/drafts/{id}")
    tab.click("Add a restriction")
    if each([none] + Kind.all.map(it => some(it))) is some(kind) { tab.type("Kind", kind.label) }
    tab.type("To meter", "20")
    expect drawn(tab, ".preview .changed") == ["0–20 m changes | left: 0%; width: 25%;"]

    tab.type("Who may park", "Holders of certain permits")
    tab.click("Add to draft")
    expect tab.texts(css("dialog .field-error")) == ["Choose at least one permit."]
    tab.click("R1 · Resident")
    tab.click("Add to draft")
    added = office.shown(id).changes.values()
    expect added.map(it => it.after?.rule.allows) == [some(:holders(["R1"]))]
  })
}

test "a note of only spaces is no note, so it doesn't change a restriction" with test_tabs {
  play(() => {
    office = open_office()
    office.publish(usual_rules())
    tab = office.officer.open_tab("/drafts/{office.draft("Blank note", [])}")
    tab.click("Change Permit bay, 10–60 m")
    tab.type("Note for residents", "   ")
    tab.click("Save to draft")
    expect tab.count(css("dialog, .restrictions .badge")) == 0
    expect tab.is_visible("The rules are the same on every meter.")
    tab.click("Submit for review")
    expect tab.has_text(role(:alert), "This draft doesn't change anything.")
    expect tab.texts(css("main > header .badge")) == ["Drafting"]
  })
}
