import test_tabs { BrowserTab, css, role }
import server/scenarios { anonymous, wait }
import ../share/clock { Minute }
import ../share/examples {
  between, covering, every_day, hours, loading_period, march, resident_hours, rule, suspension,
  with_limit,
}
import ../share/restriction { Limit, Restriction }
import ./account { joined }
import ./drafting
import ./helpers/driver { Results, offered_in, results, tried }
import ./helpers/office { Office, open_office, usual_rules }
import ./main { play }
import ./review
import ./stays

with scenarios, test_tabs

fn bay(limit: Limit) -> Restriction { covering(10, 60, with_limit(resident_hours(), limit)) }

// The bay at 10–60 m has a limit of two hours, and the draft that's returned cuts that to one.
fn shorter_stays() -> (Office, Text) {
  office = open_office()
  office.publish([bay(120), covering(30, 40, loading_period())])
  id = office.draft_change("Shorter stays", bay(60))
  (office, id)
}

test "trying a draft changes nothing, and gives the replies that a search does once it's published" {
  play(() => {
    (office, id) = shorter_stays()
    office.officer.send(Server.drafting.add_restriction(id, covering(50, 70, suspension())))
    questions: List<(Text?, Minute, Minute)> = [
      (none, march(8, "10:00"), march(8, "11:30")),
      ("R1", march(9, "23:00"), march(10, "00:01")),
      ("B", march(27, "23:00"), march(28, "03:00")),
      ("Z9", march(8, "10:00"), march(8, "11:00")),
      (none, march(8, "10:00"), march(8, "09:00")),
    ]

    before = office.shown(id)
    replies = questions.map(((permit, from, to)) => tried(office.officer, id, permit, from, to))
    expect office.shown(id) == before

    office.submit_and_publish(id)
    expect replies == questions.map(((permit, from, to)) => {
      anonymous()
        .send(Server.search.find(:chosen(permit), CalendarMinute(from), CalendarMinute(to), ""))
    })
  })
}

test "a draft is tried the same whether or not its street is hidden" {
  play(() => {
    (office, id) = shorter_stays()
    (from, to) = (march(8, "10:00"), march(8, "11:30"))
    if each(true, false) { office.hide_street() }
    expect offered_in(tried(office.officer, id, none, from, to).outcome) == [(0, 10), (60, 80)]
  })
}

test "only staff can try a draft, and nobody else can tell whether it exists" {
  play(() => {
    (office, id) = shorter_stays()
    call = Server.trial.find(each(copy id, "no-such-draft"), :usual, none, none)
    expect joined("ann").send(call) fails e and e.kind is :forbidden
    expect anonymous().send(call) fails e and e.kind is :signed_out
    expect office.manager.send(Server.trial.find(id, :usual, none, none)).draft.summary.title
      == "Shorter stays"
  })
}

fn start_trying(office: Office, id: Str) -> BrowserTab {
  tab = office.officer.open_tab("/drafts/{id}")
  tab.click("Try a search")
  tab
}

fn enter(tab: BrowserTab, day: Int, from: Str, to: Str) {
  for field in ["Arrive on", "Leave on"] { tab.type(field, "2027-03-{day.zero_pad(2)}") }
  tab.type("Arrive at", from)
  tab.type("Leave at", to)
  tab.click(role(:button, "Find parking"))
}

const no_need = "No need to move for a week afterward"
const no_longer_open = "That draft is no longer open."

fn check_limit_of_an_hour(tab: BrowserTab) {
  enter(tab, 8, "10:00", "11:00")
  expect results(tab) == Results {
    badges: ["80 of 80 m"],
    offered: [
      ["0–10 m", no_need],
      ["10–60 m", "Move by Mon 8 Mar, 11:00 (limit of 1 hour)"],
      ["60–80 m", no_need],
    ],
  }

  enter(tab, 8, "10:00", "11:30")
  expect results(tab) == Results {
    badges: ["30 of 80 m"],
    offered: [["0–10 m", no_need], ["60–80 m", no_need]],
    refused: [["10–60 m", "Over the limit of 1 hour on Mon 8 Mar, 11:00."]],
  }

  tab.type("Your permit", "R1 · Resident")
  tab.click(role(:button, "Find parking"))
  expect results(tab) == Results {
    badges: ["80 of 80 m"],
    offered: [
      ["0–30 m", no_need],
      ["30–40 m", "Move by Tue 9 Mar, 07:00 (Loading only)"],
      ["40–80 m", no_need],
    ],
  }
}

test "an officer tries stays against a draft, but can't name a street or save one" {
  play(() => {
    (office, id) = shorter_stays()
    tab = start_trying(office, id)
    expect tab.texts(css(".totals > *"))
      == ["30 m of curb on 1 street", "No permit · Mon 1 Mar, 09:00 to 11:00"]
    expect tab.count(role(:field, "Street")) == 0
      and tab.count(css(".result li :is(a, button)")) == 0
    check_limit_of_an_hour(tab)
  })
}

test "a preset, a reload and a mistake all stay with the draft" {
  play(() => {
    (office, id) = shorter_stays()
    tab = start_trying(office, id)
    heading = "Trying the draft “Shorter stays”"
    tab.type("Your permit", "R1 · Resident")
    tab.click("Tomorrow, 9 to 5")
    for _ in 0..2 {
      expect tab.texts(css("h1, .totals p")) == [heading, "Permit R1 · Tue 2 Mar, 09:00 to 17:00"]
      expect results(tab) == Results {
        badges: ["70 of 80 m"],
        offered: [["0–30 m", no_need], ["40–80 m", no_need]],
        refused: [["30–40 m", "Loading only on Tue 2 Mar, 09:00. Nobody may park."]],
      }

      tab.reload()
    }

    enter(tab, 2, "09:00", "08:00")
    expect tab.texts(css("h1, .alert")) == [heading, "You have to leave after you arrive."]
    expect results(tab) == Results {}
    tab.click("Back to the draft")
    expect tab.address() == "/drafts/{id}" and tab.texts(css("h1")) == ["Shorter stays"]
  })
}

test "a copied address follows the draft's edits, until the draft is published" {
  play(() => {
    (office, id) = shorter_stays()
    left_open = start_trying(office, id)
    enter(left_open, 8, "10:00", "11:30")
    address = left_open.address()
    office.change(id, bay(90))
    office.submit(id)
    wait(2s)
    tab = office.manager.open_tab(address)
    answers = results(tab)
    expect answers.offered[1] == ["10–60 m", "Move by Mon 8 Mar, 11:30 (limit of 90 minutes)"]
    expect results(left_open) == answers

    tab.click("Back to the draft")
    tab.click("Publish")
    tab.click("Publish now")
    expect tab.texts(css("main > header .badge")) == ["Published"]
    expect not tab.is_visible("Try a search")
    wait(2s)
    expect left_open.texts(css("main > *")) == [no_longer_open, "Find parking"]

    tab.visit(address)
    expect tab.texts(css("h1")) == [no_longer_open]
    tab.click("Find parking")
    expect tab.address() == "/"
    enter(tab, 8, "10:00", "11:30")
    expect results(tab) == answers
  })
}

test "a copied address tells a visitor or a resident nothing of the draft" {
  play(() => {
    (office, id) = shorter_stays()
    address = start_trying(office, id).address()
    (visitor, resident) = (anonymous().open_tab(address), joined("ann").open_tab(address))
    expect visitor.is_visible("Password")
    for tab in [visitor, resident] {
      expect results(tab) == Results {} and not tab.screen().contains("Shorter stays")
    }
  })
}

test "a draft is tried with whatever else has been published for its street" {
  play(() => {
    (office, id) = shorter_stays()
    tab = start_trying(office, id)
    enter(tab, 9, "10:00", "11:00")
    dates = between(hours(every_day, "00:00", "00:00"), "2027-03-09", "2027-03-10")
    office.publish([covering(50, 70, rule(:suspension, 90, dates, :nobody))])
    wait(2s)
    expect results(tab) == Results {
      badges: ["60 of 80 m"],
      offered: [
        ["0–10 m", no_need],
        ["10–50 m", "Move by Tue 9 Mar, 11:00 (limit of 1 hour)"],
        ["70–80 m", no_need],
      ],
      refused: [["50–70 m", "Suspension on Tue 9 Mar, 10:00. Nobody may park."]],
    }
  })
}

test "a draft that clashes gets no answers, until its change is undone and made again" {
  play(() => {
    (office, id) = shorter_stays()
    office.submit_and_publish(office.draft_change("Longer stays", bay(180)))
    tab = start_trying(office, id)
    enter(tab, 8, "10:00", "11:00")
    expect tab.has_text(role(:alert), "This draft can't be published as it is")
    expect tab.count(css(".totals, .result")) == 0

    tab.click("Back to the draft")
    tab.click("Undo Permit bay, 10–60 m")
    tab.click(css("dialog button", text: "Undo"))
    office.change(id, bay(60))
    tab.click("Try a search")
    check_limit_of_an_hour(tab)
  })
}

test "a street's first draft is tried by itself, until it's discarded" {
  play(() => {
    (amwell, _) = shorter_stays()
    office = amwell.on_new_street("Candle Lane", "North side", 40)
    always = rule(:no_waiting, 70, hours(every_day, "00:00", "00:00"), :nobody)
    id = office.draft("First rules", [covering(0, 10, always)])
    tab = start_trying(office, id)
    enter(tab, 8, "10:00", "11:00")
    expect tab.texts(css(".result h3")) == ["Candle Lane"]
    expect results(tab) == Results {
      badges: ["30 of 40 m"],
      offered: [["10–40 m", no_need]],
      refused: [["0–10 m", "No waiting on Mon 8 Mar, 10:00. Nobody may park."]],
    }

    office.officer.send(Server.review.discard(office.seen(id)))
    tab.reload()
    expect tab.texts(css("main > *")) == [no_longer_open, "Find parking"]
  })
}

test "a draft is tried with the officer's usual permit, until they choose another" {
  play(() => {
    office = open_office()
    office.publish(usual_rules())
    office.officer.send(Server.stays.set_usual_permit("R1"))
    tab = start_trying(office, office.draft("Nothing", []))
    expect tab.texts(css(".totals > *"))
      == ["70 m of curb on 1 street", "Permit R1 · Mon 1 Mar, 09:00 to 11:00"]
    tab.click("Amwell Street")
    expect tab.value("Permit for the week") == "R1"

    tab.back()
    tab.type("Your permit", "No permit")
    tab.click(role(:button, "Find parking"))
    for _ in 0..2 {
      expect tab.texts(css(".totals > *"))
        == ["30 m of curb on 1 street", "No permit · Mon 1 Mar, 09:00 to 11:00"]
      tab.reload()
    }
  })
}
