import calls { Edit }
import server/scenarios { TestClient, anonymous }
import ../share/clock { Minute }
import ../share/examples { covering, loading_period, march, shared_bay, suspension }
import ../share/restriction { Limit }
import ./account { joined }
import ./drafting
import ./drafts
import ./main { play }
import ./office { Office, open_office }
import ./search { offered_in }

with scenarios

// The bay at 10–60 m has a limit of two hours, and the draft that's returned cuts that to one.
fn shorter_stays() -> (Office, Text) {
  office = open_office()
  office.publish([covering(10, 60, shared_bay()), covering(30, 40, loading_period())])
  id = office.draft("Shorter stays", [])
  set_limit(office, id, 60)
  (office, id)
}

fn set_limit(office: Office, id: Str, limit: Limit) {
  shown = office.officer.send(Server.drafts.one(id))
  for bay_id, bay in changes.apply(shown.base, shown.changes) {
    if bay.rule.kind == :permit_bay {
      change = Edit.of(bay, covering(10, 60, shared_bay(limit)))
      _ = office.officer.send(Server.drafting.change_restriction(id, bay_id, change))
    }
  }
}

pub fn tried(who: TestClient, id: Str, permit: Text?, from: Minute, to: Minute) -> Search {
  who.send(Server.trial.find(id, :chosen(permit), CalendarMinute(from), CalendarMinute(to))).search
}

test "trying a draft changes nothing, and gives the replies that a search does once it's published" {
  play(() => {
    (office, id) = shorter_stays()
    office.officer.send(Server.drafting.add_restriction(id, covering(50, 70, suspension())))
    questions: List<(Text?, Minute, Minute)> = [
      (none, march(8, "10:00"), march(8, "11:30")),
      ("R1", march(9, "23:00"), march(10, "00:01")),
      ("B", march(27, "23:00"), march(28, "03:00")),
      ("Z9", march(8, "10:00"), march(8, "11:00")),
      (none, march(8, "10:00"), march(8, "09:00")),
    ]

    before = office.officer.send(Server.drafts.one(id))
    replies = questions.map(((permit, from, to)) => tried(office.officer, id, permit, from, to))
    expect office.officer.send(Server.drafts.one(id)) == before

    office.submit_and_publish(id)
    expect replies == questions.map(((permit, from, to)) => {
      anonymous()
        .send(Server.search.find(:chosen(permit), CalendarMinute(from), CalendarMinute(to), ""))
    })
  })
}

test "a draft is tried the same whether or not its street is hidden" {
  play(() => {
    (office, id) = shorter_stays()
    (from, to) = (march(8, "10:00"), march(8, "11:30"))
    if each(true, false) { office.hide_street() }
    expect offered_in(tried(office.officer, id, none, from, to).outcome) == [(0, 10), (60, 80)]
  })
}

test "only staff can try a draft, and nobody else can tell whether it exists" {
  play(() => {
    (office, id) = shorter_stays()
    call = Server.trial.find(each(copy id, "no-such-draft"), :usual, none, none)
    expect joined("ann").send(call) fails e and e.kind is :forbidden
    expect anonymous().send(call) fails e and e.kind is :signed_out
    expect office.manager.send(Server.trial.find(id, :usual, none, none)).title == "Shorter stays"
  })
}
