import calls { Edit, Seen }
import server/access_test { Customer }
import server/scenarios { TestClient, anonymous }
import server/two_worlds
import ../share/clock { CalendarMinute }
import ../share/examples { covering, every_day, hours, march, rule, suspension }
import ../share/permit { PermitCode }
import ../share/restriction { Allowed, Rule, Span }
import ../share/stay { Stay }
import ../share/street { Label }
import ./account { joined, signed_in }
import ./drafting
import ./drafts
import ./helpers/office { Office, open_office, usual_rules }
import ./main { play }
import ./people { invited }
import ./permits
import ./review
import ./sample
import ./stays
import ./streets
import ./trial

// This fails if a user can see or change what's another's, or use what's only for staff. It finds
// each export by itself, and lists those that are meant for everyone.
test "each route keeps users apart" with scenarios {
  set_time_limit(5m)
  access_test.run(play, set_up_users, [
    :shared("/_calls/account/join"),
    :shared("/_calls/reset/*"),
    :shared("/_calls/permits/list"),
    :shared("/_calls/search/find"),
    :shared("/_calls/streets/list"),
    :shared("/_calls/streets/one"),
    // The streets and the kinds of permit are the same for everyone.
    :shared_input("/_calls/stays/*", "street_id"),
    :shared_input("/_calls/stays/*", "permit"),
  ])
}

// The test above lets a `:shared` route send anything. This one plays a scene twice, changing only
// a secret, and fails if any route then sends an outsider something different.
test "only a manager can tell what someone's email address is" with scenarios {
  set_time_limit(5m)
  two_worlds.run(play, worlds => {
    office = published_office()
    (manager, bo) = (office.manager, office.officer)
    _ = worlds.secretly_either(
      owner: manager,
      outsiders: [bo, anonymous()],
      () => manager.post_call(Server.people.invite("Ann", "ann@example.com", :resident)),
      () => manager.post_call(Server.people.invite("Ann", "amy@example.com", :resident)),
    )
    try_hard_writes(office, [bo])
  })
}

test "a resident can't tell what a draft says, or that it changes anything" with scenarios {
  set_time_limit(5m)
  two_worlds.run(play, worlds => {
    (office, ann) = (published_office(), joined("ann"))
    id = office.draft("Gas works", [])
    _ = worlds.secretly(owner: office.officer, outsiders: [ann, anonymous()], () => {
      closed = rule(:suspension, 90, hours(every_day, "00:00", "00:00"), :nobody)
      office.officer.send(Server.drafting.add_restriction(id, covering(0, 80, closed)))
      office.officer.post_call(Server.review.submit(office.seen(id)))
    })

    _ = ann.post_call(Server.trial.find(id, :usual, none, none))
    try_hard_writes(office, [ann])
  })
}

test "not even a manager can tell where a resident will park" with scenarios {
  set_time_limit(5m)
  two_worlds.run(play, worlds => {
    (manager, ann, bo) = (signed_in("manager"), joined("ann"), joined("bo"))
    outsiders = [copy bo, copy manager, anonymous()]
    manager.send(Server.permits.add("R1", "Resident"))
    _ = worlds.secretly(
      owner: ann,
      outsiders: outsiders,
      () => ann.post_call(Server.stays.set_usual_permit("R1")),
    )

    // The sample can only be loaded before there's a street to stay on.
    manager.send(Server.sample.load())
    street_id = manager.send(Server.streets.add("New Road", "West side", 80))
    office = Office { manager, officer: invited("oli", :officer).0, street_id }
    office.publish(usual_rules())
    _ = worlds.secretly(
      owner: ann,
      outsiders: outsiders,
      () => ann.post_call(Server.stays.save(noon_stay(street_id))),
    )
    try_hard_writes(office, [bo, office.manager])
  })
}

fn published_office() -> Office {
  office = open_office()
  office.publish(usual_rules())
  office
}

// two_worlds can't make up the arguments of these.
fn try_hard_writes(office: Office, outsiders: [TestClient]) {
  (bay, stay) = (usual_rules()[0], noon_stay(office.street_id))
  for outsider in outsiders {
    _ = outsider.post_call(Server.drafting.add_restriction("a-draft", bay))
    _ = outsider.post_call(
      Server.drafting.change_restriction("a-draft", "a-bay", Edit.of(bay, bay))
    )
    _ = outsider.post_call(Server.drafting.remove_restriction("a-draft", "a-bay", Seen.of(bay)))
    _ = outsider.post_call(Server.sample.load())
    _ = outsider.post_call(Server.stays.remove(stay))
    _ = outsider.post_call(Server.stays.save(stay))
  }
}

const only_for_managers = """
  /_calls/people/* /_calls/permits/* /_calls/streets/* /_calls/review/publish /_calls/review/send_back
  /_calls/sample/*
  except /_calls/permits/list /_calls/streets/list /_calls/streets/one /_calls/streets/today
  """

// This is called for each of two users, on one server. If the test can't make an export work, it
// prints a line to add here, and a release waits for that.
fn set_up_users(name: Str) -> Customer {
  (user, signed_out, manager) = (joined(name), joined("old-{name}"), signed_in("manager"))
  expect signed_out.post("/_calls/sign_out", "").status() == 204
  ((officer, _), (leaver, leaver_id)) =
    (invited("officer-{name}", :officer), invited("left-{name}", :officer))
  (onlooker, _) = invited("onlooker-{name}", :officer)
  code = PermitCode(name.upper_ascii())
  manager.send(Server.permits.add(code, "A permit"))
  street_id = manager.send(Server.streets.add(Label("Street {name}"), "West side", 80))
  review_drafts(street_id, code, manager, officer)
  save_stays(street_id, code, user)
  Customer {
    people: [user],
    staff: [copy manager, copy officer],  // They may see every user's data.
    staff_only: [
      "/_calls/people/*", "/_calls/drafting/*", "/_calls/drafts/*", "/_calls/review/*",
      "/_calls/sample/*", "/_calls/permits/add", "/_calls/permits/rename", "/_calls/streets/add",
      "/_calls/streets/describe", "/_calls/streets/to_describe", "/_calls/trial/*",
    ],
    refused: [(signed_out, "/_calls/account/my_name"), (onlooker, only_for_managers)],
    leavers: [(leaver, manager.new_call(Server.people.set_disabled(leaver_id, true)))],
  }
}

// The test can't make up a review that works, so this publishes one draft and sends another back.
fn review_drafts(street_id: Text, code: PermitCode, manager: TestClient, officer: TestClient) {
  for is_approved in [true, false] {
    id = officer.send(Server.drafting.start(street_id, "A draft"))
    for allows in [Allowed.nobody, :everyone, :holders([code])] {
      officer.send(Server.drafting.add_restriction(id, covering(0, 9, Rule {
        ..suspension(),
        allows,
      })))
    }

    edit_restrictions(id, officer)
    officer.send(Server.review.submit(Seen.of(officer.send(Server.drafts.one(id)).version)))
    seen = Seen.of(manager.send(Server.drafts.one(id)).version)
    manager.send(
      if is_approved { Server.review.publish(seen) } else { Server.review.send_back(seen, "No") }
    )
  }
}

fn edit_restrictions(id: Text, officer: TestClient) {
  added_id = officer.send(Server.drafts.one(id)).changes.keys()[0]
  (added, longer) = (covering(0, 9, suspension()), covering(0, 12, suspension()))
  _ = officer.send(Server.drafting.change_restriction(id, added_id, Edit.of(added, longer)))
  officer.send(Server.drafting.remove_restriction(id, added_id, Seen.of(longer)))
}

fn save_stays(street_id: Text, code: PermitCode, user: TestClient) {
  user.send(Server.stays.set_usual_permit(code))
  kept = Stay { ..noon_stay(street_id), permit: code }
  removed = Stay { ..kept, permit: none }
  for stay in [kept, removed] { user.send(Server.stays.save(stay)) }
  user.send(Server.stays.remove(removed))
}

fn noon_stay(street_id: Text) -> Stay {
  noon = CalendarMinute(march(20, "12:00"))
  Stay {
    street_id,
    span: Span { start: 70, end: 80 },
    permit: none,
    start: noon,
    end: CalendarMinute(noon + 60),
  }
}
