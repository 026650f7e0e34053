import calls { Seen }
import server/access_test { Customer }
import server/scenarios { TestClient, anonymous }
import server/two_worlds
import ../share/examples { covering, suspension }
import ../share/street { Label }
import ./account { joined, signed_in }
import ./drafting
import ./drafts
import ./main { play }
import ./people { invited }
import ./review
import ./streets

// This fails if a user can see or change what's another's, or use what's only for staff. It finds
// each export by itself, and lists those that are meant for everyone.
test "each route keeps users apart" with scenarios {
  set_time_limit(5m)
  access_test.run(play, set_up_users, [
    :shared("/_calls/account/join"),
    :shared("/_calls/reset/*"),
    :shared("/_calls/permits/list"),
    :shared("/_calls/search/find"),
    :shared("/_calls/streets/list"),
    :shared("/_calls/streets/one"),
  ])
}

// The test above lets a `:shared` route send anything. This one plays a scene twice, changing only
// a secret, and fails if any route then sends an outsider something different.
test "only a manager can tell what someone's email address is" with scenarios {
  set_time_limit(5m)
  two_worlds.run(play, worlds => {
    (manager, (bo, _)) = (signed_in("manager"), invited("bo", :officer))
    _ = worlds.secretly_either(
      owner: manager,
      outsiders: [bo, anonymous()],
      () => manager.post_call(Server.people.invite("Ann", "ann@example.com", :resident)),
      () => manager.post_call(Server.people.invite("Ann", "amy@example.com", :resident)),
    )
  })
}

const only_for_managers = """
  /_calls/people/* /_calls/permits/* /_calls/streets/* /_calls/review/publish /_calls/review/send_back
  /_calls/sample/*
  except /_calls/permits/list /_calls/streets/list /_calls/streets/one /_calls/streets/today
  """

// This is called for each of two users, on one server. If the test can't make an export work, it
// prints a line to add here, and a release waits for that.
fn set_up_users(name: Str) -> Customer {
  (user, signed_out, manager) = (joined(name), joined("old-{name}"), signed_in("manager"))
  expect signed_out.post("/_calls/sign_out", "").status() == 204
  ((officer, _), (leaver, leaver_id)) =
    (invited("officer-{name}", :officer), invited("left-{name}", :officer))
  review_drafts(name, manager, officer)
  Customer {
    people: [user],
    staff: [copy manager, copy officer],  // They may see every user's data.
    staff_only: [
      "/_calls/people/*", "/_calls/drafting/*", "/_calls/drafts/*", "/_calls/review/*",
      "/_calls/sample/*", "/_calls/permits/add",
      "/_calls/permits/rename", "/_calls/streets/add", "/_calls/streets/describe",
      "/_calls/streets/to_describe",
    ],
    refused: [(signed_out, "/_calls/account/my_name"), (officer, only_for_managers)],
    leavers: [(leaver, manager.new_call(Server.people.set_disabled(leaver_id, true)))],
  }
}

// The test can't make up a review that works, so this publishes one draft and sends another back.
fn review_drafts(name: Str, manager: TestClient, officer: TestClient) {
  label = Label.of("Street {name}") else panic("it's short")
  street_id = manager.send(Server.streets.add(label, "West side", 80))
  for is_approved in [false, true] {
    id = officer.send(Server.drafting.start(street_id, "A draft"))
    officer.send(Server.drafting.add_restriction(id, covering(0, 9, suspension())))
    officer.send(Server.review.submit(Seen.of(officer.send(Server.drafts.one(id)).version)))
    seen = Seen.of(manager.send(Server.drafts.one(id)).version)
    manager.send(
      if is_approved { Server.review.publish(seen) } else { Server.review.send_back(seen, "No") }
    )
  }
}
