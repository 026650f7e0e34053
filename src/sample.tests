import calls { Seen }
import test_tabs { css }
import server/scenarios { TestClient, anonymous }
import ../share/examples { march }
import ./account { signed_in }
import ./drafts
import ./helpers/driver { offered }
import ./main { play }
import ./people { invited }
import ./review

with scenarios

fn publish_all(manager: TestClient) {
  for summary in manager.send(Server.drafts.list()) {
    manager.send(
      Server.review.publish(Seen.of(manager.send(Server.drafts.one(summary.id)).version))
    )
  }
}

test "only a manager loads the sample, only once, and it still has to be published" with test_tabs {
  play(() => {
    manager = signed_in("manager")
    expect invited("oli", :officer).0.send(Server.sample.load()) fails e and e.kind is :forbidden
    tab = manager.open_tab("/streets")
    tab.click("Load sample streets")
    expect tab.texts(css("tbody .badge")) == List.filled(3, Text("Awaiting review"))
    expect manager.send(Server.sample.load()) fails e and e.message.contains("no streets")

    (from, to) = (march(3, "09:00"), march(3, "11:00"))
    expect offered(anonymous(), "R1", from, to).is_empty()
    publish_all(manager)
    expect offered(anonymous(), "R1", from, to)
      == [(10, 62), (104, 130), (0, 24), (36, 50), (50, 90), (150, 200)]
  })
}
