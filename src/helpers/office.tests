// Most scenes start with a parking office that has two permits and one street.
import calls { Edit, Seen }
import server/scenarios { TestClient }
import ../../share/examples { covering, loading_period, paid_bay, phone_bay, resident_hours }
import ../../share/restriction { Restriction }
import ../../share/street { Details }
import ../account { signed_in }
import ../draft { Title }
import ../drafting
import ../drafts { Version }
import ../people { invited }
import ../permits
import ../review
import ../streets

pub data Office { manager: TestClient, officer: TestClient, street_id: Text }

pub fn open_office() -> Office {
  manager = signed_in("manager")
  manager.send(Server.permits.add("R1", "Resident"))
  manager.send(Server.permits.add("B", "Business"))
  street_id = manager.send(Server.streets.add("Amwell Street", "West side", 80))
  Office { manager, officer: invited("oli", :officer).0, street_id }
}

// Has the officer draft these additions, and returns the draft's id.
pub fn Office.draft(self, title: Title, additions: [Restriction]) -> Text {
  id = @officer.send(Server.drafting.start(@street_id, title))
  for added in additions { @officer.send(Server.drafting.add_restriction(id, added)) }
  id
}

// The draft as it is at this moment.
pub fn Office.seen(self, id: Str) -> Seen<Version> {
  Seen.of(@manager.send(Server.drafts.one(id)).version)
}

pub fn Office.submit(self, id: Str) { @officer.send(Server.review.submit(@seen(id))) }

pub fn Office.submit_and_publish(self, id: Str) {
  @submit(id)
  @manager.send(Server.review.publish(@seen(id)))
}

pub fn Office.publish(self, additions: [Restriction]) {
  @submit_and_publish(@draft("New rules", additions))
}

pub fn Office.hide_street(self) {
  details = @manager.send(Server.streets.one(@street_id)).details
  _ = @manager.send(Server.streets.describe(@street_id, Edit.of(details, Details {
    ..details,
    is_hidden: true,
  })))
}

// Resident hours from 10 to 60 m, with a loading period from 30 to 40 m.
pub fn usual_rules() -> List<Restriction> {
  [covering(10, 60, resident_hours()), covering(30, 40, loading_period())]
}

// The same, but with short stays and charges, and a bay for anyone from 70 to 80 m.
pub fn paid_rules() -> List<Restriction> {
  [covering(10, 60, paid_bay()), covering(30, 40, loading_period()), covering(70, 80, phone_bay())]
}
