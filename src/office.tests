// Most scenes start with a parking office that has two permits and one street.
import server/scenarios { TestClient }
import ../share/restriction { Restriction }
import ./account { signed_in }
import ./draft { Title }
import ./drafting
import ./people { invited }
import ./permits
import ./streets

pub data Office { manager: TestClient, officer: TestClient, street_id: Text }

pub fn open_office() -> Office {
  manager = signed_in("manager")
  manager.send(Server.permits.add("R1", "Resident"))
  manager.send(Server.permits.add("B", "Business"))
  street_id = manager.send(Server.streets.add("Amwell Street", "West side", 80))
  Office { manager, officer: invited("oli", :officer).0, street_id }
}

// Has the officer draft these additions, and returns the draft's id.
pub fn Office.draft(self, title: Title, additions: [Restriction]) -> Text {
  id = @officer.send(Server.drafting.start(@street_id, title))
  for added in additions { @officer.send(Server.drafting.add_restriction(id, added)) }
  id
}
