import test_tabs { css }
import server/scenarios
import ./account { joined, signed_in }
import ./main { play }
import ./people { invited }

with scenarios

test "a manager adds a permit and renames it, but can't reuse its code" with test_tabs {
  play(() => {
    tab = signed_in("manager").open_tab("/permits")
    for name in ["Resident", "Another"] {
      tab.type("Code", "R1")
      tab.type("Name", name)
      tab.click("Add permit")
    }

    expect tab.is_visible("There's already a permit R1.")
    tab.click("Rename R1")
    tab.type("Name of R1", "Zone 1 resident")
    tab.click("Save")
    expect tab.texts(css(".permit-name")) == ["Zone 1 resident"]
  })
}

test "nobody but a manager can add or rename a permit" {
  play(() => {
    signed_in("manager").send(Server.permits.add("R1", "Resident"))
    for person in [joined("ann"), invited("oli", :officer).0] {
      expect person.send(Server.permits.add("R2", "Mine")) fails e and e.kind is :forbidden
      renaming = Server.permits.rename("R1", Edit.of("Resident", "Mine"))
      expect person.send(renaming) fails e and e.kind is :forbidden
    }
  })
}
