import test_tabs { css, open_tab }
import server/scenarios { TestClient, anonymous, checkpoint }
import ./account { mailed_code, sign_in_by_form, signed_in }
import ./main { play }
import ./people
import ./reset
import ./roles { Role }

// Returns someone whom the manager has invited, and their account's id.
pub fn invited(name: Str, role: Role = :resident) -> (TestClient, Text) {
  (manager, since) = (signed_in("manager"), checkpoint())
  manager.send(Server.people.invite(name, "{name}@example.com", role))
  anonymous().send(Server.reset.set_password(mailed_code(name, since), "a-password"))
  (signed_in(name), id_of(manager, name))
}

fn id_of(staff: TestClient, name: Str) -> Text {
  everyone = staff.send(Server.people.list())
  copy (everyone.first_where(it => it.email == "{name}@example.com") else panic("not listed")).id
}

test "a manager invites another, demotes them, and disables them" with scenarios, test_tabs {
  play(() => {
    (office, since) = (signed_in("manager").open_tab("/"), checkpoint())
    office.click("People")
    office.type("Their name", "ann")
    office.type("Their email", "ann@example.com")
    office.type("Their role", "Manager")
    office.click("Invite")
    anonymous().send(Server.reset.set_password(mailed_code("ann", since), "a-password"))

    ann = signed_in("ann")
    expect ann.send(Server.people.list()).size == 2
    office.click("Change ann@example.com")
    office.click("Make officer")
    expect ann.send(Server.people.list()) fails e and e.kind is :forbidden
    office.click("Change ann@example.com")
    office.click("Disable")
    expect ann.send(Server.people.list()) fails e and e.kind is :signed_out
  })
}

test "an officer can't see, invite or change anyone" with scenarios {
  play(() => {
    ((ann, _), (_, bo_id)) = (invited("ann", :officer), invited("bo"))
    expect ann.send(Server.people.list()) fails e and e.kind is :forbidden
    for call in [
      Server.people.invite("cy", "cy@example.com", :resident),
      Server.people.set_role(bo_id, :officer),
      Server.people.set_disabled(bo_id, true),
      Server.people.withdraw(bo_id),
    ] {
      expect ann.send(call) fails e and e.message == "Only a manager can do that."
    }
  })
}

test "a manager can disable another, even the first, but not themselves" with scenarios {
  play(() => {
    ((ann, ann_id), first) = (invited("ann", :manager), signed_in("manager"))
    ann.send(Server.people.set_disabled(id_of(ann, "manager"), true))
    expect first.send(Server.people.list()) fails e and e.kind is :signed_out
    expect ann.send(Server.people.set_disabled(ann_id, true)) fails e and e.kind is :forbidden
  })
}

test "an invitation outlasts its sender's account, until it's withdrawn" with scenarios, test_tabs {
  play(() => {
    ((max, max_id), first) = (invited("max", :manager), signed_in("manager"))
    since = checkpoint()
    max.send(Server.people.invite("pat", "pat@example.com", :officer))
    code = mailed_code("pat", since)
    first.send(Server.people.set_disabled(max_id, true))
    people = first.open_tab("/people")
    expect people.texts(css("tbody tr")).has("pat pat@example.com Officer Invited")

    is_withdrawn = each(false, true)
    if is_withdrawn {
      people.click("Change pat@example.com")
      people.click("Withdraw invitation")
      expect not people.screen().contains("pat@example.com")
    }

    tab = anonymous().open_tab("/reset#{code}")
    tab.type("Password", "a-password")
    tab.click("Set password")
    if is_withdrawn {
      expect tab.is_visible("This link has been used or has expired.")
    } else {
      tab.click("Sign in with it")
      sign_in_by_form(tab, "pat", "a-password")
      expect tab.is_visible("Drafts")
        and signed_in("pat").send(Server.account.me())?.role == :officer
    }
  })
}
