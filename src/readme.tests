// The example in README.md, step by step.
import test_tabs { css, open_tab, role }
import server/scenarios { wait }
import ./account { sign_in_by_form }
import ./helpers/driver { results }
import ./main { play }

test "README.md's example runs on any day, even before the clocks change"
    with scenarios, test_tabs {
  set_time_limit(2m)
  play(() => {
    wait(24h * each(0, 1, 2, 3, 4, 5, 6, 26, 243))
    tab = open_tab("/sign-in")
    sign_in_by_form(tab, "manager", "a-password")

    tab.click("Permits")
    tab.type("Code", "R1")
    tab.type("Name", "Resident")
    tab.click("Add permit")

    for label in ["Streets", "Add a street"] { tab.click(label) }
    tab.type("Name", "Amwell Street")
    tab.type("Side", "West side")
    tab.type("Length in meters", "80")
    for label in ["Add street", "Save", "Start a draft"] { tab.click(label) }
    tab.type("Title", "Resident bay")
    for label in ["Start", "Add a restriction"] { tab.click(label) }
    tab.type("From meter", "10")
    tab.type("To meter", "60")
    for label in ["Sat", "Sun", "R1 · Resident", "Add to draft"] { tab.click(label) }
    for label in ["Submit for review", "Publish", "Publish now"] { tab.click(label) }

    for label in ["Find", "Tomorrow, 9 to 5"] { tab.click(label) }
    found = results(tab)
    expect tab.texts(css(".totals h2")) == ["30 m of curb on 1 street"]
    expect found.offered.map(row => copy row[0]) == ["0–10 m", "60–80 m"]
    expect found.refused is [["10–60 m", why]] and why.ends_with("09:00. R1 permit holders only.")

    tab.type("Your permit", "R1 · Resident")
    tab.click(role(:button, "Find parking"))
    expect tab.texts(css(".totals h2")) == ["80 m of curb on 1 street"]
  })
}
