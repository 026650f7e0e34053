// People go by a drawing's colors and positions before its words, so these read those back.
import test_tabs { BrowserTab, css }
import server/scenarios { anonymous }
import ../share/examples { covering, march, suspension }
import ../share/street { Landmark, Landmarks }
import ./helpers/office { open_office, usual_rules }
import ./main { play }

with scenarios

// An attribute of each element that `parent` has, in order.
fn each_child(tab: BrowserTab, parent: Str, name: Str, inside: Str = "") -> List<Text> {
  List.filled_by(tab.count(css("{parent} > * {inside}")), i => {
    tab.attribute(css("{parent} > :nth-child({i + 1}) {inside}"), name) else ""
  })
}

test "a stretch's stripes, its signs and the legend have the colors of their kinds" with test_tabs {
  play(() => {
    office = open_office()
    office.publish(usual_rules())
    tab = anonymous().open_tab("/streets/{office.street_id}?meter=35")
    expect tab.attribute(css(".stretches .selected"), "aria-label")
      == "30–40 m: Loading only, Permit bay"
    expect tab.count(css(".stretches .selected > .kind-loading:first-child + .kind-permit_bay"))
      == 1
    expect tab.count(css(".stretches i")) == 4
      and tab.count(css(".stretches .kind-permit_bay")) == 3
    expect tab.texts(css(".sign.kind-loading strong")) == ["Loading only"]
    expect tab.texts(css(".sign.kind-permit_bay strong")) == ["Permit bay"]
    expect tab.texts(css(".card > .legend li")) == ["Permit bay", "Loading only", "No restrictions"]
    expect each_child(tab, ".card > .legend", "class", inside: "i")
      == ["kind-permit_bay", "kind-loading", ""]
    expect each_child(tab, ".axis", "style")
      == ["left: 0%;", "left: 25%;", "left: 50%;", "left: 75%;", "left: 100%;"]
  })
}

test "what a draft adds is green, and what it takes away is red" with test_tabs {
  play(() => {
    office = open_office()
    office.publish([usual_rules()[1]])
    id = office.draft("Works", [covering(30, 40, suspension())])
    office.remove(id, :loading)

    tab = office.manager.open_tab("/drafts/{id}")
    expect tab.texts(css("main .success"))
      == ["Added", "Comes in", "Parking gained, first on Mon 1 Mar, 09:00"]
    expect tab.texts(css("main .danger"))
      == ["Removed", "Goes", "Parking lost, first on Wed 10 Mar, 00:00"]
    expect tab.texts(css(".week .legend li"))
      == ["May park", "May not", "Newly allowed", "Newly forbidden"]
    expect each_child(tab, ".week .legend", "class", inside: "i")
      == ["allowed", "forbidden", "gained", "lost"]
  })
}

// test/colors.sh checks which of these classes are drawn in green.
test "offered curb and gained hours have their classes, and refused curb has its own"
    with test_tabs {
  play(() => {
    office = open_office()
    office.publish(usual_rules())
    search = anonymous().open_tab("/?start={march(8, "10:00")}&end={march(8, "11:00")}")
    expect each_child(search, ".answers", "aria-label")
      == ["0–10 m: May park", "10–60 m: May not", "60–80 m: May park"]
    expect each_child(search, ".answers", "class")
      == ["piece offered", "piece forbidden", "piece offered"]

    id = office.draft("No bay", [])
    office.remove(id, :permit_bay)

    tab = office.officer.open_tab("/drafts/{id}")
    expect tab.texts(css("[role=tab][aria-selected=true]")) == ["10–30 m"]
      and tab.value("Permit for the week") == "none"
    expect tab.attribute(css(`[aria-label="Mon 1 Mar"] .gained`), "aria-label")
      == "08:30–18:30: Newly allowed"
  })
}

test "landmarks that are close take turns in two rows, and stop short of each other"
    with test_tabs {
  play(() => {
    office = open_office()
    office.publish([])
    marks: Landmarks = [
      Landmark { id: 1, meter: 0, name: "A" },
      Landmark { id: 2, meter: 4, name: "B" },
      Landmark { id: 3, meter: 8, name: "C" },
      Landmark { id: 4, meter: 76, name: "D" },
    ]
    office.describe_street(it => { it.landmarks = marks })

    tab = anonymous().open_tab("/streets/{office.street_id}")
    expect tab.texts(css(".landmarks .upper")) == ["B", "D"]
    expect each_child(tab, ".landmarks", "style") == [
      "left: 0%; width: 10%;",
      "left: 5%; width: 45%;",
      "left: 10%; width: 50%;",
      "left: 50%; width: 45%;",
    ]
  })
}

test "all that the landmarks' tooltips say can be read with only a keyboard" with test_tabs {
  play(() => {
    office = open_office()
    marks: Landmarks = [
      Landmark { id: 1, meter: 42, name: "No. 12" },
      Landmark { id: 2, meter: 3, name: "The Worshipful Company of Bellfounders" },
      Landmark { id: 3, meter: 4, name: "Bakery" },
    ]
    office.describe_street(it => { it.landmarks = marks })

    // An officer needs them before the street is published, to write its first draft.
    is_published = each(true, false)
    if is_published { office.publish([]) }
    tab = office.officer.open_tab("/streets/{office.street_id}")
    tab.press_in(css("summary", text: "Landmarks"), "enter")
    listed = tab.texts(css("details li"))
    expect listed
      == ["The Worshipful Company of Bellfounders, at 3 m", "Bakery, at 4 m", "No. 12, at 42 m"]
    if is_published { expect each_child(tab, ".landmarks", "data-tip") == listed }
  })
}
