import calls { Edit }
import tasks
import test_tabs { css }
import server/scenarios { anonymous, kill, start, wait }
import ../share/examples { covering, resident_hours, suspension }
import ../share/restriction { Meter, Restriction }
import ./drafting
import ./helpers/office { Office, open_office, usual_rules }
import ./main { play }
import ./people { invited }
import ./streets

with scenarios

// What a visitor finds on the street, in order along it.
fn on_street(office: Office) -> List<Restriction> {
  street = anonymous().send(Server.streets.one(office.street_id))
  street.restrictions.sorted_by(it => it.span.start)
}

fn bay_to(end: Meter) -> Restriction { covering(10, end, resident_hours()) }

test "a street appears when its first draft is published, and is still there after a restart" {
  play(() => {
    office = open_office()
    id = office.draft("First", usual_rules())
    expect office.manager.send(Server.review.publish(office.seen(id))) fails e
      and e.message == "It isn't waiting for review. Its author has it."
    office.submit(id)
    expect on_street(office) fails e and e.kind is :not_found
    office.manager.send(Server.review.publish(office.seen(id)))
    kill()
    start([])
    expect on_street(office) == usual_rules()
  })
}

test "an officer can't publish or send back, or handle another's draft" {
  play(() => {
    (office, (pat, _)) = (open_office(), invited("pat", :officer))
    id = office.draft("First", usual_rules())
    expect pat.send(Server.review.submit(office.seen(id))) fails e and e.kind is :forbidden
    office.submit(id)
    seen = office.seen(id)
    for call in [Server.review.publish(seen), Server.review.send_back(seen, "No")] {
      expect office.officer.send(call) fails e and e.message == "Only a manager can do that."
    }

    for call in [Server.review.take_back(seen), Server.review.discard(seen)] {
      expect pat.send(call) fails e and e.kind is :forbidden
    }
  })
}

test "a draft can't be changed while it waits, or once it's published" {
  play(() => {
    office = open_office()
    id = office.draft("First", usual_rules())
    adding = Server.drafting.add_restriction(id, covering(0, 9, suspension()))
    office.submit(id)
    expect office.officer.send(adding) fails e and e.message.contains("Take it back first")
    office.manager.send(Server.review.publish(office.seen(id)))
    expect office.officer.send(adding) fails e and e.message.contains("already been published")
    expect office.manager.send(Server.review.discard(office.seen(id))) fails e
      and e.message.contains("already been published")
  })
}

test "a manager can't publish what they haven't seen" {
  play(() => {
    office = open_office()
    id = office.draft("First", usual_rules())
    office.submit(id)
    seen = office.seen(id)
    if each(true, false) {
      office.officer.send(Server.review.take_back(seen))
      office.officer.send(Server.drafting.add_restriction(id, covering(0, 9, suspension())))
      office.submit(id)
    } else {
      office.publish([covering(0, 9, suspension())])
    }

    expect office.manager.send(Server.review.publish(seen)) fails e
      and e.message.contains("has changed since you saw it")
    office.manager.send(Server.review.publish(office.seen(id)))
    expect on_street(office) == [covering(0, 9, suspension())] + usual_rules()
  })
}

test "a manager is asked to look again if the street has been renamed since they saw the draft" {
  play(() => {
    office = open_office()
    id = office.draft("First", usual_rules())
    office.submit(id)
    seen = office.seen(id)
    office.describe_street(it => { it.side = "East side" })

    expect office.manager.send(Server.review.publish(seen)) fails e
      and e.message.contains("has changed since you saw it")
    office.manager.send(Server.review.publish(office.seen(id)))
  })
}

test "a draft doesn't overwrite a change that was published while it waited" {
  play(() => {
    office = open_office()
    office.publish([bay_to(60)])
    (first, second) =
      (office.draft_change("Longer bay", bay_to(70)), office.draft_change("Longer bay", bay_to(80)))
    office.submit(second)
    office.submit_and_publish(first)
    expect office.manager.send(Server.review.publish(office.seen(second))) fails e
      and e.message.contains("changed the same restriction")
    expect on_street(office) == [bay_to(70)]
  })
}

test "an officer who types back a version that has since been replaced doesn't lose that edit" {
  play(() => {
    office = open_office()
    first = bay_to(60)
    office.publish([first])
    id = office.draft_change("Longer bay", bay_to(70))
    office.submit_and_publish(office.draft_change("Longer bay", bay_to(50)))

    bay_id = office.shown(id).changes.keys()[0]
    back = Edit.of(bay_to(70), first)
    expect office.officer.send(Server.drafting.change_restriction(id, bay_id, back)) == first
    shown = office.shown(id)
    expect changes.apply(shown.base, shown.changes).values() == [first]
    expect office.submit(id) fails e and e.message.contains("changed the same restriction")
  })
}

test "an officer can't change or remove a restriction that was republished since they saw it" {
  play(() => {
    office = open_office()
    office.publish([bay_to(60)])
    id = office.draft("Late", [])
    base = office.shown(id).base
    (bay_id, shown) = (base.keys()[0], base.values()[0])
    office.submit_and_publish(office.draft_change("Longer bay", bay_to(70)))

    late = Edit.of(shown, covering(0, 60, resident_hours()))
    expect office.officer.send(Server.drafting.change_restriction(id, bay_id, late)) fails e
      and e.code == "changed_elsewhere"
    expect office.officer.send(
      Server.drafting.remove_restriction(id, bay_id, Seen.of(shown))
    ) fails e and e.code == "changed_elsewhere"
    expect office.shown(id).changes.is_empty()
  })
}

test "only a street's first draft may be empty, and two can't take it over the limit" {
  play(() => {
    office = open_office()
    office.publish([])
    expect office.submit(office.draft("Nothing", [])) fails e
      and e.message == "This draft doesn't change anything."
    one_more = office.draft("One more", [covering(0, 9, suspension())])
    office.submit(one_more)
    office.publish(List.filled(60, covering(0, 9, resident_hours())))
    expect office.manager.send(Server.review.publish(office.seen(one_more))) fails e
      and e.message == "The street would have more than 60 restrictions."
  })
}

test "of several decisions that race, exactly one is made" {
  play(() => {
    office = open_office()
    office.publish([bay_to(60)])
    ids = [
      office.draft_change("Longer bay", bay_to(70)),
      office.draft_change("Longer bay", bay_to(80)),
    ]
    for id in ids { office.submit(id) }
    seen = [office.seen(ids[0]), office.seen(ids[1]), office.seen(ids[1])]
    simulate(only: [], () => {
      replies = tasks.map_index(3, i => office.manager.post_call(Server.review.publish(seen[i])))
      expect replies.count(reply => reply.status() == 200) == 1
      end = if replies[0].status() == 200 { 70 } else { 80 }
      expect on_street(office).map(it => Int(it.span.end)) == [end]
    })
  })
}

test "a draft that's taken back just as it's published ends up one or the other" {
  play(() => {
    office = open_office()
    office.publish([bay_to(60)])
    id = office.draft_change("Longer bay", bay_to(70))
    office.submit(id)
    seen = office.seen(id)
    simulate(only: [], () => {
      were_made = tasks.map_index(2, i => {
        (who, call) = if i == 0 {
          (office.manager, Server.review.publish(seen))
        } else {
          (office.officer, Server.review.take_back(seen))
        }

        who.post_call(call).status() == 200
      })

      expect were_made[0] != were_made[1]
      expect office.manager.send(Server.drafts.one(id)).summary.status
        == if were_made[0] { :published } else { :drafting }
      expect on_street(office).map(it => Int(it.span.end)) == [if were_made[0] { 70 } else { 60 }]
    })
  })
}

test "a draft is published once, even if the server crashes or its disk fails" {
  play(() => {
    office = open_office()
    id = office.draft("First", usual_rules())
    office.submit(id)
    publishing = Server.review.publish(office.seen(id))
    same_call = office.manager.with_header("idempotency-key", "publish")
    _ = simulate(() => same_call.post_call(publishing))
    same_call.send(publishing)
    expect on_street(office) == usual_rules()
    expect office.manager.send(Server.drafts.list()).map(it => it.status) == [:published]
  })
}

test "a draft is sent back, renamed, submitted again and published, on two screens" with test_tabs {
  play(() => {
    office = open_office()
    address: Text = "/drafts/{office.draft("First rules", usual_rules())}"
    (author, manager) = (office.officer.open_tab(address), office.manager.open_tab(address))
    author.click("Submit for review")
    expect author.texts(css("main > header button:not(.icon)")) == ["Take back"]
    manager.reload()
    manager.click("Send back")
    manager.type("What should change?", "Name the zone.")
    manager.click("Send")

    author.reload()
    expect author.texts(css(".reason")) == ["A manager sent this back: Name the zone."]
    author.click("More")
    author.click("Rename")
    author.type("Title", "Zone R1")
    author.click("Save")
    author.click("Submit for review")

    manager.reload()
    manager.click("Publish")
    manager.set_network(:lost_reply(1))
    manager.click("Publish now")
    wait(10s)
    expect manager.texts(css("main > header :is(h1, .badge, button)")) == ["Zone R1", "Published"]
    expect anonymous().send(Server.streets.one(office.street_id)).restrictions == usual_rules()
  })
}

test "a clash is shown to the draft's author, who can discard the draft" with test_tabs {
  play(() => {
    office = open_office()
    office.publish(usual_rules())
    ids = [office.draft("One", []), office.draft("Other", [])]
    for id in ids { office.remove(id, :permit_bay) }
    office.submit_and_publish(ids[0])

    tab = office.officer.open_tab("/drafts/{ids[1]}")
    expect tab.has_text(css(".restrictions"), "Another draft has since changed this restriction.")
    tab.click("More")
    tab.click("Discard draft")
    tab.click("Discard")
    expect tab.address() == "/drafts"
      and tab.texts(css("tbody .badge")) == ["Published", "Published"]
  })
}

test "a manager isn't told that residents get the rules of a street that has been replaced"
    with test_tabs {
  play(() => {
    office = open_office()
    office.publish([])
    id = office.draft("Gas works", [covering(0, 80, suspension())])
    office.submit(id)
    office.hide_street()
    office.on_new_street("Amwell Street", "West side", 90).publish([])

    tab = office.manager.open_tab("/drafts/{id}")
    tab.click("Publish")
    tab.click("Publish now")
    expect not tab.screen().contains("Residents now get these rules.")
    expect tab.is_visible("Published. Residents won't get these rules while the street is hidden.")
  })
}

test "wherever a draft names its street, it says just when residents can't see that street"
    with test_tabs {
  play(() => {
    office = open_office()
    if each(true, false) { office.publish([]) }
    if each(true, false) { office.hide_street() }
    id = office.draft("Gas works", [covering(0, 80, suspension())])
    office.submit(id)

    tab = office.manager.open_tab("/drafts")
    var said: List<Text> = [tab.texts(css("tbody tr"))[0]]
    tab.click("Gas works")
    said.push(tab.texts(css("main hgroup"))[0])
    said.push(tab.texts(css("main > .alert")).join(" "))
    tab.click("Publish")
    said.push(tab.texts(css("dialog"))[0])
    tab.click("Publish now")
    said.push(tab.screen().lines().first_where(line => line.starts_with("Published.")) else "")

    is_unseen = anonymous().send(Server.streets.list("")).total == 0
    expect said.map(words => words.contains("hidden")) == List.filled(5, is_unseen)
    expect said.any(words => words.contains("puts it there") or words.contains("at once"))
      == not is_unseen
  })
}
