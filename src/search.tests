import server/scenarios { TestClient, anonymous, kill, start }
import ../share/examples { clock_time, covering, date, every_day, hours, march, rule, suspension }
import ./main { play }
import ./office { open_office, usual_rules }
import ./review

with scenarios

fn ask(who: TestClient, permit: Text?, from: Minute, to: Minute) -> Outcome {
  who.send(Server.search.find(permit, CalendarMinute(from), CalendarMinute(to), "")).outcome
}

// The meters that are offered on every street.
pub fn offered(who: TestClient, permit: Text?, from: Minute, to: Minute) -> List<(Int, Int)> {
  :found(found) = ask(who, permit, from, to) else panic("the search has a mistake")
  answers = found.streets.flat_map(it => it.answers).filter(it => it.verdict is :offered(_))
  answers.map(it => (Int(it.span.start), Int(it.span.end)))
}

test "a draft affects nobody's answers until it's published, and they survive a restart" {
  play(() => {
    office = open_office()
    office.publish(usual_rules())
    id = office.draft("Gas works", [covering(0, 20, suspension())])
    office.submit(id)
    (from, to) = (march(9, "23:00"), march(10, "00:01"))
    for who in [anonymous(), office.officer, office.manager] {
      expect offered(who, "R1", from, to) == [(0, 30), (30, 40), (40, 80)]
    }

    office.manager.send(Server.review.publish(office.seen(id)))
    kill()
    start([])
    expect offered(anonymous(), "R1", from, to) == [(20, 30), (30, 40), (40, 80)]
    expect offered(anonymous(), "R1", from, to - 1)[0] == (0, 20)
  })
}

test "a street that's unpublished or hidden is never offered, even to staff" {
  play(() => {
    office = open_office()
    (from, to) = (march(2, "09:00"), march(2, "10:00"))
    expect offered(office.manager, none, from, to).is_empty()
    office.publish([])
    expect offered(office.manager, none, from, to) == [(0, 80)]
    office.hide_street()
    expect offered(office.manager, none, from, to).is_empty()
  })
}

test "a stay that can't be meant gets the reason" {
  play(() => {
    who = open_office().officer
    noon = march(1, "12:00")
    expect ask(who, "Z9", noon, noon + 1) == :mistake("That permit isn't in the guide.")
    expect ask(who, none, noon, noon) == :mistake("You have to leave after you arrive.")
    expect ask(who, none, march(1, "08:00"), march(1, "09:00"))
      == :mistake("That stay is already over.")
    expect ask(who, none, noon, noon + 31 * 1_440) is :found(_)
    expect ask(who, none, noon, noon + 31 * 1_440 + 1) == :mistake("A stay can last up to 31 days.")
    expect ask(who, none, noon, march(28, "01:30")) is :mistake(why)
      and why.contains("clocks go forward")
  })
}

test "when the clocks go back, a time that comes twice is answered for both" {
  play(() => {
    office = open_office()
    office.publish([
      covering(0, 10, rule(:no_waiting, 9, hours(every_day, "01:30", "01:45"), :nobody)),
    ])
    for (day, is_offered) in [("2027-10-30", true), ("2027-10-31", false)] {
      midnight = clock.minute_at(date(day), clock_time("00:00"))
      expect offered(anonymous(), none, midnight, midnight + 75).has((0, 10)) == is_offered
      expect offered(anonymous(), none, midnight + 110, midnight + 180).has((0, 10)) == is_offered
    }
  })
}
