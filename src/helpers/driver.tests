// A driver's searches and stays.
import test_tabs { BrowserTab, css }
import server/scenarios { TestClient }
import ../../share/clock { CalendarMinute, Minute }
import ../../share/restriction { Meter, Span }
import ../../share/stay { Stay }
import ../search { Outcome, Search }
import ../trial
import ./office { Office }

pub fn ask(who: TestClient, permit: Text?, from: Minute, to: Minute) -> Outcome {
  who.send(
    Server.search.find(:chosen(permit), CalendarMinute(from), CalendarMinute(to), "")
  ).outcome
}

pub fn tried(who: TestClient, id: Str, permit: Text?, from: Minute, to: Minute) -> Search {
  who.send(Server.trial.find(id, :chosen(permit), CalendarMinute(from), CalendarMinute(to))).search
}

// The meters that are offered on every street.
pub fn offered(who: TestClient, permit: Text?, from: Minute, to: Minute) -> List<(Int, Int)> {
  offered_in(ask(who, permit, from, to))
}

pub fn offered_in(outcome: Outcome) -> List<(Int, Int)> {
  :found(found) = outcome else panic("the search has a mistake")
  answers = found.streets.flat_map(it => it.answers).filter(it => it.verdict is :offered(_))
  answers.map(it => (Int(it.span.start), Int(it.span.end)))
}

pub fn stay_on(office: Office, first: Meter, last: Meter, from: Minute, to: Minute) -> Stay {
  span = Span { start: first, end: last }
  Stay {
    street_id: office.street_id,
    span,
    permit: "R1",
    start: CalendarMinute(from),
    end: CalendarMinute(to),
  }
}

pub fn open_search(
  who: TestClient,
  permit: Str,
  from: Minute,
  to: Minute,
  path: Str = "/",
) -> BrowserTab {
  who.open_tab("{path}?permit={permit}&start={from}&end={to}")
}

// What a search's screen says, street after street. A badge says how much of its street is offered,
// and a row has a span and then all that's said under it.
pub data Results {
  badges: List<Text> = [],
  offered: List<List<Text>> = [],
  refused: List<List<Text>> = [],
}

pub fn results(tab: BrowserTab) -> Results {
  var found = Results { badges: tab.texts(css(".result .badge")) }
  for position in 1..=tab.count(css(".result")) {
    street: Text = ".result:nth-of-type({position})"
    closed = css("{street} details:not([open]) summary")
    if tab.count(closed) > 0 { tab.click(closed) }
    found.offered.extend(rows(tab, "{street} .offers"))
    found.refused.extend(rows(tab, "{street} .refusals"))
  }

  found
}

fn rows(tab: BrowserTab, list: Str) -> List<List<Text>> {
  List.filled_by(
    tab.count(css("{list} > li")),
    i => tab.texts(css("{list} > li:nth-child({i + 1}) > div > *")),
  )
}
