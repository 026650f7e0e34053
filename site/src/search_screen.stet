// The front page, where anyone can ask where to park.
import ../../share/clock { CalendarMinute }
import ../../src/permits
import ../../src/search { Found, Search }
import ./answers { StreetResult }
import ./layout { Wide }
import ./search_form { SearchForm }
import ./week
import ./words

view SearchScreen(
  permit: Text = "none",
  start: CalendarMinute?,
  end: CalendarMinute?,
  street: Text = "",
) at "/" in Wide {
  live search = await Server.search.find(week.held(permit).map(it => Text(it)), start, end, street)
  live all_permits = await Server.permits.list()

  <title>"Find parking"</title>
  <hgroup>
    <h1>"Where can I park?"</h1>
    <p>
      "You're only offered curb where your permit is good for the whole stay. Times are London's."
    </p>
  </hgroup>
  <div class="finder">
    <SearchForm
      key={(permit, start, end, street)}
      search={@search}
      street={street}
      permits={@all_permits}
    />
    <div class="stack">
      match @search.outcome {
        :mistake(message) => <p class="alert danger" role="alert">{message}</p>
        :found(found) => <Results
          search={@search}
          found={found}
          is_filtered={not street.is_blank()}
        />
      }
    </div>
  </div>
}

view Results(search: Search, found: Found, is_filtered: Bool) {
  live today = clock.day_of(search.now)

  if found.searched == 0 {
    <p class="empty">
      if is_filtered {
        "No street in the guide has that name."
      } else {
        "No streets have been published yet."
      }
    </p>
  } else {
    <hgroup class="totals" role="status">
      <h2>
        if found.meters == 0 {
          "There's nowhere for the whole stay"
        } else {
          "{found.meters.with_commas()} m of curb on {found.with_space.with_noun("street", "streets")}"
        }
      </h2>
      <p>"{words.holder(search.permit)} · {words.period(search.stay, @today)}"</p>
    </hgroup>
    for street in found.streets { <StreetResult street={street} today={@today}/> }
    if found.searched > found.streets.size {
      <p class="muted">
        "These are the {found.streets.size} of {found.searched} streets with the most room. Enter a name to find another."
      </p>
    }
  }
}
