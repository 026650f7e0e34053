// The front page, where anyone can ask where to park.
import ../../share/clock { CalendarMinute }
import ../../share/stay { Spot, Stay }
import ../../src/permits
import ../../src/search { Found, Search }
import ../../src/stays
import ./answers { StreetResult }
import ./layout { Wide }
import ./permit_choice
import ./search_form { SearchForm }
import ./words

view SearchScreen(
  permit: Text?,
  start: CalendarMinute?,
  end: CalendarMinute?,
  street: Text = "",
  leaving: Text = "",
) at "/" in Wide {
  live search =
    await Server.search.find(permit_choice.from_address(permit), start, end, street, leaving: Spot.parse(leaving))
  live saved = await Server.stays.saved()
  live all_permits = await Server.permits.list()

  <title>"Find parking"</title>
  <hgroup>
    <h1>"Where can I park?"</h1>
    <p>
      "You're only offered curb where your permit is good for the whole stay. Times are London's."
    </p>
  </hgroup>
  <div class="finder">
    <SearchForm
      key={(permit, start, end, street)}
      search={@search}
      street={street}
      leaving={Spot.parse(leaving)}
      permits={@all_permits}
    />
    <div class="stack">
      match @search.outcome {
        :mistake(message) => <p class="alert danger" role="alert">{message}</p>
        :found(found) => <Results
          search={@search}
          found={found}
          saved={@saved}
          is_filtered={not street.is_blank()}
        />
      }
    </div>
  </div>
}

view Results(search: Search, found: Found, saved: List<Stay>?, is_filtered: Bool) {
  if found.searched == 0 {
    <p class="empty">
      if is_filtered {
        "No street in the guide has that name."
      } else {
        "No streets have been published yet."
      }
    </p>
  } else {
    <Totals search={search} found={found}/>
    for street in found.streets {
      <StreetResult street={street} search={search} saved={saved}/>
    }
    if saved is none {
      <p class="muted">
        <a href="/sign-in">"Sign in"</a> " to save a stay, and see if new rules spoil it."
      </p>
    }
    if found.searched > found.streets.size {
      <p class="muted">
        "These are the {found.streets.size} of {found.searched} streets with the most room. Enter a name to find another."
      </p>
    }
  }
}

pub view Totals(search: Search, found: Found) {
  live today = clock.day_of(search.now)

  <hgroup class="totals" role="status">
    <h2>
      if found.meters == 0 {
        "There's nowhere for the whole stay"
      } else {
        "{found.meters.with_commas()} m of curb on {found.with_space.with_noun("street", "streets")}"
      }
    </h2>
    <p>"{words.holder(search.permit)} · {words.period(search.stay, @today)}"</p>
  </hgroup>
}
