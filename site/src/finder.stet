// A search's form beside its outcome, as both the front page and a tried draft show them.
import ../../share/clock
import ../../share/parking { Answer }
import ../../src/search { Found, Search }
import ../../src/street_answers { StreetAnswers }
import ./answers { StreetResult }
import ./question { Scope }
import ./words

// `children` is the form, and `results` draws what was found.
pub view Finder(search: Search, children: view(), results: view(Found)) {
  <div class="finder">
    children()
    <div class="stack">
      match search.outcome {
        :mistake(message) => <p class="alert danger" role="alert">{message}</p>
        :found(found) => results(found)
      }
    </div>
  </div>
}

pub view FoundStreets(
  search: Search,
  found: Found,
  scope: Scope,
  offer_button: view(StreetAnswers, Answer) = view(_street, _offer) {},
) {
  <Totals search={search} found={found}/>
  for street in found.streets {
    <StreetResult street={street} search={search} scope={scope}>
      view button(offer) { offer_button(street, offer) }
    </StreetResult>
  }
}

view Totals(search: Search, found: Found) {
  live today = clock.day_of(search.now)

  <hgroup class="totals" role="status">
    <h2>
      if found.meters == 0 {
        "There's nowhere for the whole stay"
      } else {
        "{found.meters.with_commas()} m of curb on {found.with_space.with_noun("street", "streets")}"
      }
    </h2>
    <p>"{words.holder(search.permit)} · {words.period(search.stay, @today)}"</p>
  </hgroup>
}
