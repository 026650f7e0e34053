// The front page, where anyone can ask where to park.
import icons { Icon }
import widgets/toasts
import ../../share/clock { CalendarMinute }
import ../../share/parking { Answer }
import ../../share/permit { PermitCode }
import ../../share/stay { Spot, Stay }
import ../../src/permits
import ../../src/search { Found, Search }
import ../../src/stays
import ../../src/street_answers { StreetAnswers }
import ./finder { Finder, FoundStreets }
import ./layout { Wide }
import ./permit_choice
import ./question { Scope }
import ./search_form { SearchForm }
import ./words

view SearchScreen(
  permit: Text?,
  start: CalendarMinute?,
  end: CalendarMinute?,
  street: Text = "",
  leaving: Text = "",
) at "/" in Wide {
  live search = await Server.search.find(
    permit_choice.from_address(permit),
    start,
    end,
    street,
    leaving: Spot.parse(leaving),
  )
  live saved = await Server.stays.saved()
  live all_permits = await Server.permits.list()
  live scope: Scope = :guide(street, Spot.parse(leaving))

  <title>"Find parking"</title>
  <hgroup>
    <h1>"Where can I park?"</h1>
    <p>
      "You're only offered curb where your permit is good for the whole stay. Times are London's."
    </p>
  </hgroup>
  <Finder search={@search}>
    <SearchForm
      key={(permit, start, end, street)}
      search={@search}
      scope={@scope}
      permits={@all_permits}
    />
    view results(found) {
      if found.searched > 0 {
        <Results search={@search} found={found} scope={@scope} saved={@saved}/>
      } else if street.is_blank() {
        <p class="empty">"No streets have been published yet."</p>
      } else {
        <p class="empty">"No street in the guide has that name."</p>
      }
    }
  </Finder>
}

// `saved` is the user's stays, or none for a visitor.
view Results(search: Search, found: Found, scope: Scope, saved: List<Stay>?) {
  <FoundStreets search={search} found={found} scope={scope}>
    view offer_button(street, offer) {
      if saved is some(stays) and stay_for(street, offer, search) is some(stay) {
        <SaveButton stay={stay} name={street.details.name} is_saved={stays.has(stay)}/>
      }
    }
  </FoundStreets>
  if saved is none {
    <p class="muted">
      <a href="/sign-in">"Sign in"</a> " to save a stay, and see if new rules spoil it."
    </p>
  }
  if found.searched > found.streets.size {
    <p class="muted">
      "These are the {found.streets.size} of {found.searched} streets with the most room. Enter a name to find another."
    </p>
  }
}

fn stay_for(street: StreetAnswers, answer: Answer, search: Search) -> Stay? {
  Stay {
    street_id: street.id,
    span: answer.span,
    permit: PermitCode.of(search.permit else ""),
    start: try CalendarMinute.of(search.stay.start),
    end: try CalendarMinute.of(search.stay.end),
  }
}

view SaveButton(stay: Stay, name: Str, is_saved: Bool) {
  if is_saved {
    <a class="button ghost small" href="/stays"><Icon name={icons.bookmark_check}/>"Saved"</a>
  } else {
    <button
      class="small"
      aria-label="Save {name}, {words.span(stay.span)}"
      on.click={
        await Server.stays.save(stay)
        toasts.show("Saved to My stays.", kind: :success)
      }
    >
      <Icon name={icons.bookmark}/>
      "Save"
    </button>
  }
}
