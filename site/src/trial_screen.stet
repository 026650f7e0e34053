// The front page's search, answered for one street as a draft would leave it.
import icons { Icon }
import ../../share/clock { CalendarMinute }
import ../../src/permits
import ../../src/trial
import ./finder { Finder, FoundStreets }
import ./layout { Wide }
import ./open_draft
import ./permit_choice
import ./search_form { SearchForm }

view TrialScreen(
  id: Text,
  permit: Text?,
  start: CalendarMinute?,
  end: CalendarMinute?,
) at "/drafts/{id}/try" in Wide {
  live tried = await Server.trial.find(id, permit_choice.from_address(permit), start, end)
  live all_permits = await Server.permits.list()
  live _watch = open_draft.watching(@tried.draft)
  live heading: Text = "Trying the draft “{@tried.draft.summary.title}”"

  <title>{@heading}</title>
  <header>
    <hgroup>
      <h1 class="trial-title">{@heading}</h1>
      <p>"These are the answers as if it were published. Times are London's."</p>
    </hgroup>
    <a class="button" href="/drafts/{id}"><Icon name={icons.arrow_left}/>"Back to the draft"</a>
  </header>
  <Finder search={@tried.search}>
    <SearchForm
      key={(permit, start, end)}
      search={@tried.search}
      scope={:draft(id)}
      permits={@all_permits}
    />
    view results(found) {
      <FoundStreets search={@tried.search} found={found} scope={:draft(id)}/>
    }
  </Finder>
}
