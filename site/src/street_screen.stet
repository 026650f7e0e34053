// One street's published rules, stretch by stretch.
import icons { Icon }
import widgets/relative_time { RelativeTime }
import widgets/tabs
import ../../share/restriction
import ../../share/street { Landmark }
import ../../share/stretches { Stretch }
import ../../src/account
import ../../src/permits
import ../../src/stays
import ../../src/streets { ShownStreet }
import ./curb { Curb, Legend, StretchBar }
import ./drafts_screen { StartDraft, StreetDrafts }
import ./layout { Wide }
import ./open_draft
import ./permit_choice { no_permit }
import ./sign { Sign }
import ./week { Week }
import ./words

// `meter` chooses the stretch, since a stretch's letter changes when a draft is published.
view StreetScreen(id: Text, edit meter: Int = 0, permit: Text?) at "/streets/{id}" in Wide {
  live street = await Server.streets.one(id)
  live today = await Server.streets.today()
  live me = await Server.account.me()
  live is_staff = @me?.role is some(:officer | :manager)
  live all_permits = await Server.permits.list()
  live usual = await Server.stays.usual_permit()
  live current = restriction.not_ended(@street.restrictions, @today)
  live all_stretches = stretches.along(@street.length, @current)
  live selected = @all_stretches.find_where(it => it.span.has(@meter)) else 0
  var week_permit: Text = permit else @usual else no_permit
  var first_day = @today

  fn select(position: Int) { @meter = @all_stretches[position].span.start }

  <title>{@street.details.name}</title>
  <header>
    <StreetHeading street={@street}/>
    if @me?.role == :manager {
      <a class="button ghost" href="/streets/{id}/details">
        <Icon name={icons.map_pin}/>"Edit details"
      </a>
    }
    if @is_staff { <StartDraft street_id={id}/> }
  </header>
  if @street.published_at is none {
    <p class="empty">"Residents won't see this street until a draft for it is published."</p>
  } else {
    <div class="card stack">
      <Curb length={@street.length} landmarks={@street.details.landmarks}>
        <StretchBar
          length={@street.length}
          stretches={@all_stretches}
          selected={@selected}
          on.select={select(value)}
        />
      </Curb>
      <Legend restrictions={@current}/>
    </div>
    <tabs.Tabs
      id="stretches"
      aria-label="Stretches"
      items={List.filled_by(@all_stretches.size, i => Int(i))}
      selected={@selected}
      on.select={select(value)}
    >
      view label(position) {
        if @all_stretches.get(position) is some(stretch) {
          "{words.letter(position)} · {words.span(stretch.span)}"
        }
      }
    </tabs.Tabs>
    <tabs.Panel id="stretches" class="columns">
      <StretchRules stretch={@all_stretches[@selected]} landmarks={@street.details.landmarks}/>
      <div class="wide">
        rules = @all_stretches[@selected].rules
        <Week
          before={rules}
          after={rules}
          permits={@all_permits}
          today={@today}
          permit={edit @week_permit}
          first_day={edit @first_day}
        />
      </div>
    </tabs.Panel>
  }
  if not @street.details.landmarks.is_empty() {
    <LandmarkList landmarks={@street.details.landmarks}/>
  }
  if @is_staff {
    <StreetDrafts street_id={id}/>
    <open_draft.FollowOpenDraft/>
  }
}

view StreetHeading(street: ShownStreet) {
  <hgroup>
    <h1>{street.details.name}</h1>
    <p>
      "{street.details.side} · {street.length} m"
      if street.published_at is some(at) { " · Published " <RelativeTime at={at} is_past={true}/> }
      if street.details.is_hidden { " · Hidden from residents" }
    </p>
  </hgroup>
}

// The drawing may cut a name short, and its tooltips need a pointer.
view LandmarkList(landmarks: [Landmark]) {
  <details>
    <summary>"Landmarks"</summary>
    <ul>
      for i, mark in landmarks.sorted_by(it => it.meter) key i { <li>{words.landmark(mark)}</li> }
    </ul>
  </details>
}

view StretchRules(stretch: Stretch, landmarks: [Landmark]) {
  <div class="stack stretch-rules">
    <hgroup>
      <h2>"Rules for {words.span(stretch.span)}"</h2>
      if words.place(stretch.span, landmarks) is some(place) { <p>{place}</p> }
    </hgroup>
    for i, rule in stretch.rules.sorted_by(it => -it.priority) key i { <Sign rule={rule}/> }
    <p class="muted">
      match stretch.rules.size {
        0 => "There are no restrictions here, so anyone may park at any time."
        1 => "At other times, anyone may park."
        else => "The highest priority in force decides. When none is in force, anyone may park."
      }
    </p>
  </div>
}
