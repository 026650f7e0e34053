// The list of streets, to which a manager can add.
import icons { Icon }
import router
import widgets/dialog
import ../../share/clock { Day }
import ../../share/restriction
import ../../share/stretches
import ../../src/account
import ../../src/streets { ShownStreet }
import ./curb { Curb, Legend, StretchBar }
import ./layout { Field, Wide }
import ../../src/sample

view StreetsScreen(edit search: Text = "") at "/streets" in Wide {
  live listing = await Server.streets.list(@search)
  live today = await Server.streets.today()
  live me = await Server.account.me()
  live matching = @listing.streets
  var is_adding = false

  <title>"Streets"</title>
  <header>
    <hgroup><h1>"Streets"</h1><p>"The published rules, meter by meter."</p></hgroup>
    if @me?.role == :manager {
      <button class="primary" on.click={@is_adding = true}>
        <Icon name={icons.plus}/>
        "Add a street"
      </button>
    }
  </header>
  if @matching.is_empty() and @search.is_empty() {
    <div class="empty">
      <p>"There are no streets yet."</p>
      if @me?.role == :manager {
        <button
          on.click={
            await Server.sample.load()
            router.push("/drafts")
          }
        >
          "Load sample streets"
        </button>
      }
    </div>
  } else {
    <input
      type="search"
      aria-label="Search streets"
      placeholder="Search streets"
      value={edit @search}
    />
    if @matching.is_empty() { <p class="empty">"No street has that name."</p> }
  }
  <div class="street-cards">
    for street in @matching { <StreetCard street={street} today={@today}/> }
  </div>
  if not @matching.is_empty() {
    <Legend
      restrictions={@matching.flat_map(it => restriction.not_ended(it.restrictions, @today))}
    />
  }
  if @listing.total > @matching.size {
    <p class="muted">
      "These are the first {@matching.size} of {@listing.total} streets. Search to find another."
    </p>
  }
  if @is_adding { <NewStreetDialog on.close={@is_adding = false}/> }
}

view StreetCard(street: ShownStreet, today: Day) {
  live current = restriction.not_ended(street.restrictions, today)

  <a class="card stack street-card" href="/streets/{street.id}">
    <hgroup>
      <h2>{street.details.name}</h2>
      <p>"{street.details.side} · {street.length} m"</p>
    </hgroup>
    if street.published_at is none {
      <span class="badge warning">"Not published yet"</span>
    } else {
      <Curb length={street.length} landmarks={[]}>
        <StretchBar length={street.length} stretches={stretches.along(street.length, @current)}/>
      </Curb>
    }
    if street.details.is_hidden { <span class="badge">"Hidden from residents"</span> }
  </a>
}

view NewStreetDialog(on.close) {
  <dialog.Dialog aria-label="Add a street" on.close={on.close()}>
    <form
      on.submit={
        id = await Server.streets.add(form)
        router.push("/streets/{id}/details")
      }
    >
      <h2>"Add a street"</h2>
      <Field label="Name" name="name" placeholder="Amwell Street" required autofocus/>
      <Field label="Side" name="side" placeholder="West side" required/>
      <Field label="Length in meters" name="length" inputmode="numeric" required/>
      <p class="muted">
        "The length can't be changed later. Residents won't see the street until a draft for it is published."
      </p>
      <footer>
        <button type="button" on.click={on.close()}>"Cancel"</button>
        <button class="primary">"Add street"</button>
      </footer>
    </form>
  </dialog.Dialog>
}
