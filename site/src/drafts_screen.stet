// The office's drafts, as one table and street by street.
import fields
import icons { Icon }
import router
import extra/data_table { DataTable }
import widgets/combobox
import widgets/dialog
import widgets/relative_time { RelativeTime }
import ../../src/drafts { Status, Summary }
import ../../src/streets { ShownStreet }
import ./layout { Field, Wide }
import ../../src/draft { Title }
import ../../src/drafting

data DraftRow {
  title: Text,
  street: Text,
  author: Text,
  status: Text,
  saved_at: Moment,
  summary: Summary,
}

DraftRow is fields.Fields

fn DraftRow.new(summary: Summary) -> DraftRow {
  Summary { title, street, author, status, saved_at, .. } = summary
  DraftRow { title, street, author, status: status.label, saved_at, summary }
}

view DraftsScreen() at "/drafts" in Wide {
  live summaries = await Server.drafts.list()
  live columns = [
    data_table.column("title", "Draft"),
    data_table.column("street", "Street"),
    data_table.column("author", "Author", filter: true),
    data_table.column("status", "Status", filter: true),
    data_table.column("saved_at", "Saved", searchable: false),
  ]
  live rows = @summaries.map(it => DraftRow(it))
  live table = data_table.table(@rows, row => row.summary.id, @columns, default_sort: "status")

  <title>"Drafts"</title>
  <header>
    <hgroup>
      <h1>"Drafts"</h1>
      <p>"Residents see nothing of a draft until a manager publishes it."</p>
    </hgroup>
    <StartDraft/>
  </header>
  if @summaries.is_empty() {
    <p class="empty">"There are no drafts yet."</p>
  } else {
    <DataTable table={@table} label="Drafts">
      view cell(row, field) {
        match field {
          "title" => <a class="row-link" href="/drafts/{row.summary.id}">{row.title}</a>
          "status" => <StatusBadge status={row.summary.status}/>
          "saved_at" => <RelativeTime at={row.saved_at} is_past={true}/>
          else => "{@table.cell_text(row, field)}"
        }
      }
    </DataTable>
  }
}

pub view StatusBadge(status: Status) {
  <span
    class="badge"
    class.warning={status == :submitted}
    class.danger={status == :sent_back}
    class.success={status == :published}
  >
    {status.label}
  </span>
}

pub view StreetDrafts(street_id: Text) {
  live summaries = Server.drafts.for_street(street_id)

  if @summaries is some(found) and not found.is_empty() {
    <section>
      <h2>"Drafts and history"</h2>
      <ul class="list history">
        for summary in found {
          <li>
            <div>
              <a href="/drafts/{summary.id}">{summary.title}</a>
              <small>
                "{summary.author} · " <RelativeTime at={summary.saved_at} is_past={true}/>
              </small>
            </div>
            <StatusBadge status={summary.status}/>
          </li>
        }
      </ul>
    </section>
  }
}

// The dialog asks which street it's for, unless that's given.
pub view StartDraft(street_id: Text? = none) {
  var is_open = false

  fn start(on_street: Text, title: Title) {
    id = await Server.drafting.start(on_street, title)
    router.push("/drafts/{id}")
  }

  <button class="primary" on.click={@is_open = true}>
    <Icon name={icons.pencil_ruler}/>"Start a draft"
  </button>
  if @is_open {
    <dialog.Dialog aria-label="Start a draft" on.close={@is_open = false}>
      <form
        on.submit={if street_id is some(id) { await start(id, form) } else { await start(form) }}
      >
        <h2>"Start a draft"</h2>
        <Field
          label="Title"
          name="title"
          placeholder="Suspension for gas works"
          required
          autofocus
        />
        if street_id is none { <StreetField/> }
        <footer>
          <button type="button" on.click={@is_open = false}>"Cancel"</button>
          <button class="primary">"Start"</button>
        </footer>
      </form>
    </dialog.Dialog>
  }
}

fn option(street: ShownStreet) -> combobox.Option {
  combobox.Option { value: street.id, label: street.details.name_for_staff() }
}

view StreetField() {
  var typed = ""
  live listing = Server.streets.list(@typed)
  live options = @listing.map(found => found.streets.map(option))

  <label>
    "On which street"
    <combobox.SearchableSelect
      name="on_street"
      options={@options}
      mode={:auto_highlight}
      no_options="No street has that name. A manager can add it."
      on.search={@typed = value}
      required
    />
  </label>
}
