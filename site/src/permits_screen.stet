// The kinds of permit, which a manager adds to and renames.
import editing { Draft }
import ../../share/permit { Permit }
import ../../src/account
import ../../src/permits
import ./layout { Field, Narrow }

view PermitsScreen() at "/permits" in Narrow {
  live all_permits = await Server.permits.list()
  live me = await Server.account.me()
  live is_manager = @me?.role == :manager

  <title>"Permits"</title>
  <hgroup>
    <h1>"Permits"</h1>
    <p>"Each restriction says which of these it allows."</p>
  </hgroup>
  if @all_permits.is_empty() { <p class="empty">"There are no permits yet."</p> }
  <ul class="list" tabindex="-1">
    for permit in @all_permits { <PermitRow permit={permit} may_rename={@is_manager}/> }
  </ul>
  if @is_manager { <NewPermitForm/> }
}

view PermitRow(permit: Permit, may_rename: Bool) {
  var is_renaming = false

  <li>
    <span class="badge primary">{permit.code}</span>
    if @is_renaming {
      <RenameForm permit={permit} on.close={@is_renaming = false}/>
    } else {
      <div class="permit-name">{permit.name}</div>
      if may_rename {
        <button
          class="ghost small"
          aria-label="Rename {permit.code}"
          on.click={@is_renaming = true}
        >
          "Rename"
        </button>
      }
    }
  </li>
}

view RenameForm(permit: Permit, on.close) {
  var name = Draft.of(permit.name)

  <form
    class="row"
    edits={edit @name}
    key={permit.code}
    on.submit={
      await Server.permits.rename(permit.code, form)
      on.close()
    }
  >
    <div><input aria-label="Name of {permit.code}" value={edit @name} required autofocus/></div>
    <button class="primary">"Save"</button>
    <button type="button" on.click={on.close()}>"Cancel"</button>
  </form>
}

view NewPermitForm() {
  <form
    class="card"
    on.submit={
      await Server.permits.add(form)
      form.reset()
    }
  >
    <h2>"Add a permit"</h2>
    <Field label="Code" name="code" placeholder="R1" autocapitalize="characters" required/>
    <Field label="Name" name="name" placeholder="Zone 1 resident" required/>
    <p class="muted">"A code is permanent, since published restrictions refer to it."</p>
    <footer><button class="primary">"Add permit"</button></footer>
  </form>
}
