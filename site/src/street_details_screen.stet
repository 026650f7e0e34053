// Where a manager names a street and its landmarks.
import editing { Draft }
import icons { Icon }
import router
import ../../share/street { Landmark }
import ../../src/streets
import ./layout { Field, Narrow }

view StreetDetailsScreen(id: Text) at "/streets/{id}/details" in Narrow {
  live street = await Server.streets.to_describe(id)
  var details = Draft.of(@street.details)

  <title>"Details of {@street.details.name}"</title>
  <hgroup>
    <h1>"Details of {@street.details.name}"</h1>
    <p>"It's {@street.length} m long. These details take effect as soon as they're saved."</p>
  </hgroup>
  <form
    class="card"
    edits={edit @details}
    key={id}
    on.submit={
      await Server.streets.describe(id, form)
      router.push("/streets/{id}")
    }
  >
    <div class="fields">
      <Field label="Name" value={edit @details.name} required/>
      <Field label="Side" value={edit @details.side} required/>
    </div>
    <hgroup>
      <h2>"Landmarks"</h2>
      <p>
        "Junctions, house numbers and shops help a driver to find a stretch. Give each one's meter."
      </p>
    </hgroup>
    for i, landmark in @details.landmarks {
      <LandmarkFields
        landmark={edit @details.landmarks[i]}
        number={i + 1}
        on.remove={_ = @details.landmarks.remove(i)}
      />
    }
    <div>
      <button type="button" on.click={@details.landmarks.add().id.set(Random.below(1 << 50))}>
        <Icon name={icons.map_pin_plus}/>
        "Add a landmark"
      </button>
    </div>
    <label><input type="checkbox" checked={edit @details.is_hidden}/> "Hide from residents"</label>
    <footer>
      <button type="button" on.click={router.push("/streets/{id}")}>"Cancel"</button>
      <button class="primary">"Save"</button>
    </footer>
  </form>
}

view LandmarkFields(edit landmark: Draft<Landmark>, number: Int, on.remove) {
  <div class="landmark-fields">
    <div>
      <input
        aria-label="Landmark {number}"
        placeholder="No. 12"
        value={edit @landmark.name}
        required
      />
    </div>
    <div>
      <input
        aria-label="Meter of landmark {number}"
        placeholder="At meter"
        inputmode="numeric"
        value={edit @landmark.meter}
        required
      />
    </div>
    <button
      type="button"
      class="ghost icon"
      aria-label="Remove landmark {number}"
      on.click={on.remove()}
    >
      <Icon name={icons.x}/>
    </button>
  </div>
}
