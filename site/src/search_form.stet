// Where a driver enters a permit and a stay. The search is kept in the address.
import icons { Icon }
import router
import ../../share/clock { CalendarDate, ClockTime, Minute, Period }
import ../../share/permit { Permit }
import ../../share/stay { Spot }
import ../../src/search { Search }
import ./layout { Field }
import ./permit_choice { PermitOptions, no_permit }

// `leaving` names a saved stay that the search is to find somewhere else for.
pub fn address(permit: Str, stay: Period, street: Str, leaving: Spot?) -> Href {
  spot = leaving else return "/?permit={permit}&start={stay.start}&end={stay.end}&street={street}"
  "/?permit={permit}&start={stay.start}&end={stay.end}&street={street}&leaving={spot.text()}"
}

fn go_to(draft_id: Str?, permit: Str, stay: Period, street: Str, leaving: Spot?) {
  id = draft_id else return router.push(address(permit, stay, street, leaving))
  router.push("/drafts/{id}/try?permit={permit}&start={stay.start}&end={stay.end}")
}

fn ask(
  draft_id: Text?,
  permit: Text,
  street: Text,
  leaving: Spot?,
  arrive_on: CalendarDate,
  arrive_at: ClockTime,
  leave_on: CalendarDate,
  leave_at: ClockTime,
) {
  stay = Period {
    start: clock.minute_at(arrive_on, arrive_at),
    end: clock.minute_at(leave_on, leave_at),
  }

  go_to(draft_id, permit, stay, street, leaving)
}

table Preset | label: Str {
  two_hours  | "Next 2 hours"
  overnight  | "Overnight"
  tomorrow   | "Tomorrow, 9 to 5"
  weekend    | "The weekend"
}

// A preset that has already begun starts now.
fn Preset.stay(self, next_two_hours: Period) -> Period {
  now = next_two_hours.start
  today = clock.day_of(now)
  (start, end) = match self {
    :two_hours => (now, next_two_hours.end)
    :overnight if now < at(today, 6) => (now, at(today, 8))
    :overnight => (at(today, 19), at(today + 1, 8))
    :tomorrow => (at(today + 1, 9), at(today + 1, 17))
    :weekend => (at(clock.monday_of(today) + 4, 19), at(clock.monday_of(today) + 7, 8))
  }

  Period { start: max(start, now), end }
}

fn at(day: clock.Day, hour: Int) -> Minute { clock.midnight(day) + hour * 60 }

// With `draft_id`, the search is tried against that draft, so there's no street to name.
pub view SearchForm(
  search: Search,
  permits: [Permit],
  street: Str = "",
  leaving: Spot? = none,
  draft_id: Text? = none,
) {
  var permit: Text = search.permit else no_permit
  var name: Text = street

  // The times start afresh at each preset, even one that leaves the address as it was.
  var presets_chosen = 0

  // The screen may have been open for hours, so this asks what the time is.
  fn choose(preset: Preset) {
    soon = await Server.search.next_two_hours()
    @presets_chosen += 1
    go_to(draft_id, @permit, preset.stay(soon), @name, leaving)
  }

  <form class="card search" on.submit={ask(draft_id, @permit, @name, leaving, form)}>
    <label>
      "Your permit"
      <select value={edit @permit}><PermitOptions permits={permits}/></select>
    </label>
    <fieldset key={@presets_chosen}>
      <Field
        label="Arrive on"
        type="date"
        name="arrive_on"
        value={clock.date_of(clock.day_of(search.stay.start))}
        required
      />
      <Field
        label="at"
        aria-label="Arrive at"
        type="time"
        name="arrive_at"
        value={clock.clock_of(search.stay.start)}
        required
      />
    </fieldset>
    <fieldset key={@presets_chosen}>
      <Field
        label="Leave on"
        type="date"
        name="leave_on"
        value={clock.date_of(clock.day_of(search.stay.end))}
        required
      />
      <Field
        label="at"
        aria-label="Leave at"
        type="time"
        name="leave_at"
        value={clock.clock_of(search.stay.end)}
        required
      />
    </fieldset>
    <div class="row presets">
      for preset in Preset.all key preset {
        <button type="button" class="small" on.click={await choose(preset)}>{preset.label}</button>
      }
    </div>
    if draft_id is none {
      <Field label="Street" type="search" placeholder="Any street" value={edit @name}/>
    }
    <button class="primary"><Icon name={icons.search}/>"Find parking"</button>
  </form>
}
