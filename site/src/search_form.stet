// Where a driver enters a permit and a stay. The search is kept in the address.
import icons { Icon }
import router
import ../../share/clock { CalendarDate, ClockTime, Minute, Period }
import ../../share/permit { Permit }
import ../../share/stay
import ../../src/search { Search }
import ./layout { Field }
import ./permit_choice { PermitOptions, no_permit }
import ./question { Question, Scope }

table Preset | label: Str {
  two_hours  | "Next 2 hours"
  overnight  | "Overnight"
  tomorrow   | "Tomorrow, 9 to 5"
  weekend    | "The weekend"
}

// A preset that has already begun starts now.
fn Preset.stay(self, next_two_hours: Period) -> Period {
  now = next_two_hours.start
  today = clock.day_of(now)
  (start, end) = match self {
    :two_hours => (now, next_two_hours.end)
    :overnight if now < at(today, 6) => (now, at(today, 8))
    :overnight => (at(today, 19), at(today + 1, 8))
    :tomorrow => (at(today + 1, 9), at(today + 1, 17))
    :weekend => (at(clock.monday_of(today) + 4, 19), at(clock.monday_of(today) + 7, 8))
  }

  Period { start: max(start, now), end }
}

fn at(day: clock.Day, hour: Int) -> Minute { clock.midnight(day) + hour * 60 }

pub view SearchForm(search: Search, scope: Scope, permits: [Permit]) {
  var permit: Text = search.permit else no_permit
  var name: Text = if scope is :guide(street, _) { street } else { "" }

  // The times start afresh at each preset, even one that leaves the address as it was.
  var presets_chosen = 0

  fn go_to(stay: Period) {
    as_typed: Scope = if scope is :guide(_, leaving) { :guide(@name, leaving) } else { scope }
    router.push(Question { scope: as_typed, permit: @permit, stay }.address())
  }

  fn ask(
    arrive_on: CalendarDate,
    arrive_at: ClockTime,
    leave_on: CalendarDate,
    leave_at: ClockTime,
  ) {
    go_to(Period {
      start: clock.minute_at(arrive_on, arrive_at),
      end: clock.minute_at(leave_on, leave_at),
    })
  }

  // The screen may have been open for hours, so this asks what the time is.
  fn choose(preset: Preset) {
    soon = await Server.search.next_two_hours()
    @presets_chosen += 1
    go_to(preset.stay(soon))
  }

  <form class="card search" on.submit={ask(form)}>
    <label>
      "Your permit"
      <select value={edit @permit}><PermitOptions permits={permits}/></select>
    </label>
    <fieldset key={@presets_chosen}>
      <Field
        label="Arrive on"
        type="date"
        name="arrive_on"
        value={clock.date_of(clock.day_of(search.stay.start))}
        required
      />
      <Field
        label="at"
        aria-label="Arrive at"
        type="time"
        name="arrive_at"
        value={clock.clock_of(search.stay.start)}
        required
      />
    </fieldset>
    <fieldset key={@presets_chosen}>
      <Field
        label="Leave on"
        type="date"
        name="leave_on"
        value={clock.date_of(clock.day_of(search.stay.end))}
        required
      />
      <Field
        label="at"
        aria-label="Leave at"
        type="time"
        name="leave_at"
        value={clock.clock_of(search.stay.end)}
        required
      />
    </fieldset>
    <div class="row presets">
      for preset in Preset.all key preset {
        <button type="button" class="small" on.click={await choose(preset)}>{preset.label}</button>
      }
    </div>
    if scope is :guide(_, _) {
      <Field label="Street" type="search" placeholder="Any street" value={edit @name}/>
    }
    <button class="primary"><Icon name={icons.search}/>"Find parking"</button>
  </form>
}
