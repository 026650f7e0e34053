// How times, places and rules are written on the page. Times are London's, so none of this uses the
// device's time zone.
import time
import ../../share/clock { ClockChange, Day, Minute, Period, Weekday }
import ../../share/restriction { Holders, Limit, Rule, ShortStays, Span }
import ../../share/schedule { Schedule }
import ../../share/street { Landmark }

pub fn span(it: Span) -> Text { "{it.start}–{it.end} m" }

fn day_and_month(date: time.Date) -> Text { "{date.day} {time.month_names[date.month - 1][..3]}" }

pub fn date(it: time.Date) -> Text { "{day_and_month(it)} {it.year}" }

pub fn day(it: Day) -> Text {
  "{clock.weekday_of(it).short} {day_and_month(clock.date_of(it))}"
}

fn clock_time(it: time.TimeOfDay) -> Text { "{it.hour.zero_pad(2)}:{it.minute.zero_pad(2)}" }

pub fn time_at(minute: Minute) -> Text { clock_time(clock.clock_of(minute)) }

// The year is left out if it's this one.
pub fn day_and_time(minute: Minute, today: Day) -> Text {
  year = clock.date_of(clock.day_of(minute)).year
  in_year: Text = if year == clock.date_of(today).year { "" } else { " {year}" }
  "{day(clock.day_of(minute))}{in_year}, {time_at(minute)}"
}

// A time in the skipped hour never comes, and its rule starts as the clocks jump. One in the hour
// that comes twice means the first.
pub fn time_to_move(minute: Minute, change: ClockChange?, today: Day) -> Text {
  match change {
    some(:forward(hour)) if hour <= minute < hour + 60 =>
      "{day_and_time(hour, today)}, when the clocks go forward"
    some(:back(hour)) if hour <= minute < hour + 60 =>
      "{day_and_time(minute, today)}, before the clocks go back"
    else => day_and_time(minute, today)
  }
}

pub fn period(it: Period, today: Day) -> Text {
  is_one_day = clock.day_of(it.start) == clock.day_of(it.end)
  "{day_and_time(it.start, today)} to {if is_one_day { time_at(it.end) } else { day_and_time(it.end, today) }}"
}

pub fn holder(permit: Str?) -> Text {
  if permit is some(code) { "Permit {code}" } else { "No permit" }
}

// The period is within one day.
pub fn hours_of(it: Period) -> Text {
  "{time_at(it.start)}–{if clock.day_of(it.end) > clock.day_of(it.start) { "24:00" } else { time_at(it.end) }}"
}

// Three or more days in a row are written as a range, as they are on a sign.
fn days(chosen: [Weekday]) -> Text {
  var runs = List<List<Weekday>>()
  for weekday in Weekday.all.filter(it => chosen.has(it)) {
    if runs.last()?.last() is some(previous) and Int(previous) + 1 == Int(weekday) {
      runs[runs.size - 1].push(weekday)
    } else {
      runs.push([weekday])
    }
  }

  runs.map(run_of_days).join(", ")
}

fn run_of_days(run: List<Weekday>) -> Text {
  match run.size {
    7 => "Every day"
    1 | 2 => run.map(it => Text(it.short)).join(", ")
    else => "{run[0].short}–{run[run.size - 1].short}"
  }
}

fn hours(it: Schedule) -> Text {
  if clock.minute_of_day(it.starts) == 0 and it.ends == it.starts { return "all day" }
  "{clock_time(it.starts)}–{clock_time(it.ends)}{if it.runs_past_midnight() { " next day" } else { "" }}"
}

pub fn schedule(it: Schedule) -> Text {
  dates: Text = match (it.first_date, it.last_date) {
    (none, none) => ""
    (some(first), none) => ", from {date(first)}"
    (none, some(last)) => ", until {date(last)}"
    (some(first), some(last)) if first == last => ", on {date(first)}"
    (some(first), some(last)) => ", {date(first)} to {date(last)}"
  }

  "{days(it.days)}, {hours(it)}{dates}"
}

pub fn limit(minutes: Limit) -> Text {
  if minutes % 60 == 0 { return (minutes / 60).with_noun("hour", "hours") }
  "{minutes.with_commas()} minutes"
}

fn holders(codes: Holders) -> Text { "{codes.map(code => Text(code)).join(", ")} permit holders" }

pub fn allowed(rule: Rule) -> Text {
  match (rule.allows, rule.short_stays) {
    (:everyone, _) => "Anyone may park"
    (:nobody, none) => "Nobody may park"
    (:holders(codes), none) => "{holders(codes)} only"
    (:nobody, some(short)) => short_stays(short, "Anyone")
    (:holders(codes), some(short)) => "{holders(codes)}, or {short_stays(short, "anyone")}"
  }
}

fn short_stays(it: ShortStays, anyone: Str) -> Text {
  who: Text = if it.allows is :holders(codes) { holders(codes) } else { anyone }
  "{who} for {limit(it.limit)}"
}

pub fn landmark(it: Landmark) -> Text { "{it.name}, at {it.meter} m" }

// Names the landmarks that are on a span, or else the nearest one.
pub fn place(it: Span, landmarks: [Landmark]) -> Text? {
  beside = landmarks.filter(mark => it.start <= mark.meter <= it.end).sorted_by(mark => mark.meter)
  match beside {
    [] => {
      nearest = try landmarks.min_by(mark => max(it.start - mark.meter, mark.meter - it.end))
      "Near {nearest.name}"
    }
    [only] => "By {only.name}"
    [first, .., last] => "Past {first.name} and {last.name}"
  }
}

// Stretches are lettered A to Z, and then AA, AB and so on.
pub fn letter(position: Int) -> Text {
  last: Text = "{Char(u8(position % 26) + 'A')}"
  if position < 26 { last } else { letter(position / 26 - 1) + last }
}
