// A slow and obvious calendar, written from the spec. It keeps each series as a plain list of
// instants, gets its dates from the standard library, and calls none of the program's code.
import time

pub const minutes_per_day = 1440
const weekday_names: [Str; 7] = ["Mon", "Tue", "Wed", "Thu", "Fri", "Sat", "Sun"]

pub table Rule         | phrase: Str                | interval: Int {
  every_day            | "day"                      | 1
  third_days           | "3 days"                   | 3
  tuesdays             | "week on Tue"              | 1
  mondays_and_tuesdays | "2 weeks on Mon,Tue"       | 2
  firsts               | "month on day 1"           | 1
  thirtieths           | "month on day 30"          | 1
  month_ends           | "month on the last day"    | 1
  first_tuesdays       | "month on the 1st Tue"     | 1
  last_mondays         | "2 months on the last Mon" | 2
}

pub table Zone | text: Str | minutes: Int {
  apia         | "+13:00"  | 780
  pago_pago    | "-11:00"  | -660
  kiritimati   | "+14:00"  | 840
  marquesas    | "-09:30"  | -570
  far_west     | "-23:59"  | -1439
  utc          | "+00:00"  | 0
}

pub data Call { start: Int, minutes: Int, title: Text }
pub type Note = canceled | decided | changed(Call)

// `first` and `last` are the series' time of day on its first and last days.
pub data Plain {
  zone: Zone,
  first: Int,
  last: Int,
  minutes: Int = 60,
  title: Text = "Call",
  instants: List<Int> = [],
  notes: Map<Int, Note> = Map(),
}

pub fn date_at(instant: Int, zone: Zone) -> time.Date {
  time.date(Moment.from_seconds((instant + zone.minutes) * 60))
}

// Returns the minutes since midnight.
pub fn time_at(instant: Int, zone: Zone) -> Int {
  (instant + zone.minutes).floor_mod(minutes_per_day)
}

pub fn time_text(minutes: Int) -> Text {
  copy time.format(Moment.from_seconds(minutes * 60))["1970-01-01T".size..][.."00:00".size]
}

pub fn day_text(instant: Int, zone: Zone) -> Text {
  date = date_at(instant, zone)
  "{weekday_names[date.weekday() - 1]} {date}"
}

pub fn Call.text(self, zone: Zone) -> Text {
  at = time_text(time_at(@start, zone))
  "{day_text(@start, zone)} {at} {zone.text}, {@minutes} min, {@title}"
}

fn month_after(date: time.Date, day_count: Int) -> Int {
  (date.plus_days(day_count) else panic("out of range")).month
}

// Returns the number of the day, week or month that a date is in, if the rule picks that date.
fn period(rule: Rule, date: time.Date) -> Int? {
  (day, week, month) =
    (date.day_number(), date.monday().day_number() / 7, date.year * 12 + date.month)
  match rule {
    :every_day | :third_days => day
    :tuesdays if date.weekday() == 2 => week
    :mondays_and_tuesdays if date.weekday() <= 2 => week
    :firsts if date.day == 1 => month
    :thirtieths if date.day == 30 => month
    :month_ends if month_after(date, 1) != date.month => month
    :first_tuesdays if date.weekday() == 2 and month_after(date, -7) != date.month => month
    :last_mondays if date.weekday() == 1 and month_after(date, 7) != date.month => month
    else => none
  }
}

// Returns false, and changes nothing, if the rule gives no meetings.
pub fn Plain.follow(edit self, rule: Rule) -> Bool {
  var instants = List<Int>(), first_period: Int? = none
  for instant in @first..=@last by minutes_per_day {
    number = period(rule, date_at(instant, @zone)) else continue
    start = first_period else number
    first_period = start
    if (number - start) % rule.interval == 0 { instants.push(instant) }
  }

  if instants.is_empty() { return false }
  @instants = instants
  for instant in instants {
    if @notes.get(instant) == :decided { @notes[instant] = :canceled }
  }

  true
}

pub fn Plain.split(edit self, cut: Int) -> Plain {
  var later = Plain { ..self, first: cut }
  later.instants.retain(instant => instant >= cut)
  later.notes.retain((instant, _) => instant >= cut)
  @last = cut - minutes_per_day
  @instants.retain(instant => instant < cut)
  @notes.retain((instant, _) => instant < cut)
  later
}

pub fn Plain.held(self) -> List<Int> {
  @notes.filter((instant, note) => note != :decided and not @instants.has(instant)).keys().sorted()
}

// Returns the call that takes place for one of the series' instants.
pub fn Plain.call_for(self, instant: Int) -> Call? {
  match @notes.get(instant) {
    none => Call { start: instant, minutes: @minutes, title: @title }
    some(:changed(call)) => call
    else => none
  }
}

// Returns what `list` should print for a clock.
pub fn listing(calendar: [Plain], zone: Zone) -> Text {
  var found = List<(Int, Int, Int, Text)>()
  for series_index, series in calendar {
    for index, instant in series.instants {
      call = series.call_for(instant) else continue
      found.push((call.start, series_index + 1, index + 1, call.text(zone)))
    }
  }

  found.sorted().map(((_, id, number, text)) => "{text} (series {id} #{number})\n").join("")
}

// Returns what `held` should print.
pub fn held_listing(calendar: [Plain]) -> Text {
  var text = ""
  for index, series in calendar {
    for instant in series.held() {
      call = series.call_for(instant)
      note = if call is some(found) { "changed to {found.text(series.zone)}" } else { "canceled" }
      text.add("series {index + 1}: {day_text(instant, series.zone)} {note}\n")
    }
  }

  text
}
