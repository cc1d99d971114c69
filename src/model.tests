// A slow and obvious calendar, written from the spec. It keeps each series as a plain list of
// instants, gets its dates from the standard library, and calls none of the program's code.
import time

const minutes_per_day = 1440

pub table Rule         | phrase: Str                | interval: Int {
  every_day            | "day"                      | 1
  third_days           | "3 days"                   | 3
  tuesdays             | "week on Tue"              | 1
  mondays_and_tuesdays | "2 weeks on Mon,Tue"       | 2
  firsts               | "month on day 1"           | 1
  thirtieths           | "month on day 30"          | 1
  month_ends           | "month on the last day"    | 1
  first_tuesdays       | "month on the 1st Tue"     | 1
  last_mondays         | "2 months on the last Mon" | 2
}

pub table Zone | text: Str | minutes: Int {
  apia         | "+13:00"  | 780
  pago_pago    | "-11:00"  | -660
  kiritimati   | "+14:00"  | 840
  marquesas    | "-09:30"  | -570
  far_west     | "-23:59"  | -1439
}

pub type Note = canceled | decided | moved(Int)

// `first` and `last` are the series' time of day on its first and last days.
pub data Plain {
  zone: Zone,
  first: Int,
  last: Int,
  instants: List<Int> = [],
  notes: Map<Int, Note> = Map(),
}

pub fn date_at(instant: Int, zone: Zone) -> time.Date {
  time.date(Moment.from_seconds((instant + zone.minutes) * 60))
}

fn month_after(date: time.Date, day_count: Int) -> Int {
  (date.plus_days(day_count) else panic("out of range")).month
}

// Returns the number of the day, week or month that a date is in, if the rule picks that date.
fn period(rule: Rule, date: time.Date) -> Int? {
  (day, week, month) =
    (date.day_number(), date.monday().day_number() / 7, date.year * 12 + date.month)
  match rule {
    :every_day | :third_days => day
    :tuesdays if date.weekday() == 2 => week
    :mondays_and_tuesdays if date.weekday() <= 2 => week
    :firsts if date.day == 1 => month
    :thirtieths if date.day == 30 => month
    :month_ends if month_after(date, 1) != date.month => month
    :first_tuesdays if date.weekday() == 2 and month_after(date, -7) != date.month => month
    :last_mondays if date.weekday() == 1 and month_after(date, 7) != date.month => month
    else => none
  }
}

// Returns false, and changes nothing, if the rule gives no meetings.
pub fn Plain.follow(edit self, rule: Rule) -> Bool {
  var instants = List<Int>(), first_period: Int? = none
  for instant in @first..=@last by minutes_per_day {
    number = period(rule, date_at(instant, @zone)) else continue
    start = first_period else number
    first_period = start
    if (number - start) % rule.interval == 0 { instants.push(instant) }
  }

  if instants.is_empty() { return false }
  @instants = instants
  for instant in instants {
    if @notes.get(instant) == :decided { @notes[instant] = :canceled }
  }

  true
}

pub fn Plain.split(edit self, cut: Int) -> Plain {
  var later = Plain { ..self, first: cut }
  later.instants.retain(instant => instant >= cut)
  later.notes.retain((instant, _) => instant >= cut)
  @last = cut - minutes_per_day
  @instants.retain(instant => instant < cut)
  @notes.retain((instant, _) => instant < cut)
  later
}

pub fn Plain.held(self) -> List<Int> {
  @notes.filter((instant, note) => note != :decided and not @instants.has(instant)).keys().sorted()
}

// Returns each meeting's start, series and number, in order.
pub fn meetings(calendar: [Plain]) -> List<(Int, Int, Int)> {
  var found = List<(Int, Int, Int)>()
  for series_index, series in calendar {
    for index, instant in series.instants {
      match series.notes.get(instant) {
        none => found.push((instant, series_index + 1, index + 1))
        some(:moved(start)) => found.push((start, series_index + 1, index + 1))
        else => {}
      }
    }
  }

  found.sorted()
}
