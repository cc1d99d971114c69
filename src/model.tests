// A slow and obvious calendar, written from the spec. It keeps each series as a plain list of
// instants, gets its dates from the standard library, and calls none of the program's code.
//
// An edit that can be refused returns whether it was allowed, and changes nothing if it wasn't.
import time

pub const minutes_per_day = 1440
const weekday_names: [Str; 7] = ["Mon", "Tue", "Wed", "Thu", "Fri", "Sat", "Sun"]
const ordinals: [Str; 5] = ["1st", "2nd", "3rd", "4th", "5th"]

pub type Unit = day | week | month

// Rules come in groups with the same interval, so that one can take over another's rhythm.
pub table Rule         | unit: Unit | interval: Int | days: Str {
  every_day            | :day       | 1             | ""
  third_days           | :day       | 3             | ""
  tuesdays             | :week      | 1             | "Tue"
  sundays              | :week      | 1             | "Sun"
  mondays_and_tuesdays | :week      | 2             | "Mon,Tue"
  weekends             | :week      | 2             | "Sat,Sun"
  firsts               | :month     | 1             | "day 1"
  thirtieths           | :month     | 1             | "day 30"
  month_ends           | :month     | 1             | "the last day"
  first_tuesdays       | :month     | 1             | "the 1st Tue"
  last_mondays         | :month     | 2             | "the last Mon"
  alternate_firsts     | :month     | 2             | "day 1"
  alternate_month_ends | :month     | 2             | "the last day"
}

pub fn Rule.phrase(self) -> Text {
  unit = if @interval == 1 { "{@unit.name}" } else { "{@interval} {@unit.name}s" }
  if @days.is_empty() { unit } else { "{unit} on {@days}" }
}

// The days, weeks or months in which a series meets. `origin` is in one of them, and for weeks it's
// on the first day.
pub data Rhythm { unit: Unit, interval: Int, origin: Int }

pub table Zone | text: Str | minutes: Int {
  apia         | "+13:00"  | 780
  pago_pago    | "-11:00"  | -660
  kiritimati   | "+14:00"  | 840
  marquesas    | "-09:30"  | -570
  far_west     | "-23:59"  | -1439
  utc          | "+00:00"  | 0
}

pub data Call { start: Int, minutes: Int, title: Text }
pub type Note = canceled | decided | changed(Call)

// `first` and `last` are the series' time of day on its first and last days. A split or a keep
// stops them from going past `earliest` and `latest`. Individual meetings have no rhythm.
pub data Plain {
  zone: Zone,
  first: Int,
  last: Int,
  earliest: Int = Int.min_value(),
  latest: Int = Int.max_value(),
  rhythm: Rhythm? = none,
  minutes: Int = 60,
  title: Text = "Call",
  instants: List<Int> = [],
  notes: Map<Int, Note> = Map(),
}

pub fn date_at(instant: Int, zone: Zone) -> time.Date {
  time.date(Moment.from_seconds((instant + zone.minutes) * 60))
}

// Returns the minutes since midnight.
pub fn time_at(instant: Int, zone: Zone) -> Int {
  (instant + zone.minutes).floor_mod(minutes_per_day)
}

pub fn time_text(minutes: Int) -> Text {
  copy time.format(Moment.from_seconds(minutes * 60))["1970-01-01T".size..][.."00:00".size]
}

pub fn day_text(instant: Int, zone: Zone) -> Text {
  date = date_at(instant, zone)
  "{weekday_names[date.weekday() - 1]} {date}"
}

pub fn Call.text(self, zone: Zone) -> Text {
  at = time_text(time_at(@start, zone))
  "{day_text(@start, zone)} {at} {zone.text}, {@minutes} min, {@title}"
}

fn month_after(date: time.Date, day_count: Int) -> Int {
  (date.plus_days(day_count) else panic("out of range")).month
}

// Returns each way to name a date within its month.
fn names_in_month(date: time.Date) -> List<Text> {
  weekday = weekday_names[date.weekday() - 1]
  weeks_before = [-7, -14, -21, -28].count(day_count => month_after(date, day_count) == date.month)
  var names: List<Text> = ["day {date.day}", "the {ordinals[weeks_before]} {weekday}"]
  if month_after(date, 1) != date.month { names.push("the last day") }
  if month_after(date, 7) != date.month { names.push("the last {weekday}") }
  names
}

// Lists the instants from the first day to the last whose dates have the name `days`.
fn Plain.named(self, unit: Unit, days: Str) -> List<Int> {
  var instants = List<Int>()
  for instant in @first..=@last by minutes_per_day {
    date = date_at(instant, @zone)
    is_named = match unit {
      :day => true
      :week => days.contains(weekday_names[date.weekday() - 1])
      :month => names_in_month(date).any(name => name == days)
    }

    if is_named { instants.push(instant) }
  }

  instants
}

fn Rhythm.has(self, instant: Int, zone: Zone) -> Bool {
  (date, origin) = (date_at(instant, zone), date_at(@origin, zone))
  days_since = date.day_number() - origin.day_number()
  units_since = match @unit {
    :day => days_since
    :week => days_since.floor_div(7)
    :month => (date.year - origin.year) * 12 + date.month - origin.month
  }

  units_since % @interval == 0
}

// It's refused if the rule gives no meetings or would reach past a split.
pub fn Plain.follow(edit self, rule: Rule, first: Int? = none, last: Int? = none) -> Bool {
  var next = Plain { ..self, first: first else @first, last: last else @last }
  if next.first < @earliest or next.last > @latest { return false }
  named = next.named(rule.unit, rule.days)
  start = named.first() else return false
  days_into_unit = if rule.unit is :week { date_at(start, @zone).weekday() - 1 } else { 0 }
  var rhythm = Rhythm {
    unit: rule.unit,
    interval: rule.interval,
    origin: start - days_into_unit * minutes_per_day,
  }

  if first is none
      and @rhythm is some(had)
      and (had.unit, had.interval) == (rule.unit, rule.interval) {
    rhythm = had
  }

  // Individual meetings count months from the first of them. A series that's being added has none.
  if first is none and @rhythm is none and rule.unit is :month and @instants.size > 0 {
    rhythm.origin = @instants[0]
  }

  next.rhythm = rhythm
  next.instants = named.filter(instant => rhythm.has(instant, next.zone))
  if next.instants.is_empty() { return false }
  for instant in next.instants {
    if next.notes.get(instant) == :decided { next.notes[instant] = :canceled }
  }

  self = next
  true
}

// No instant changes. Days and weeks move with the meetings, but months have to be found again.
pub fn Plain.restate(edit self, zone: Zone) {
  dates_move = date_at(@first, zone) != date_at(@first, @zone)
  @zone = zone
  if dates_move and @rhythm?.unit is not some(:day | :week) { @rhythm = @monthly_rhythm() }
}

// Tries every monthly pattern: those with the series' interval, and then from the longest down.
fn Plain.monthly_rhythm(self) -> Rhythm? {
  var intervals = List<Int>()
  if @rhythm is some(had) { intervals.push(had.interval) }
  if @instants.size > 1 {
    for interval in reverse 1..=(@last - @first) / (28 * minutes_per_day) {
      intervals.push(interval)
    }
  }

  choices = names_in_month(date_at(@instants[0], @zone)).map(name => @named(:month, name))
  for interval in intervals {
    rhythm = Rhythm { unit: :month, interval, origin: @instants[0] }
    for named in choices {
      if named.filter(instant => rhythm.has(instant, @zone)) == @instants { return rhythm }
    }
  }

  none
}

// `by_date` says that the call was named by its date, and not by its number.
pub fn Plain.cancel(edit self, instant: Int, by_date: Bool) -> Bool {
  if by_date and @has_call_moved_to(instant) { return false }
  @notes[instant] = :canceled
  true
}

// What `change` is asked for. Whatever is left out stays.
pub data Change { on: time.Date?, at: Int?, minutes: Int?, title: Text? }

pub fn Plain.change(edit self, instant: Int, by_date: Bool, change: Change) -> Bool {
  if by_date and @has_call_moved_to(instant) { return false }
  var call = @call_for(instant) else return false
  if change.on is some(date) {
    call.start += (date.day_number() - date_at(call.start, @zone).day_number()) * minutes_per_day
  }

  if change.at is some(at) { call.start += at - time_at(call.start, @zone) }
  if change.minutes is some(minutes) { call.minutes = minutes }
  if change.title is some(title) { call.title = title }
  @notes[instant] = :changed(call)
  true
}

// It's refused unless there's an instant on each side of the cut.
pub fn split(edit calendar: List<Plain>, id: Int, cut: Int) -> Bool {
  edit series = calendar[id - 1]
  if not (series.instants[0] < cut <= series.instants[series.instants.size - 1]) { return false }
  var later = Plain { ..series, first: cut, earliest: cut }
  later.instants.retain(instant => instant >= cut)
  later.notes.retain((instant, _) => instant >= cut)
  series.last = cut - minutes_per_day
  series.latest = series.last
  series.instants.retain(instant => instant < cut)
  series.notes.retain((instant, _) => instant < cut)
  calendar.push(later)
  true
}

// It's refused if no meeting would be left or the series ends earlier.
pub fn Plain.end(edit self, last: Int) -> Bool {
  if not (@instants[0] <= last <= @last) { return false }
  @last = last
  @instants.retain(instant => instant <= last)
  for instant in @notes.keys() {
    if instant > last and @notes[instant] == :canceled { @notes[instant] = :decided }
  }

  true
}

// What `reschedule` is asked for. Whatever is left out stays.
pub data Plan { at: Int?, minutes: Int?, title: Text?, rule: Rule?, carry: Bool }

// With `starting`, the series is split there first, and only the later part is rescheduled.
pub fn reschedule(edit calendar: List<Plain>, id: Int, starting: Int?, plan: Plan) -> Bool {
  var next = copy calendar, index = id - 1
  if starting is some(cut) {
    if not split(edit next, id, cut) { return false }
    index = next.size - 1
  }

  next[index] = next[index].rescheduled(plan) else return false
  calendar = next
  true
}

// Returns none if the rule is refused.
fn Plain.rescheduled(self, plan: Plan) -> Plain? {
  shift = plan.at.map(at => at - time_at(@first, @zone)) else 0
  var next = Plain {
    ..self,
    first: @first + shift,
    last: @last + shift,
    rhythm: @rhythm.map(rhythm => Rhythm { ..rhythm, origin: rhythm.origin + shift }),
    minutes: plan.minutes else @minutes,
    title: plan.title else @title,
    instants: @instants.map(instant => instant + shift),
    notes: Map(),
  }

  if @earliest != Int.min_value() { next.earliest += shift }
  if @latest != Int.max_value() { next.latest += shift }
  for instant, _ in @notes {
    next.notes[instant + shift] = @note_after(instant, next, instant + shift)
  }

  had = next.instants
  if plan.rule is some(rule) and not next.follow(rule) { return none }
  if not plan.carry { return next }

  all_lost = had.filter(instant => not next.instants.has(instant))
  all_gained = next.instants.filter(instant => not had.has(instant))
  for period, lost in all_lost.group_by(instant => next.period_of(instant)) {
    gained = all_gained.filter(instant => next.period_of(instant) == period)
    if gained.size != lost.size { continue }
    for index, from in lost {
      to = gained[index]
      note = @notes.get(from - shift) else continue
      if not next.notes.has(to) or (note == :canceled and next.call_for(to) is none) {
        next.notes[to] = @note_after(from - shift, next, to)
        if note == :canceled { next.notes[from] = :decided } else { next.notes.swap_remove(from) }
      }
    }
  }

  next
}

// Returns an instant's note as it is in the rescheduled series, where its occurrence is at `to`.
fn Plain.note_after(self, instant: Int, next: Plain, to: Int) -> Note {
  :changed(chosen) = @notes[instant] else return @notes[instant]
  var call = chosen
  if chosen.start == instant { call.start = to }
  if chosen.minutes == @minutes { call.minutes = next.minutes }
  if chosen.title == @title { call.title = next.title }
  :changed(call)
}

// Returns the date on which an instant's week or month begins.
fn Plain.period_of(self, instant: Int) -> time.Date {
  rhythm = @rhythm else panic("a series that has followed a rule has a rhythm")
  if rhythm.unit is :month { return date_at(instant, @zone).with_day(1) }
  var start = instant
  while date_at(start, @zone).weekday() != date_at(rhythm.origin, @zone).weekday() {
    start -= minutes_per_day
  }

  date_at(start, @zone)
}

// A held change becomes a series of its own, which can never have another call.
pub fn keep(edit calendar: List<Plain>, id: Int, instant: Int) -> Bool {
  edit series = calendar[id - 1]
  if not series.held().has(instant) { return false }
  (zone, note) = (series.zone, replace(edit series.notes[instant], :decided))
  if note is :changed(Call { start, minutes, title }) {
    calendar.push(Plain {
      zone,
      first: start,
      last: start,
      earliest: start,
      latest: start,
      minutes,
      title,
      instants: [start],
    })
  }

  true
}

// Only a held change can be dropped.
pub fn Plain.drop(edit self, instant: Int) -> Bool {
  if not @held().has(instant) or @notes[instant] == :canceled { return false }
  _ = @notes.swap_remove(instant)
  true
}

// Returns the day that begins the weeks in which exceptions are carried, if it isn't Monday.
pub fn Plain.odd_week_start(self) -> Str? {
  if @rhythm?.unit is not some(:week) { return none }
  name = weekday_names[@period_of(@first).weekday() - 1]
  if name == "Mon" { none } else { name }
}

pub fn Plain.held(self) -> List<Int> {
  @notes.filter((instant, note) => note != :decided and not @instants.has(instant)).keys().sorted()
}

// Returns the call that takes place for one of the series' instants.
pub fn Plain.call_for(self, instant: Int) -> Call? {
  match @notes.get(instant) {
    none => Call { start: instant, minutes: @minutes, title: @title }
    some(:changed(call)) => call
    else => none
  }
}

// Whether another of the series' calls starts on the date of this instant.
fn Plain.has_call_moved_to(self, instant: Int) -> Bool {
  @instants.any(other => {
    other != instant
      and @call_for(other) is some(call)
      and date_at(call.start, @zone) == date_at(instant, @zone)
  })
}

// Returns what `list` should print for a clock.
pub fn listing(calendar: [Plain], zone: Zone) -> Text {
  var found = List<(Int, Int, Int, Text)>()
  for series_index, series in calendar {
    for index, instant in series.instants {
      call = series.call_for(instant) else continue
      found.push((call.start, series_index + 1, index + 1, call.text(zone)))
    }
  }

  found.sorted().map(((_, id, number, text)) => "{text} (series {id} #{number})\n").join("")
}

// Returns what `held` should print.
pub fn held_listing(calendar: [Plain]) -> Text {
  var text = ""
  for index, series in calendar {
    for instant in series.held() {
      call = series.call_for(instant)
      note = if call is some(found) { "changed to {found.text(series.zone)}" } else { "canceled" }
      text.add("series {index + 1}: {day_text(instant, series.zone)} {note}\n")
    }
  }

  text
}
