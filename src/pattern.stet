// Patterns, which say on which days a series meets. They know nothing of clocks or exceptions.
import time
import ./days { Day, Weekday, date_of, month_number }

// How many days, weeks or months there are from one round of meetings to the next.
pub type Interval = Int where it >= 1
pub type DayOfMonth = Int where 1 <= it <= 31
pub type WeekOfMonth = Int where 1 <= it <= 5
pub type Weekdays = List<Weekday> where it.size > 0
pub type RisingDays = List<Day> where every i in 1..it.size { it[i - 1] < it[i] }

// Picks a day in a month. A month that has no such day has no meeting.
pub type MonthDay = day(DayOfMonth) | last_day | nth(WeekOfMonth, Weekday) | last(Weekday)

pub type Repeat =
  | daily(Interval)
  | weekly(Interval, Weekdays)
  | monthly(Interval, MonthDay)
  | individual(RisingDays)

// Intervals are counted from `anchor`, which is a day that meets, the first day of a week that
// meets, or any day of a month that meets. It's apart from `from`, so that a pattern can be cut
// anywhere and keep its rhythm. A weekly pattern's anchor also fixes the day on which its weeks
// begin. `--carry` pairs days within those weeks, so it matters even if no week is skipped.
pub data Pattern { repeat: Repeat, anchor: Day, from: Day, until: Day }

pub fn MonthDay.picks(self, day: Day) -> Bool {
  date = date_of(day)
  days_left = time.days_in_month(date.year, date.month) - date.day
  match self {
    :day(number) => date.day == number
    :last_day => days_left == 0
    :nth(week, weekday) => Weekday.of(day) == weekday and (date.day + 6) / 7 == week
    :last(weekday) => Weekday.of(day) == weekday and days_left < 7
  }
}

// Returns the pattern whose intervals are counted from its first meeting, with weeks that begin on
// Monday. Returns none if it would have no meetings.
pub fn Pattern.starting(repeat: Repeat, from: Day, until: Day) -> Pattern? {
  claim (result is not none) == any day in from..=until { repeat.names(day) }
  claim if result is some(pattern) {
    pattern.repeat == repeat and pattern.from == from and pattern.until == until
  }

  // The first day that has the right name always meets.
  claim if result is some(pattern) {
    any first in from..=until {
      pattern.falls_on(first) and every day in from..first { not repeat.names(day) }
    }
  }

  claim if result is some(pattern) and repeat is :weekly(_, _) {
    Weekday.of(pattern.anchor) == :mon
  }

  for day in from..=until {
    anchor = if repeat is :weekly(_, _) { day - Int(Weekday.of(day)) } else { day }
    pattern = Pattern { repeat, anchor, from, until }
    if pattern.falls_on(day) { return pattern }
  }

  none
}

// Returns the pattern that replaces this one, or none if it would have no meetings. With no new
// first day, it keeps to the same days, weeks or months in turn, where there are any to keep to.
pub fn Pattern.changed(self, repeat: Repeat, from: Day?, until: Day) -> Pattern? {
  claim if result is some(pattern) {
    pattern.repeat == repeat and pattern.from == (from else @from) and pattern.until == until
  }

  // Giving the same pattern again, with no new first day, moves no meeting.
  claim if repeat == @repeat and repeat is not :individual(_) and from is none {
    every day in @from..=min(@until, until) {
      @falls_on(day) == (result is some(pattern) and pattern.falls_on(day))
    }
  }

  // Individual meetings that become monthly meet in just the months in step with the first one's.
  claim if @repeat is :individual(_) and repeat is :monthly(interval, month_day) and from is none {
    every first: Day {
      if @falls_on(first) and (every day in @from..first { not @falls_on(day) }) {
        every day in @from..=until {
          (result is some(pattern) and pattern.falls_on(day))
            == (month_day.picks(day) and (month_number(day) - month_number(first)) % interval == 0)
        }
      }
    }
  }

  if from is none and @anchor_for(repeat) is some(anchor) {
    pattern = Pattern { repeat, anchor, from: @from, until }
    return if pattern.has_meetings() { pattern } else { none }
  }

  Pattern.starting(repeat, from else @from, until)
}

// Returns the anchor that keeps a new pattern in step with this one, or none if it starts afresh.
fn Pattern.anchor_for(self, repeat: Repeat) -> Day? {
  if @repeat is :individual(listed) and repeat is :monthly(_, _) {
    return listed.first_where(day => @falls_on(day))
  }

  if have_same_interval(repeat, @repeat) { @anchor } else { none }
}

fn have_same_interval(a: Repeat, b: Repeat) -> Bool {
  match (a, b) {
    (:daily(m), :daily(n)) | (:weekly(m, _), :weekly(n, _)) | (:monthly(m, _), :monthly(n, _)) =>
      m == n
    else => false
  }
}

pub fn Pattern.falls_on(self, day: Day) -> Bool {
  claim if result { @from <= day <= @until and @repeat.names(day) }

  @from <= day <= @until and match @repeat {
    :daily(interval) => (day - @anchor) % interval == 0
    :weekly(interval, weekdays) =>
      weekdays.has(Weekday.of(day)) and (day - @anchor).floor_div(7) % interval == 0
    :monthly(interval, month_day) =>
      month_day.picks(day) and (month_number(day) - month_number(@anchor)) % interval == 0
    :individual(listed) => is_listed(listed, day)
  }
}

fn is_listed(listed: RisingDays, day: Day) -> Bool {
  claim result == listed.has(day)

  listed.get(listed.partition_point(other => other < day)) == day
}

// Lists the days that have a meeting.
pub fn Pattern.days(self) -> RisingDays {
  claim every day: Day { result.has(day) == @falls_on(day) }
  claim result == @days_before(@until + 1)

  var found = List<Day>()
  for day in @from..@until + 1 {
    if @falls_on(day) { found.push(day) }
  }

  found
}

pub fn Pattern.has_meetings(self) -> Bool {
  claim result == any day: Day { @falls_on(day) }

  for day in @from..@until + 1 {
    if @falls_on(day) { return true }
  }

  false
}

// Returns the part of the pattern between two of its days, in the same rhythm.
pub fn Pattern.between(self, from: Day, until: Day) -> Pattern {
  claim result.from == from and result.until == until
  claim if @from <= from and until <= @until {
    every day: Day {
      result.falls_on(day) == (from <= day <= until and @falls_on(day))
    }
  }

  var part = Pattern { ..self, from, until }
  if @repeat is :individual(listed) {
    part.repeat = :individual(listed.filter(day => from <= day <= until))
  }

  part
}

// Whether a pattern would meet on this day if it skipped no days, weeks or months.
pub spec fn Repeat.names(self, day: Day) -> Bool {
  match self {
    :daily(_) => true
    :weekly(_, weekdays) => weekdays.has(Weekday.of(day))
    :monthly(_, month_day) => month_day.picks(day)
    :individual(listed) => listed.has(day)
  }
}

// Lists the days before `end` that have a meeting.
pub spec fn Pattern.days_before(self, end: Int) -> [Day] {
  decreases end - @from

  if end <= @from { return [] }
  earlier = @days_before(end - 1)
  if end - 1 <= @until and @falls_on(end - 1) { earlier + [end - 1] } else { earlier }
}
