// Pairs the days that a new pattern loses with those that it gains, in each of its weeks or months.
import time
import ./days { Day, date_of, month_number }
import ./pattern { Pattern, RisingDays }

// The days from `first` up to `end`. A week may reach past the range of a Day.
data Period { first: Int, end: Int }

// Returns the day that replaces one which `was` has and `now` doesn't, if its week or month gains
// as many days as it loses.
pub fn replacement(day: Day, was: Pattern, now: Pattern) -> Day? {
  claim (result is not none)
    == (is_only_in(was, now, day)
      and period_of(day, now).days_only_in(was, now).size
        == period_of(day, now).days_only_in(now, was).size)
  claim if result is some(other) {
    is_only_in(was, now, day)
      and is_only_in(now, was, other)
      and period_number(other, now) == period_number(day, now)
  }

  period = period_of(day, now)
  lost = period.days_only_in(was, now)
  gained = period.days_only_in(now, was)
  if lost.size != gained.size { return none }
  gained[try lost.find(day)]
}

// Returns a weekly pattern's own week around a day, or else the calendar month.
fn period_of(day: Day, pattern: Pattern) -> Period {
  claim every other: Day {
    (result.first <= other < result.end)
      == (period_number(other, pattern) == period_number(day, pattern))
  }

  if pattern.repeat is :weekly(_, _) {
    first = day - (day - pattern.anchor).floor_mod(7)
    return Period { first, end: first + 7 }
  }

  date = date_of(day)
  first = day - date.day + 1
  Period { first, end: first + time.days_in_month(date.year, date.month) }
}

fn Period.days_only_in(self, pattern: Pattern, other: Pattern) -> RisingDays {
  claim every day: Day {
    result.has(day) == (@first <= day < @end and is_only_in(pattern, other, day))
  }

  var found = List<Day>()
  for day in max(@first, pattern.from)..min(@end, pattern.until + 1) {
    if pattern.falls_on(day) and not other.falls_on(day) { found.push(day) }
  }

  found
}

// The days of a week or a month pair off in order of date, so no day replaces two others.
pub proof fn pairs_are_in_order(a: Day, b: Day, was: Pattern, now: Pattern) {
  claim if replacement(a, was, now) is some(first)
      and replacement(b, was, now) is some(second)
      and period_number(first, now) == period_number(second, now) {
    (a < b) == (first < second) and (a == b) == (first == second)
  }

  prove if period_number(a, now) == period_number(b, now) { period_of(a, now) == period_of(b, now) }
}

pub spec fn is_only_in(pattern: Pattern, other: Pattern, day: Day) -> Bool {
  pattern.falls_on(day) and not other.falls_on(day)
}

// Counts a weekly pattern's own weeks, or else calendar months.
pub spec fn period_number(day: Day, pattern: Pattern) -> Int {
  if pattern.repeat is :weekly(_, _) {
    (day - pattern.anchor).floor_div(7)
  } else {
    month_number(day)
  }
}
