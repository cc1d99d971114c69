// Pairs the days that a new pattern loses with those that it gains, in each of its weeks or months.
import time
import ./days { Day, date_of }
import ./pattern { Pattern, RisingDays }

// The days from `first` up to `end`. A week may reach past the range of a Day.
data Period { first: Int, end: Int }

// Returns the day that replaces one which `was` has and `now` doesn't, if its week or month gains
// as many days as it loses.
pub fn replacement(day: Day, was: Pattern, now: Pattern) -> Day? {
  period = period_of(day, now)
  lost = period.days_only_in(was, now)
  gained = period.days_only_in(now, was)
  if lost.size != gained.size { return none }
  gained[try lost.find(day)]
}

// Returns a weekly pattern's own week around a day, or else the calendar month.
fn period_of(day: Day, pattern: Pattern) -> Period {
  if pattern.repeat is :weekly(_, _) {
    first = day - (day - pattern.anchor).floor_mod(7)
    return Period { first, end: first + 7 }
  }

  date = date_of(day)
  first = day - date.day + 1
  Period { first, end: first + time.days_in_month(date.year, date.month) }
}

fn Period.days_only_in(self, pattern: Pattern, other: Pattern) -> RisingDays {
  var found = List<Day>()
  for day in max(@first, pattern.from)..min(@end, pattern.until + 1) {
    if pattern.falls_on(day) and not other.falls_on(day) { found.push(day) }
  }

  found
}
