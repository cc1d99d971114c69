// Days and weekdays. A day is a number, so that shifting a pattern is plain addition.
import time

// A count of days from 1970-01-01, within the years 1 to 9998. That leaves a year to spare at each
// end of what a date can show, so a meeting can be shown at any offset.
pub type Day = Int where -719_162 <= it <= 2_932_531

pub fn date_of(day: Day) -> time.Date { time.Date.from_day_number(day) }

pub table Weekday | label: Str {
  mon             | "Mon"
  tue             | "Tue"
  wed             | "Wed"
  thu             | "Thu"
  fri             | "Fri"
  sat             | "Sat"
  sun             | "Sun"
}

// Day 0 was a Thursday.
pub fn Weekday.of(day: Int) -> Weekday { Weekday.all[(day + 3).floor_mod(7)] }

pub fn Weekday.plus(self, day_count: Int) -> Weekday {
  Weekday.all[(Int(self) + day_count).floor_mod(7)]
}

// Counts months from January of the year 0.
pub fn month_number(day: Day) -> Int {
  date = date_of(day)
  date.year * 12 + date.month - 1
}
