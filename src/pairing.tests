import ./samples { pattern_of }
import ./shifting

// Lists each day of the month that's replaced, with the one that replaces it.
fn pairs(was: Pattern, now: Pattern) -> List<(Int, Int)> {
  was.days().filter_map(lost => (date_of(lost).day, date_of(try replacement(lost, was, now)).day))
}

// This month begins on a Tuesday, and ends on a Wednesday.
fn june(phrase: Str) -> Pattern { pattern_of(phrase, "2027-06-01", "2027-06-30") }

test "lost and gained days pair off in order, and days in both patterns take no part" {
  expect pairs(june("week on Tue"), june("week on Wed"))
    == [(1, 2), (8, 9), (15, 16), (22, 23), (29, 30)]
  expect pairs(june("2 weeks on Tue,Wed,Thu"), june("2 weeks on Wed,Fri,Sun"))
    == [(1, 4), (3, 6), (15, 18), (17, 20)]
}

test "a week that loses more or fewer days than it gains has no pairs" {
  expect pairs(june("week on Tue"), june("week on Mon")) == [(8, 7), (15, 14), (22, 21), (29, 28)]
  expect pairs(june("week on Tue"), june("2 weeks on Wed")) == [(1, 2), (15, 16), (29, 30)]
  expect pairs(june("week on Tue"), june("week on Wed,Fri")) == [(29, 30)]
  expect pairs(june("week on Wed,Fri"), june("week on Tue")) == [(30, 29)]
}

test "the new pattern says whether days pair off by week or by month" {
  expect pairs(june("month on day 1"), june("month on the last day")) == [(1, 30)]
  expect pairs(june("month on the last day"), june("month on day 1")) == [(30, 1)]
  expect pairs(june("month on day 15"), june("week on Fri")) == [(15, 18)]
  expect pairs(june("week on Fri"), june("month on day 15")).is_empty()
}

test "weeks begin on Monday, unless the pattern keeps a start that a restate moved" {
  expect pairs(june("week on Sun"), june("week on Mon")) == [(13, 7), (20, 14), (27, 21)]

  sundays = shifting.shifted(june("week on Mon"), -1) else panic("out of range")
  mondays = sundays.changed(:weekly(1, [:mon]), none, sundays.until) else panic("no meetings")
  expect pairs(sundays, mondays) == [(6, 7), (13, 14), (20, 21), (27, 28)]
}

test "days pair off in the last week of the year 9998" {
  (from, until) = ("9998-12-28", "9998-12-31")
  expect pairs(pattern_of("week on Mon", from, until), pattern_of("week on Thu", from, until))
    == [(28, 31)]
}
