import ./samples { day }

fn dates(repeat: Repeat, from: Str, until: Str) -> Text {
  dates_of(Pattern.starting(repeat, day(from), day(until)))
}

fn dates_of(found: Pattern?) -> Text {
  pattern = found else return "none"
  pattern.days().map(each_day => "{date_of(each_day)}").join(" ")
}

test "a daily pattern includes both of its ends" {
  expect dates(:daily(3), "2028-02-26", "2028-03-03") == "2028-02-26 2028-02-29 2028-03-03"
}

test "weeks begin on Monday, and are counted from the first meeting" {
  expect dates(:weekly(2, [:mon, :sun]), "2027-01-06", "2027-02-01")
    == "2027-01-10 2027-01-18 2027-01-24 2027-02-01"
  expect dates(:weekly(2, [:tue]), "2027-01-06", "2027-01-31") == "2027-01-12 2027-01-26"
  expect dates(:weekly(2, [:wed]), "1969-12-15", "1970-01-15") == "1969-12-17 1969-12-31 1970-01-14"
}

test "a month that lacks the day has no meeting" {
  expect dates(:monthly(1, :day(31)), "2027-01-01", "2027-05-30") == "2027-01-31 2027-03-31"
  expect dates(:monthly(1, :nth(5, :fri)), "2027-01-01", "2027-06-30") == "2027-01-29 2027-04-30"
  expect dates(:monthly(12, :day(29)), "2096-02-01", "2104-12-31") == "2096-02-29 2104-02-29"
}

test "a monthly pattern can count from either end of the month" {
  expect dates(:monthly(1, :last_day), "2028-01-01", "2028-03-30") == "2028-01-31 2028-02-29"
  expect dates(:monthly(1, :last(:sun)), "2027-01-01", "2027-03-31")
    == "2027-01-31 2027-02-28 2027-03-28"
  expect dates(:monthly(3, :nth(2, :tue)), "2027-01-13", "2027-08-31")
    == "2027-02-09 2027-05-11 2027-08-10"
}

test "individual days count only between the pattern's ends" {
  listed: List<Day> = [day("2027-01-01"), day("2027-01-09"), day("2027-03-01")]
  expect dates(:individual(listed), "2027-01-02", "2027-03-01") == "2027-01-09 2027-03-01"
}

test "there's no pattern without a meeting" {
  expect dates(:weekly(1, [:mon]), "2027-01-05", "2027-01-10") == "none"
  expect dates(:daily(1), "2027-01-05", "2027-01-04") == "none"
}

test "patterns reach the first and last days that are allowed" {
  expect dates(:weekly(1, [:sun]), "0001-01-01", "0001-01-08") == "0001-01-07"
  expect dates(:monthly(1, :last_day), "9998-12-01", "9998-12-31") == "9998-12-31"
}

test "a new pattern with the same interval keeps to the same weeks, unless it's started afresh" {
  (from, until) = (day("2027-01-11"), day("2027-01-31"))
  whole = Pattern.starting(:weekly(2, [:tue]), day("2027-01-01"), until) else panic("empty")
  part = whole.between(from, until)
  expect dates_of(part.changed(:weekly(2, [:wed]), none, until)) == "2027-01-20"
  expect dates_of(part.changed(:weekly(2, [:wed]), from, until)) == "2027-01-13 2027-01-27"
  expect dates_of(part.changed(:weekly(2, [:wed]), none, day("2027-01-19"))) == "none"
}

test "weekdays agree with the standard library's" (any_day: Day) {
  expect Int(Weekday.of(any_day)) + 1 == date_of(any_day).weekday()
}

test "each way to pick a day of the month agrees with counting through it" (any_day: Day) {
  month = date_of(any_day).year_month()
  whole: List<Day> = month.first_day().through(month.last_day()).map(date => date.day_number())
  expect whole.filter(other => MonthDay.last_day.picks(other)) == whole.last_items(1)
  for weekday in Weekday.all {
    alike = whole.filter(other => date_of(other).weekday() == Int(weekday) + 1)
    expect whole.filter(other => MonthDay.last(weekday).picks(other)) == alike.last_items(1)
    for week in 1..=5 {
      expect whole.filter(other => MonthDay.nth(week, weekday).picks(other))
        == alike[week - 1..].first_items(1)
    }
  }
}
