import ./samples { day, pattern_of }
import ./words

fn shifted_text(pattern: Pattern, shift: Shift) -> Text {
  moved = shifted(pattern, shift) else return "none"
  expect moved.days() == pattern.days().map(each_day => each_day + shift)
  words.repeat_text(moved.repeat)
}

test "daily and weekly patterns always shift, even across the start of a week" {
  expect shifted_text(pattern_of("3 days"), 2) == "every 3 days"
  expect shifted_text(pattern_of("2 weeks on Mon,Tue"), -1) == "every 2 weeks on Mon,Sun"
  expect shifted_text(pattern_of("3 weeks on Fri,Sun"), 1) == "every 3 weeks on Mon,Sat"
}

test "a monthly pattern stays monthly where one gives the same dates" {
  expect shifted_text(pattern_of("month on day 15"), -1) == "every month on day 14"
  expect shifted_text(pattern_of("3 months on day 1"), -1) == "every 3 months on the last day"
  expect shifted_text(pattern_of("month on the last day"), 2) == "every month on day 2"
  expect shifted_text(pattern_of("month on the 2nd Tue", until: "2027-03-31"), -1)
    == "every month on the 2nd Mon"
  expect shifted_text(pattern_of("month on day 31", until: "2027-07-31"), 1)
    == "every 2 months on day 1"
}

test "it keeps its interval, even where a longer one gives the same dates" {
  expect shifted_text(pattern_of("month on day 30", until: "2027-03-31"), 1)
    == "every month on day 31"
  expect shifted_text(pattern_of("3 months on day 15", until: "2027-03-31"), -1)
    == "every 3 months on day 14"
}

test "otherwise it becomes individual meetings up to its end" {
  // June 2027 begins on a Tuesday, so the day before its second Tuesday is its first Monday.
  expect shifted_text(pattern_of("month on the 2nd Tue"), -1) == "24 individual meetings"
  expect shifted_text(pattern_of("month on the last day"), -1) == "24 individual meetings"
  expect shifted_text(pattern_of("month on day 28"), 1) == "24 individual meetings"
  expect shifted_text(pattern_of("month on day 31"), -1) == "14 individual meetings"
}

test "shifting back gives the monthly pattern again" {
  phrase = each("month on the 2nd Tue", "2 months on the last Fri", "month on day 29")
  shift: Shift = each(-2, -1, 1, 2)
  moved = shifted(pattern_of(phrase), shift) else panic("out of range")
  expect shifted_text(moved, -shift) == "every {phrase}"
}

test "meetings are individual only if no monthly pattern at all gives them" {
  var month_days: List<MonthDay> = [:last_day]
  for number in 1..=31 { month_days.push(:day(number)) }
  for weekday in Weekday.all {
    month_days.push(:last(weekday))
    for week in 1..=5 { month_days.push(:nth(week, weekday)) }
  }

  repeat = Repeat.monthly(each(1, 2), month_days[each(0..month_days.size)])
  pattern = Pattern.starting(repeat, day("2027-01-01"), day("2027-07-31")) else return
  moved = shifted(pattern, each(-1, 1)) else panic("out of range")
  :individual(listed) = moved.repeat else return
  if listed.size == 1 { return }  // A single meeting is best left as it is.
  for month_day in month_days.filter(other => other.picks(listed[0])) {
    for interval in 1..=7 {
      expect Pattern { ..moved, repeat: :monthly(interval, month_day), anchor: listed[0] }.days()
        != listed
    }
  }
}

test "a pattern keeps its rhythm where its anchor can't shift" {
  phrase = each("day", "3 days", "2 weeks on Mon,Tue", "3 months on day 15")
  (anchor, shift): (Str, Shift) = each(("0001-01-01", -1), ("0001-01-01", -2), ("9998-12-31", 2))
  pattern = Pattern { ..pattern_of(phrase), anchor: day(anchor) }
  expect shifted_text(pattern, shift) == shifted_text(pattern_of(phrase), shift)
}

test "one whose rounds are too long for that becomes individual meetings" {
  repeat = Repeat.weekly(Int.max_value(), [:wed, :thu])
  pattern = Pattern.starting(repeat, day("0001-01-03"), day("2027-01-01")) else panic("no meetings")
  expect shifted_text(pattern, -1) == "2 individual meetings"
}

test "a pattern can't shift out of the years that are allowed" {
  expect shifted_text(pattern_of("day", until: "9998-12-31"), 1) == "none"
}
