import ./samples { apia, instant, pago_pago }

test "days, times and offsets read back" (day: Day, at: TimeOfDay, offset: Offset) {
  expect parse_day(day_text(day)["Mon ".size..]) == day
  expect parse_time(time_text(at)) == at
  expect parse_offset(offset_text(offset)) == offset
}

test "patterns read back" (repeat: Repeat) {
  if repeat is :individual(_) { return }  // Nobody types these.
  text = repeat_text(repeat)
  expect parse_repeat(text["every ".size..]) is some(parsed) and repeat_text(parsed) == text
}

test "an instant is shown on the clock that's asked for" {
  new_year = instant("2027-01-01T09:00:00+13:00")
  expect instant_text(new_year, apia) == "Fri 2027-01-01 09:00 +13:00"
  expect instant_text(new_year, pago_pago) == "Thu 2026-12-31 09:00 -11:00"
  expect instant_text(new_year, -30) == "Thu 2026-12-31 19:30 -00:30"
}

test "each form of pattern" {
  expect parse_repeat("day") == :daily(1)
  expect parse_repeat("2 Weeks on THU, tue,thu") == :weekly(2, [:tue, :thu])
  expect parse_repeat("month on day 31") == :monthly(1, :day(31))
  expect parse_repeat("month on the last day") == :monthly(1, :last_day)
  expect parse_repeat("3 months on the 2nd Tue") == :monthly(3, :nth(2, :tue))
  expect parse_repeat("month on the last Fri") == :monthly(1, :last(:fri))
}

test "what isn't a pattern is refused" {
  expect parse_repeat(each("", "2", "0 days", "-1 days", "99999999999999999999 days")) is none
  expect parse_repeat(each("week", "week on ,", "week on tue,someday", "day on tue")) is none
  expect parse_repeat(each("month on", "month on day 32", "month on the 6th tue")) is none
}

test "what isn't a day, a time or an offset is refused" {
  expect parse_day(each("2027-02-29", "0000-12-31", "9999-01-01", "2027-1-5")) is none
  expect parse_time(each("24:00", "09:60", "9:00", "09:00:30")) is none
  expect parse_offset(each("13:00", "+24:00", "+13", "+-1:00")) is none
}
