// How people write days, times, offsets and patterns. Each parser reads what its printer writes.
import time
import ./clock { Instant, Offset, TimeOfDay }
import ./days { Day, Weekday }
import ./pattern { DayOfMonth, Interval, MonthDay, Repeat }

const ordinals: [Str; 5] = ["1st", "2nd", "3rd", "4th", "5th"]

pub fn parse_any_day(text: Str) -> time.DayNumber? { (try time.Date.parse(text)).day_number() }

pub fn parse_day(text: Str) -> Day? { Day.of(try parse_any_day(text)) }

pub fn day_text(day: time.DayNumber) -> Text {
  "{Weekday.of(day).label} {time.Date.from_day_number(day)}"
}

pub fn parse_time(text: Str) -> TimeOfDay? {
  if text.size != "HH:MM".size { return none }
  parsed = try time.TimeOfDay.parse(text)
  parsed.hour * 60 + parsed.minute
}

pub fn time_text(at: TimeOfDay) -> Text { "{(at / 60).zero_pad(2)}:{(at % 60).zero_pad(2)}" }

pub fn parse_offset(text: Str) -> Offset? {
  if text.strip_prefix("+") is some(east) { return try parse_time(east) }
  west = try parse_time(try text.strip_prefix("-"))
  0 - west
}

pub fn offset_text(offset: Offset) -> Text {
  if offset < 0 { "-{time_text(-offset)}" } else { "+{time_text(offset)}" }
}

pub fn instant_text(moment: Instant, offset: Offset) -> Text {
  day = clock.local_day(moment, offset)
  "{day_text(day)} {time_text(clock.local_time(moment, offset))} {offset_text(offset)}"
}

// Reads what follows "every", as in "day", "2 weeks on Tue,Thu" or "month on the last Fri".
pub fn parse_repeat(text: Str) -> Repeat? {
  phrase = text.lower_ascii().replace(",", " ")
  words = phrase.words().list()
  first = try words.first()
  if first.to_int() is some(count) { return parse_unit(try Interval.of(count), words[1..]) }
  parse_unit(1, words)
}

fn parse_unit(interval: Interval, words: [Str]) -> Repeat? {
  match words {
    ["day" | "days"] => :daily(interval)
    ["week" | "weeks", "on", _, ..] => :weekly(interval, try parse_weekdays(words[2..]))
    ["month" | "months", "on", ..] => :monthly(interval, try parse_month_day(words[2..]))
    else => none
  }
}

fn parse_weekdays(names: [Str]) -> List<Weekday>? {
  if names.any(name => Weekday.from_name(name) is none) { return none }
  Weekday.all.filter(weekday => names.has(weekday.name))
}

fn parse_month_day(words: [Str]) -> MonthDay? {
  match words {
    ["day", number] => :day(try DayOfMonth.of(try number.to_int()))
    ["the", "last", "day"] => :last_day
    ["the", "last", name] => :last(try Weekday.from_name(name))
    ["the", ordinal, name] => :nth(1 + (try ordinals.find(ordinal)), try Weekday.from_name(name))
    else => none
  }
}

pub fn repeat_text(repeat: Repeat) -> Text {
  match repeat {
    :daily(interval) => every_text(interval, "day")
    :weekly(interval, weekdays) => "{every_text(interval, "week")} on {weekdays_text(weekdays)}"
    :monthly(interval, month_day) =>
      "{every_text(interval, "month")} on {month_day_text(month_day)}"
    :individual(listed) => listed.size.with_noun("individual meeting")
  }
}

fn every_text(interval: Interval, unit: Str) -> Text {
  if interval == 1 { "every {unit}" } else { "every {interval} {unit}s" }
}

fn weekdays_text(weekdays: [Weekday]) -> Text {
  Weekday.all.filter(weekday => weekdays.has(weekday)).map(weekday => weekday.label).join(",")
}

fn month_day_text(month_day: MonthDay) -> Text {
  match month_day {
    :day(number) => "day {number}"
    :last_day => "the last day"
    :nth(week, weekday) => "the {ordinals[week - 1]} {weekday.label}"
    :last(weekday) => "the last {weekday.label}"
  }
}
