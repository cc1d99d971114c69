// The command line. The comments beside its cases and fields are the text of --help.
import cli
import system
import time
import ./clock { Offset, TimeOfDay }
import ./days { Day }
import ./pattern { Repeat }
import ./series { Minutes }
import ./titles { Title }
import ./words

// Edits a binary calendar of repeating meetings, and keeps each exception on the right day.
pub data Arguments { calendar: cli.File, command: Command }

pub type Command =
  | add(title: Title, Add)  // add a series, and make the calendar if it's new
  | show  // print each series with its exceptions
  | list(Listing)  // print the meetings that take place, in order of time
  | cancel(series: Int, meeting: MeetingArgument)  // cancel a meeting, given its number or its date
  | change(series: Int, meeting: MeetingArgument, Change)  // move, lengthen or retitle a meeting
  | split(series: Int, meeting: MeetingArgument)  // start a new series at this number or date
  // put a series on another clock, at the same instants
  | restate(series: Int, offset: OffsetArgument)
  | repattern(series: Int, Repattern)    // change the days on which a series meets
  | reschedule(series: Int, Reschedule)  // give a series a new time, length, title or days
  // end a series on this number or date, clear later cancellations and hold later changes
  | end(series: Int, meeting: MeetingArgument)
  | held  // print the exceptions that no longer fit, and need a decision
  // accept a held exception, so a change becomes its own series
  | keep(series: Int, date: HeldDayArgument)
  | drop(series: Int, date: HeldDayArgument)  // forget a held change

pub fn Command.only_reads(self) -> Bool { self is :show | :list(_) | :held }

pub data Add {
  from: DayArgument,       // the first day that may have a meeting
  at: TimeArgument,        // when each meeting starts
  offset: OffsetArgument,  // the clock's offset from UTC, such as +13:00
  minutes: Minutes = 60,   // how long each meeting lasts
  every: RepeatArgument?,  // such as "2 weeks on Tue,Thu". Leave it out for a single meeting
  until: DayArgument?,     // the last day that may have a meeting
} where (every is none) == (until is none), "--every and --until go together"

pub data Listing {
  offset: OffsetArgument?,  // the clock to show. Leave it out for each series' own
  from: DayArgument?,       // the first day to show
  until: DayArgument?,      // the last day to show
}

pub data Change {
  on: DayArgument?,   // its new day, on the series' clock
  at: TimeArgument?,  // its new time, on the series' clock
  minutes: Minutes?,  // its new length
  title: Title?,      // its new title
}
  where on is not none or at is not none or minutes is not none or title is not none,
    "give --on, --at, --minutes or --title"

pub data Repattern {
  every: RepeatArgument,  // the new pattern
  from: DayArgument?,     // a new first day
  until: DayArgument?,    // a new last day
}

pub data Reschedule {
  starting: MeetingArgument?,  // split the series here first, and reschedule only the new one
  at: TimeArgument?,           // its new time, on the series' clock
  minutes: Minutes?,           // its new length
  title: Title?,               // its new title
  every: RepeatArgument?,      // its new pattern
  carry: Bool,                 // hand each exception to the meeting that replaces its own
}
  where at is not none or minutes is not none or title is not none or every is not none,
    "give --at, --minutes, --title or --every",
    not carry or every?.repeat is some(:weekly(_, _) | :monthly(_, _)),
    "--carry needs a weekly or monthly --every"

pub Arguments is cli.Cli { calendar as "CALENDAR", command as "COMMAND" }

Listing is cli.Cli {
  offset as "--offset OFFSET", from as "--from DATE", until as "--until DATE"
}

Change is cli.Cli { on as "--on DATE", at as "--at HH:MM" }

Repattern is cli.Cli {
  every as "--every PATTERN", from as "--from DATE", until as "--until DATE"
}

Reschedule is cli.Cli {
  starting as "--starting MEETING"
  at as "--at HH:MM"
  title as "--title TITLE"
  every as "--every PATTERN"
}

Add is cli.Cli {
  from as "--from DATE"
  at as "--at HH:MM"
  offset as "--offset OFFSET"
  every as "--every PATTERN"
  until as "--until DATE"
}

pub data DayArgument { day: Day }
pub data TimeArgument { time: TimeOfDay }
pub data OffsetArgument { offset: Offset }
pub data RepeatArgument { repeat: Repeat }

// This is wider than a Day, since a restate can carry a held exception into the year 0000 or 9999.
pub data HeldDayArgument { day: time.DayNumber }

// A date here is the one that the pattern gives, even if the meeting has been moved.
pub type MeetingArgument = number(Int) | day(Day)

pub DayArgument is Shown, FromText {
  misfit = "has to be a date such as 2027-03-01, in the years 0001 to 9998"
  fn text(self) -> Text { "{days.date_of(@day)}" }
  fn read(text: Str) -> DayArgument? { DayArgument { day: try words.parse_day(text) } }
}

pub HeldDayArgument is Shown, FromText {
  misfit = "has to be a date such as 2027-03-01"
  fn text(self) -> Text { "{time.Date.from_day_number(@day)}" }
  fn read(text: Str) -> HeldDayArgument? { HeldDayArgument { day: try words.parse_any_day(text) } }
}

pub TimeArgument is Shown, FromText {
  misfit = "has to be a time such as 09:00"
  fn text(self) -> Text { words.time_text(@time) }
  fn read(text: Str) -> TimeArgument? { TimeArgument { time: try words.parse_time(text) } }
}

pub OffsetArgument is Shown, FromText {
  misfit = "has to be an offset such as +13:00 or -11:00"
  fn text(self) -> Text { words.offset_text(@offset) }
  fn read(text: Str) -> OffsetArgument? { OffsetArgument { offset: try words.parse_offset(text) } }
}

pub RepeatArgument is Shown, FromText {
  misfit = "has to be a pattern such as '3 days', 'week on Tue,Thu', 'month on day 15', 'month on the last day' or '2 months on the 2nd Tue'"
  fn text(self) -> Text { words.repeat_text(@repeat).trim_prefix("every ") }
  fn read(text: Str) -> RepeatArgument? { RepeatArgument { repeat: try words.parse_repeat(text) } }
}

pub MeetingArgument is Shown, FromText {
  misfit = "has to be an occurrence number, or a date such as 2027-03-01"

  fn text(self) -> Text {
    match self {
      :number(number) => "{number}"
      :day(day) => "{days.date_of(day)}"
    }
  }

  fn read(text: Str) -> MeetingArgument? {
    if text.to_int() is some(number) { :number(number) } else { :day(try words.parse_day(text)) }
  }
}

// A type's message is the same for every value, so this finds a refused title among the arguments,
// and says what it can't contain. Any other error stays as it is, as does a blank title's.
pub fn explained(error: cli.Error, arguments: [Text]) -> cli.Error {
  (:invalid, some(position)) = (error.reason, error.position) else return error
  title = match error.name.unquoted()[..] {
    "TITLE" => arguments[position][..]
    "--title" => arguments[position].trim_prefix("--title=")
    else => return error
  }

  if title.is_blank() { return error }
  name = titles.first_unacceptable(title) else return error
  cli.invalid("splitter", "{error.name}: can't contain {system.unquoted_line(name)}")
}
