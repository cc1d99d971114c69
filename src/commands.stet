// Carries out a command on a calendar in memory. A series' number is its position, from 1.
import ./arguments { Add, Command }
import ./pattern { Pattern }
import ./report
import ./schedule { Schedule }
import ./series { Refusal, Series, Title }

// Returns what to print. After a failure, the calendar mustn't be saved.
pub fn run(edit calendar: List<Series>, command: Command) -> Text {
  match command {
    :add(title, options) => append(edit calendar, new_series(title, options))
    :show => report.calendar_text(calendar)
    :list(options) => report.agenda_text(calendar, options)
  }
}

fn append(edit calendar: List<Series>, take series: Series) -> Text {
  text = report.series_text(calendar.size + 1, series)
  calendar.push(series)
  text
}

fn new_series(title: Title, options: Add) -> Series {
  from = options.from.day
  repeat = options.every?.repeat else :individual([from])
  pattern =
    Pattern.starting(repeat, from, options.until?.day else from) else fail Refusal.no_meetings
  schedule = Schedule { pattern, at: options.at.time, offset: options.offset.offset }
  Series(title, options.minutes, schedule)
}
