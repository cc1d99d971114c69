// Gives a series a new time, length, title or pattern.
import ./arguments { Reschedule }
import ./series { Refusal, Series }

// Whatever the options leave out stays as it was.
pub fn rescheduled(was: Series, options: Reschedule) -> Series {
  var now = copy was
  now.revise(
    options.title else was.title,
    options.minutes else was.minutes,
    options.at?.time else was.schedule.at,
  )

  if options.every is some(argument) {
    current = was.schedule.pattern
    pattern = current.changed(argument.repeat, none, current.until) else fail Refusal.no_meetings
    now.repattern(pattern)
  }

  now
}
