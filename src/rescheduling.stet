// Gives a series a new time, length or title.
import ./arguments { Reschedule }
import ./series { Series }

// Whatever the options leave out stays as it was.
pub fn rescheduled(was: Series, options: Reschedule) -> Series {
  var now = copy was
  now.revise(
    options.title else was.title,
    options.minutes else was.minutes,
    options.at?.time else was.schedule.at,
  )
  now
}
