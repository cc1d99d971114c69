// Gives a series a new time, length, title or pattern.
import ./arguments { Reschedule }
import ./clock
import ./days { Day }
import ./pairing
import ./series { Refusal, Series }

// Whatever the options leave out stays as it was.
pub fn rescheduled(was: Series, options: Reschedule) -> Series {
  var now = copy was
  now.revise(
    options.title else was.title,
    options.minutes else was.minutes,
    options.at?.time else was.schedule.at,
  )

  if options.every is some(argument) {
    current = was.schedule.pattern
    pattern = current.changed(argument.repeat, none, current.until) else fail Refusal.no_meetings
    now.repattern(pattern)
  }

  if options.carry {
    for slot, _ in was.exceptions {
      lost = Day.of(clock.local_day(slot, was.schedule.offset)) else continue
      gained = pairing.replacement(lost, was.schedule.pattern, now.schedule.pattern) else continue
      carry(edit now, was, lost, gained)
    }
  }

  now
}

// Hands the exception that's just been held on a lost day to the day that replaces it, unless that
// has one of its own. A change is compared with the series as it `was`, since the new time may be
// the very one that was chosen for it.
fn carry(edit now: Series, was: Series, lost: Day, gained: Day) {
  original = was.schedule.slot_on(lost)
  (held, slot) = (now.schedule.slot_on(lost), now.schedule.slot_on(gained))
  match (was.exceptions.get(original), now.exceptions.get(slot)) {
    (some(:canceled), none | some(:canceled)) => {
      _ = now.keep(held)
      now.cancel(slot)
    }
    (some(:changed(meeting)), none) => {
      now.drop(held)
      now.change(slot, meeting.following(was.usual_meeting(original), now.usual_meeting(slot)))
    }
    else => {}
  }
}
