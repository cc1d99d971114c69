// Gives a series a new time, length, title or pattern.
import ./arguments { Reschedule }
import ./bounds { Bounds }
import ./clock { Instant }
import ./days { Day }
import ./effects
import ./pairing
import ./refusals { Refusal }
import ./rules
import ./series { Series }

// Whatever the options leave out stays as it was.
pub fn rescheduled(was: Series, options: Reschedule) -> Series {
  claim succeeds == effects.can_reschedule(options, was)
  claim if succeeds { effects.is_rescheduled(options, was, result) }

  // No canceled meeting comes back, no change is lost or doubled, and only a pattern alters days.
  spec shift = rules.shift_of(options, was)
  claim if succeeds { rules.revives_nothing(was, result, shift) }
  claim if succeeds { result.change_count() == was.change_count() }
  claim if succeeds and options.every is none { rules.meets_on_the_same_days(was, result, shift) }

  var now = copy was
  now.revise(
    options.title else was.title,
    options.minutes else was.minutes,
    options.at?.time else was.schedule.at,
  )

  if options.every is some(argument) {
    current = was.schedule.pattern
    pattern = current.changed(argument.repeat, none, current.until) else fail Refusal.no_meetings
    now.repattern(pattern)
  }

  if options.carry { carry_all(edit now, was) }
  now
}

// Keeps the occurrences before a day, and returns the rest as a new series that's rescheduled.
pub fn split_and_reschedule(edit series: Series, day: Day, options: Reschedule) -> Series {
  spec was = old series
  spec shift = rules.shift_of(options, was)
  claim succeeds == effects.can_reschedule_from(day, options, was)
  claim if fails { identical(series, was) }
  claim if succeeds {
    effects.is_rescheduled_from(day, options, was, series, result)
  }

  claim if succeeds { rules.revives_nothing(was, series, 0) }
  claim if succeeds { rules.revives_nothing(was, result, shift) }
  claim if succeeds {
    rules.takes_only_what_is_given_up(was, series, result, shift)
  }

  // It's a copy that's split, since the later part may yet be refused.
  var earlier = copy series
  later = earlier.split_off(day)

  // These steps carry what's known of the whole series over to its later part.
  spec pattern = was.schedule.pattern
  spec cut = was.schedule.slot_on(day)
  prove effects.is_part(was, earlier, Bounds { ..was.bounds, closes: cut })
  prove effects.is_part(was, later, Bounds { ..was.bounds, opens: cut })
  prove effects.is_split(cut, was, earlier, later)
  prove effects.can_split(day, was.schedule) and rules.shift_of(options, later) == shift
  prove identical(later.schedule.pattern, pattern.between(day, pattern.until))
  prove effects.can_reschedule(options, later) == effects.can_reschedule_from(day, options, was)

  made = rescheduled(later, options)
  series = earlier
  made
}

// `now` is what the series has become, with each exception still on its own day.
fn carry_all(edit now: Series, was: Series) {
  proved require now.schedule.offset == was.schedule.offset
  proved require every slot: Instant { effects.is_left_on_its_day(slot, was, now) }
  spec schedule = (old now).schedule
  claim succeeds
  claim every slot: Instant {
    if (old now).is_canceled(slot) { now.is_canceled(slot) }
  }

  claim now.change_count() == (old now).change_count()
  claim every lost: Day {
    if effects.heir_of(lost, was, schedule.pattern) is some(gained) {
      effects.is_carried(lost, gained, was, now)
    }
  }

  claim every slot: Instant {
    effects.is_left_on_its_day(slot, was, now)
      or any lost: Day { effects.takes_part(slot, lost, was, schedule) }
  }

  for original, _ in was.exceptions {
    invariant every lost: Day {
      if not _rest.has(was.schedule.slot_on(lost))
          and effects.heir_of(lost, was, schedule.pattern) is some(gained) {
        effects.is_carried(lost, gained, was, now)
      }
    }

    invariant every slot: Instant {
      effects.is_left_on_its_day(slot, was, now) or any lost: Day {
        not _rest.has(was.schedule.slot_on(lost)) and effects.takes_part(slot, lost, was, schedule)
      }
    }

    lost = Day.of(clock.local_day(original, was.schedule.offset)) else continue
    gained = pairing.replacement(lost, was.schedule.pattern, now.schedule.pattern) else continue

    // No earlier turn has touched either day, since no day replaces two others.
    prove original == was.schedule.slot_on(lost)
    prove every other: Day {
      if pairing.replacement(other, was.schedule.pattern, schedule.pattern) == gained {
        other == lost
      }
    } by {
      pairing.pairs_are_in_order(other, lost, was.schedule.pattern, schedule.pattern)
    }

    prove effects.is_left_on_its_day(schedule.slot_on(lost), was, now)
    prove effects.is_left_on_its_day(schedule.slot_on(gained), was, now)
    carry(edit now, was, lost, gained)
  }
}

// Hands the exception that's just been held on a lost day to the day that replaces it, unless that
// has one of its own. A change is compared with the series as it `was`, since the new time may be
// the very one that was chosen for it.
fn carry(edit now: Series, was: Series, lost: Day, gained: Day) {
  proved require now.schedule.offset == was.schedule.offset
  proved require pairing.replacement(lost, was.schedule.pattern, now.schedule.pattern) == gained
  proved require effects.is_left_on_its_day(now.schedule.slot_on(lost), was, now)
  proved require effects.is_left_on_its_day(now.schedule.slot_on(gained), was, now)
  claim succeeds
  claim every slot: Instant {
    if (old now).is_canceled(slot) { now.is_canceled(slot) }
  }

  claim now.change_count() == (old now).change_count()
  claim if effects.heir_of(lost, was, now.schedule.pattern) is none {
    identical(now, old now)
  } else {
    effects.is_carried(lost, gained, was, now)
  }

  claim every other: Instant {
    other == now.schedule.slot_on(lost)
      or other == now.schedule.slot_on(gained)
      or now.exceptions.get(other) == (old now).exceptions.get(other)
  }

  original = was.schedule.slot_on(lost)
  (held, slot) = (now.schedule.slot_on(lost), now.schedule.slot_on(gained))
  match (was.exceptions.get(original), now.exceptions.get(slot)) {
    (some(:canceled), none | some(:canceled)) => {
      _ = now.keep(held)
      now.cancel(slot)
    }
    (some(:changed(meeting)), none) => {
      now.drop(held)
      now.change(slot, meeting.following(was.usual_meeting(original), now.usual_meeting(slot)))
    }
    else => {}
  }
}
