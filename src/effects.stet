// What each command does, and when it's refused. `commands.run` is proved to match.
import ./arguments { Add, Change, Command, MeetingArgument, Repattern, Reschedule }
import ./bounds { Bounds }
import ./clock { Instant }
import ./days { Day }
import ./pairing
import ./pattern { Pattern }
import ./rules
import ./schedule { Schedule }
import ./series { Series, agree_on, differs_only_at, is_handed_on }
import ./titles { Title }

pub spec fn is_allowed(command: Command, calendar: [Series]) -> Bool {
  if command is :add(_, options) { return first_pattern(options) is not none }
  id = rules.target_of(command) else return true
  1 <= id <= calendar.size and is_allowed_on(command, calendar[id - 1])
}

spec fn is_allowed_on(command: Command, series: Series) -> Bool {
  schedule = series.schedule
  match command {
    :add(_, _) | :show | :list(_) | :held => false
    :cancel(_, meeting) => not is_ambiguous(meeting, series)
      and slot_named(meeting, schedule) is some(slot)
      and schedule.has(slot)
    :change(_, meeting, options) => not is_ambiguous(meeting, series)
      and slot_named(meeting, schedule) is some(slot)
      and series.meeting_for(slot) is some(current)
      and (options.on is not none
        or Day.of(clock.local_day(current.start, schedule.offset)) is not none)
    :split(_, meeting) => day_named(meeting, schedule) is some(cut) and can_split(cut, schedule)
    :restate(_, argument) => schedule.is_in_range_at(argument.offset)
    :repattern(_, options) => next_pattern(options, schedule.pattern) is some(pattern)
      and series.bounds.covers(Schedule { ..schedule, pattern })
    :reschedule(_, options) => match options.starting {
      none => can_reschedule(options, series)
      some(meeting) =>
        day_named(meeting, schedule) is some(cut) and can_reschedule_from(cut, options, series)
    }
    :end(_, meeting) => day_named(meeting, schedule) is some(last)
      and last <= schedule.pattern.until
      and any day: Day { day <= last and schedule.pattern.falls_on(day) }
    :keep(_, date) => schedule.held_slot_on(date.day) is some(slot) and series.can_keep(slot)
    :drop(_, date) => schedule.held_slot_on(date.day) is some(slot)
      and series.is_held(slot)
      and not series.is_canceled(slot)
  }
}

// Whether it's a date on which the meeting of another day's occurrence starts.
spec fn is_ambiguous(meeting: MeetingArgument, series: Series) -> Bool {
  offset = series.schedule.offset
  meeting is :day(day) and any slot: Instant {
    series.meeting_for(slot) is some(moved)
      and clock.local_day(moved.start, offset) == day
      and clock.local_day(slot, offset) != day
  }
}

pub spec fn can_split(cut: Day, schedule: Schedule) -> Bool {
  (any day: Day { day < cut and schedule.pattern.falls_on(day) })
    and (any day: Day { day >= cut and schedule.pattern.falls_on(day) })
}

pub spec fn can_reschedule(options: Reschedule, series: Series) -> Bool {
  rescheduled_pattern(options, series.schedule.pattern) is not none
    and series.can_shift(rules.shift_of(options, series))
}

// The same for the later part of a split.
pub spec fn can_reschedule_from(day: Day, options: Reschedule, series: Series) -> Bool {
  opaque
  (pattern, cut) = (series.schedule.pattern, series.schedule.slot_on(day))
  shift = rules.shift_of(options, series)
  can_split(day, series.schedule)
    and rescheduled_pattern(options, pattern.between(day, pattern.until)) is not none
    and Bounds { ..series.bounds, opens: cut }.can_shift(shift)
    and every slot, _ in series.exceptions { slot < cut or Instant.of(slot + shift) is not none }
}

pub spec fn is_carried_out(command: Command, before: [Series], after: [Series]) -> Bool {
  if not (before.size <= after.size <= before.size + 1) { return false }
  added = after.get(before.size)
  if command is :add(title, options) {
    return added is some(series) and is_new(title, options, series)
  }

  id = rules.target_of(command) else return added is none
  1 <= id <= before.size and is_edited(command, before[id - 1], after[id - 1], added)
}

spec fn is_new(title: Title, options: Add, series: Series) -> Bool {
  series.title == title
    and series.minutes == options.minutes
    and series.schedule.at == options.at.time
    and series.schedule.offset == options.offset.offset
    and series.schedule.pattern == first_pattern(options)
    and series.bounds == Bounds {}
    and series.exceptions.is_empty()
}

// Each arm says all that its command may alter. `added` is the series that the command put at the
// end of the calendar.
spec fn is_edited(command: Command, was: Series, now: Series, added: Series?) -> Bool {
  schedule = was.schedule
  match command {
    :add(_, _) | :show | :list(_) | :held => false
    :cancel(_, meeting) => slot_named(meeting, schedule) is some(slot)
      and alters_only_exception_at(slot, was, now)
      and now.is_canceled(slot)
      and added is none
    :change(_, meeting, options) => slot_named(meeting, schedule) is some(slot)
      and alters_only_exception_at(slot, was, now)
      and is_changed(slot, options, was, now)
      and added is none
    :split(_, meeting) => slot_named(meeting, schedule) is some(cut)
      and added is some(later)
      and is_split(cut, was, now, later)
      and is_part(was, now, Bounds { ..was.bounds, closes: cut })
      and is_part(was, later, Bounds { ..was.bounds, opens: cut })
    :restate(_, argument) => alters_only_schedule_and_exceptions(was, now)
      and now.schedule.offset == argument.offset
      and (every slot: Instant { agree_on(slot, was, now) })
      and added is none
    :repattern(_, options) => next_pattern(options, schedule.pattern) is some(pattern)
      and alters_only_schedule_and_exceptions(was, now)
      and now.schedule == Schedule { ..schedule, pattern }
      and (every slot: Instant { preserves_exception(slot, was, now) })
      and added is none
    :reschedule(_, options) => match options.starting {
      none => is_rescheduled(options, was, now) and added is none
      some(meeting) => day_named(meeting, schedule) is some(day)
        and added is some(later)
        and is_rescheduled_from(day, options, was, now, later)
    }
    :end(_, meeting) => day_named(meeting, schedule) is some(last)
      and alters_only_schedule_and_exceptions(was, now)
      and is_ended(last, was, now)
      and added is none
    :keep(_, date) => schedule.held_slot_on(date.day) is some(slot)
      and alters_only_exception_at(slot, was, now)
      and is_kept(slot, was, now, added)
    :drop(_, date) => schedule.held_slot_on(date.day) is some(slot)
      and alters_only_exception_at(slot, was, now)
      and not now.exceptions.has(slot)
      and added is none
  }
}

spec fn alters_only_schedule_and_exceptions(was: Series, now: Series) -> Bool {
  now.title == was.title and now.minutes == was.minutes and now.bounds == was.bounds
}

spec fn alters_only_exception_at(slot: Instant, was: Series, now: Series) -> Bool {
  alters_only_schedule_and_exceptions(was, now)
    and now.schedule == was.schedule
    and differs_only_at(slot, was, now)
}

// Whatever the options leave out is as it was.
spec fn is_changed(slot: Instant, options: Change, was: Series, now: Series) -> Bool {
  (some(before), some(after)) = (was.meeting_for(slot), now.meeting_for(slot)) else return false
  offset = was.schedule.offset
  after.title == (options.title else before.title)
    and after.minutes == (options.minutes else before.minutes)
    and clock.local_day(after.start, offset)
      == (options.on?.day else clock.local_day(before.start, offset))
    and clock.local_time(after.start, offset)
      == (options.at?.time else clock.local_time(before.start, offset))
}

pub spec fn is_split(cut: Instant, whole: Series, earlier: Series, later: Series) -> Bool {
  every slot: Instant {
    if slot < cut {
      agree_on(slot, whole, earlier) and later.knows_nothing_of(slot)
    } else {
      agree_on(slot, whole, later) and earlier.knows_nothing_of(slot)
    }
  }
}

// A part has the whole's title, length and clock, and all of its room on one side of the cut.
pub spec fn is_part(whole: Series, piece: Series, bounds: Bounds) -> Bool {
  piece.title == whole.title
    and piece.minutes == whole.minutes
    and piece.schedule.at == whole.schedule.at
    and piece.schedule.offset == whole.schedule.offset
    and piece.bounds == bounds
}

// Whether a slot's exception is still there, and needs a decision if it has stopped fitting.
spec fn preserves_exception(slot: Instant, was: Series, now: Series) -> Bool {
  is_same = now.exceptions.get(slot) == was.exceptions.get(slot)
    or (now.is_canceled(slot) and was.is_canceled(slot))
  was_live = was.is_held(slot) or (was.exceptions.has(slot) and was.schedule.has(slot))
  is_same and if was_live { now.schedule.has(slot) or now.is_held(slot) }
}

// The series is split as by `split`, and only the later part is rescheduled.
pub spec fn is_rescheduled_from(
  day: Day,
  options: Reschedule,
  was: Series,
  now: Series,
  made: Series,
) -> Bool {
  opaque
  (pattern, cut) = (was.schedule.pattern, was.schedule.slot_on(day))
  is_part(was, now, Bounds { ..was.bounds, closes: cut }) and any later: Series {
    is_split(cut, was, now, later)
      and is_part(was, later, Bounds { ..was.bounds, opens: cut })
      and later.schedule.pattern == pattern.between(day, pattern.until)
      and is_rescheduled(options, later, made)
  }
}

pub spec fn is_rescheduled(options: Reschedule, was: Series, now: Series) -> Bool {
  opaque
  now.title == (options.title else was.title)
    and now.minutes == (options.minutes else was.minutes)
    and now.schedule.at == (options.at?.time else was.schedule.at)
    and now.schedule.offset == was.schedule.offset
    and now.schedule.pattern == rescheduled_pattern(options, was.schedule.pattern)
    and was.bounds.is_shifted_to(now.bounds, rules.shift_of(options, was))
    and (every lost: Day {
      if options.carry and heir_of(lost, was, now.schedule.pattern) is some(gained) {
        is_carried(lost, gained, was, now)
      }
    })
    and every slot: Instant {
      is_left_on_its_day(slot, was, now)
        or (options.carry and any lost: Day { takes_part(slot, lost, was, now.schedule) })
    }
}

// Returns the day to which --carry hands a day's exception, if it has one and that day is free.
pub spec fn heir_of(lost: Day, was: Series, pattern: Pattern) -> Day? {
  gained = try pairing.replacement(lost, was.schedule.pattern, pattern)
  (from, to) = (was.schedule.slot_on(lost), was.schedule.slot_on(gained))
  is_free = not was.exceptions.has(to) or (was.is_canceled(from) and was.is_canceled(to))
  if was.exceptions.has(from) and is_free { gained } else { none }
}

// Whether --carry hands the lost day's exception from or to this slot of the new schedule.
pub spec fn takes_part(slot: Instant, lost: Day, was: Series, schedule: Schedule) -> Bool {
  heir_of(lost, was, schedule.pattern) is some(gained)
    and (slot == schedule.slot_on(lost) or slot == schedule.slot_on(gained))
}

// The new day has the exception. The old day stays canceled, or else is left with nothing.
pub spec fn is_carried(lost: Day, gained: Day, was: Series, now: Series) -> Bool {
  (from, to) = (was.schedule.slot_on(lost), now.schedule.slot_on(gained))
  left = now.exceptions.get(now.schedule.slot_on(lost))
  is_handed_on(was, from, now.exceptions.get(to), now.usual_meeting(to))
    and if was.is_canceled(from) { left is some(:settled) } else { left is none }
}

// Whether a slot has the exception that its day had, or the same lack of one. A cancellation that
// was kept applies again if its day is back.
pub spec fn is_left_on_its_day(slot: Instant, was: Series, now: Series) -> Bool {
  moment = slot - (now.schedule.at - was.schedule.at)
  if Instant.of(moment) is some(before)
      and was.exceptions.get(before) is some(:settled)
      and now.schedule.has(slot) {
    return now.exceptions.get(slot) is some(:canceled)
  }

  is_handed_on(was, moment, now.exceptions.get(slot), now.usual_meeting(slot))
}

// Up to the last day, nothing changes. After it there's no occurrence, each cancellation has been
// decided about, and each change needs a decision.
pub spec fn is_ended(last: Day, was: Series, now: Series) -> Bool {
  opaque
  pattern = was.schedule.pattern
  now.schedule == Schedule { ..was.schedule, pattern: pattern.between(pattern.from, last) }
    and every slot: Instant {
      if clock.local_day(slot, was.schedule.offset) <= last {
        agree_on(slot, was, now)
      } else {
        not now.schedule.has(slot) and match was.exceptions.get(slot) {
          none => not now.exceptions.has(slot)
          some(:canceled | :settled) => now.is_canceled(slot) and not now.is_held(slot)
          some(change) => now.exceptions.get(slot) == change and now.is_held(slot)
        }
      }
    }
}

// The slot is settled, and a changed meeting has become a series of its own.
spec fn is_kept(slot: Instant, was: Series, now: Series, added: Series?) -> Bool {
  now.is_canceled(slot) and not now.is_held(slot) and match was.exceptions.get(slot) {
    some(:changed(meeting)) => added is some(single) and single.is_just(meeting)
    else => added is none
  }
}

spec fn first_pattern(options: Add) -> Pattern? {
  from = options.from.day
  match (options.every, options.until) {
    (some(argument), some(until)) => Pattern.starting(argument.repeat, from, until.day)
    else => Pattern.starting(:individual([from]), from, from)
  }
}

spec fn next_pattern(options: Repattern, current: Pattern) -> Pattern? {
  current.changed(options.every.repeat, options.from?.day, options.until?.day else current.until)
}

spec fn rescheduled_pattern(options: Reschedule, current: Pattern) -> Pattern? {
  every = options.every else return current
  next_pattern(Repattern { every, from: none, until: none }, current)
}

pub spec fn day_named(meeting: MeetingArgument, schedule: Schedule) -> Day? {
  match meeting {
    :number(number) => if number >= 1 { schedule.pattern.days().get(number - 1) } else { none }
    :day(day) => day
  }
}

spec fn slot_named(meeting: MeetingArgument, schedule: Schedule) -> Instant? {
  schedule.slot_on(try day_named(meeting, schedule))
}
