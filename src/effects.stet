// What each command does, and when it's refused. `commands.run` is proved to match.
import ./arguments { Add, Change, Command, MeetingArgument, Repattern }
import ./clock { Instant }
import ./days { Day }
import ./pattern { Pattern }
import ./rules
import ./schedule { Schedule }
import ./series { Bounds, Series, Title, agree_on, differs_only_at }

pub spec fn is_allowed(command: Command, calendar: [Series]) -> Bool {
  if command is :add(_, options) { return first_pattern(options) is not none }
  id = rules.target_of(command) else return true
  1 <= id <= calendar.size and is_allowed_on(command, calendar[id - 1])
}

spec fn is_allowed_on(command: Command, series: Series) -> Bool {
  schedule = series.schedule
  match command {
    :add(_, _) | :show | :list(_) | :held => false
    :cancel(_, meeting) => slot_named(meeting, schedule) is some(slot) and schedule.has(slot)
    :change(_, meeting, options) => slot_named(meeting, schedule) is some(slot)
      and series.meeting_for(slot) is some(current)
      and (options.on is not none
        or Day.of(clock.local_day(current.start, schedule.offset)) is not none)
    :split(_, meeting) => day_named(meeting, schedule) is some(cut)
      and (any day: Day { day < cut and schedule.pattern.falls_on(day) })
      and (any day: Day { day >= cut and schedule.pattern.falls_on(day) })
    :restate(_, argument) => schedule.is_in_range_at(argument.offset)
    :repattern(_, options) => next_pattern(options, schedule.pattern) is some(pattern)
      and series.bounds.covers(Schedule { ..schedule, pattern })
    :reschedule(_, _) => true
    :keep(_, date) => schedule.held_slot_on(date.day) is some(slot) and series.can_keep(slot)
    :drop(_, date) => schedule.held_slot_on(date.day) is some(slot)
      and series.is_undecided(slot)
      and not series.is_canceled(slot)
  }
}

pub spec fn is_carried_out(command: Command, before: [Series], after: [Series]) -> Bool {
  if not (before.size <= after.size <= before.size + 1) { return false }
  added = after.get(before.size)
  if command is :add(title, options) {
    return added is some(series) and is_new(title, options, series)
  }

  id = rules.target_of(command) else return added is none
  1 <= id <= before.size and is_edited(command, before[id - 1], after[id - 1], added)
}

spec fn is_new(title: Title, options: Add, series: Series) -> Bool {
  series.title == title
    and series.minutes == options.minutes
    and series.schedule.at == options.at.time
    and series.schedule.offset == options.offset.offset
    and series.schedule.pattern == first_pattern(options)
    and series.bounds == Bounds {}
    and series.exceptions.is_empty()
}

// `added` is the series that the command put at the end of the calendar.
spec fn is_edited(command: Command, was: Series, now: Series, added: Series?) -> Bool {
  schedule = was.schedule
  if now.title != was.title or now.minutes != was.minutes { return false }
  if added is not none and command is not (:split(_, _) | :keep(_, _)) { return false }
  if now.bounds != was.bounds and command is not :split(_, _) { return false }
  if now.schedule != schedule
      and command is not (:split(_, _) | :restate(_, _) | :repattern(_, _)) {
    return false
  }

  match command {
    :add(_, _) | :show | :list(_) | :held => false
    :cancel(_, meeting) => slot_named(meeting, schedule) is some(slot)
      and now.is_canceled(slot)
      and differs_only_at(slot, was, now)
    :change(_, meeting, options) => slot_named(meeting, schedule) is some(slot)
      and is_changed(slot, options, was, now)
      and differs_only_at(slot, was, now)
    :split(_, meeting) => slot_named(meeting, schedule) is some(cut)
      and added is some(later)
      and is_split(cut, was, now, later)
      and is_part(was, now, Bounds { ..was.bounds, closes: cut })
      and is_part(was, later, Bounds { ..was.bounds, opens: cut })
    :restate(_, argument) => now.schedule.offset == argument.offset
      and every slot: Instant { agree_on(slot, was, now) }
    :repattern(_, options) => next_pattern(options, schedule.pattern) is some(pattern)
      and now.schedule == Schedule { ..schedule, pattern }
      and every slot: Instant { keeps_exception(slot, was, now) }
    :reschedule(_, _) => true
    :keep(_, date) =>
      schedule.held_slot_on(date.day) is some(slot) and is_kept(slot, was, now, added)
    :drop(_, date) => schedule.held_slot_on(date.day) is some(slot)
      and not now.exceptions.has(slot)
      and differs_only_at(slot, was, now)
  }
}

// Whatever the options leave out is as it was.
spec fn is_changed(slot: Instant, options: Change, was: Series, now: Series) -> Bool {
  (some(before), some(after)) = (was.meeting_for(slot), now.meeting_for(slot)) else return false
  offset = was.schedule.offset
  after.title == (options.title else before.title)
    and after.minutes == (options.minutes else before.minutes)
    and clock.local_day(after.start, offset)
      == (options.on?.day else clock.local_day(before.start, offset))
    and clock.local_time(after.start, offset)
      == (options.at?.time else clock.local_time(before.start, offset))
}

spec fn is_split(cut: Instant, whole: Series, earlier: Series, later: Series) -> Bool {
  every slot: Instant {
    if slot < cut {
      agree_on(slot, whole, earlier) and later.knows_nothing_of(slot)
    } else {
      agree_on(slot, whole, later) and earlier.knows_nothing_of(slot)
    }
  }
}

// A part has the whole's title, length and clock, and all of its room on one side of the cut.
spec fn is_part(whole: Series, piece: Series, bounds: Bounds) -> Bool {
  piece.title == whole.title
    and piece.minutes == whole.minutes
    and piece.schedule.at == whole.schedule.at
    and piece.schedule.offset == whole.schedule.offset
    and piece.bounds == bounds
}

// Whether a slot's exception is still there, and needs a decision if it has stopped fitting.
spec fn keeps_exception(slot: Instant, was: Series, now: Series) -> Bool {
  is_same = now.exceptions.get(slot) == was.exceptions.get(slot)
    or (now.is_canceled(slot) and was.is_canceled(slot))
  was_live = was.is_undecided(slot) or (was.exceptions.has(slot) and was.schedule.has(slot))
  is_same and if was_live { now.schedule.has(slot) or now.is_undecided(slot) }
}

spec fn is_kept(slot: Instant, was: Series, now: Series, added: Series?) -> Bool {
  now.is_canceled(slot)
    and not now.is_undecided(slot)
    and differs_only_at(slot, was, now)
    and match was.exceptions.get(slot) {
      some(:changed(meeting)) => added is some(single) and single.is_just(meeting)
      else => added is none
    }
}

spec fn first_pattern(options: Add) -> Pattern? {
  from = options.from.day
  match (options.every, options.until) {
    (some(argument), some(until)) => Pattern.starting(argument.repeat, from, until.day)
    else => Pattern.starting(:individual([from]), from, from)
  }
}

spec fn next_pattern(options: Repattern, current: Pattern) -> Pattern? {
  current.changed(options.every.repeat, options.from?.day, options.until?.day else current.until)
}

spec fn day_named(meeting: MeetingArgument, schedule: Schedule) -> Day? {
  match meeting {
    :number(number) => if number >= 1 { schedule.pattern.days().get(number - 1) } else { none }
    :day(day) => day
  }
}

spec fn slot_named(meeting: MeetingArgument, schedule: Schedule) -> Instant? {
  schedule.slot_on(try day_named(meeting, schedule))
}
