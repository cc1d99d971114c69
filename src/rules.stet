// The rules of NOTES.md, as they apply to a whole calendar. `commands.run` is proved to obey them.
import ./arguments { Command, Reschedule }
import ./clock { Instant }
import ./days { Day }
import ./series { Exception, Meeting, Series }

pub spec fn are_obeyed(command: Command, before: [Series], after: [Series]) -> Bool {
  if not touches_only(target_of(command), before, after) { return false }
  if command is :split(_, _) | :restate(_, _) {
    if not (have_same_meetings(before, after) and have_same_exceptions(before, after)) {
      return false
    }
  }

  if command is :cancel(id, :day(day)) | :change(id, :day(day), _) {
    if not (1 <= id <= before.size) { return false }
    if not alters_no_other_meeting(day, before[id - 1], after[id - 1]) { return false }
  }

  if target_of(command) is some(id) and before.size < after.size {
    if not (1 <= id <= before.size) { return false }
    (was, made) = (before[id - 1], after[before.size])
    shift = if command is :reschedule(_, options) { shift_of(options, was) } else { 0 }
    if not takes_only_what_is_given_up(was, after[id - 1], made, shift) { return false }
  }

  if command is :reschedule(id, options) {
    index = if options.starting is none { id - 1 } else { before.size }
    return 1 <= id <= before.size
      and index < after.size
      and (options.starting is none or revives_nothing(before[id - 1], after[id - 1], 0))
      and revives_nothing(before[id - 1], after[index], shift_of(options, before[id - 1]))
  }

  // A canceled meeting comes back neither in its own series nor in a part that's split from it.
  (every i in 0..before.size { revives_nothing(before[i], after[i], 0) })
    and if command is :split(id, _) {
      1 <= id <= before.size < after.size and revives_nothing(before[id - 1], after[before.size], 0)
    }
}

// Returns the number of the series that a command edits.
pub spec fn target_of(command: Command) -> Int? {
  match command {
    :add(_, _) | :show | :list(_) | :held => none
    :cancel(id, _) | :change(id, _, _) | :split(id, _) | :restate(id, _) => id
    :repattern(id, _) | :reschedule(id, _) | :end(id, _) | :keep(id, _) | :drop(id, _) => id
  }
}

// Returns how much later in its day a reschedule puts each slot of a series.
pub spec fn shift_of(options: Reschedule, series: Series) -> Int {
  if options.at is some(at) { at.time - series.schedule.at } else { 0 }
}

// Whether every series still has its number, and all but one are just as they were.
pub spec fn touches_only(id: Int?, before: [Series], after: [Series]) -> Bool {
  before.size <= after.size
    and every i in 0..before.size { id == i + 1 or identical(after[i], before[i]) }
}

// Whether, for each meeting that `list` has on a day, all the series' other meetings are as they
// were. So whoever gives a date from `list` never alters a meeting that they didn't mean.
spec fn alters_no_other_meeting(day: Day, was: Series, now: Series) -> Bool {
  every meant: Instant {
    if was.meeting_for(meant) is some(meeting)
        and clock.local_day(meeting.start, was.schedule.offset) == day {
      every other: Instant {
        other == meant or now.meeting_for(other) == was.meeting_for(other)
      }
    }
  }
}

// This counts each meeting, so that one which is doubled is noticed.
pub spec fn have_same_meetings(a: [Series], b: [Series]) -> Bool {
  every slot: Instant {
    every meeting: Meeting {
      a.count(series => series.meeting_for(slot) == meeting)
        == b.count(series => series.meeting_for(slot) == meeting)
    }
  }
}

pub spec fn have_same_exceptions(a: [Series], b: [Series]) -> Bool {
  every slot: Instant {
    every exception: Exception {
      a.count(series => series.exceptions.get(slot) == exception)
        == b.count(series => series.exceptions.get(slot) == exception)
    }
  }
}

// Whether each slot has a meeting in `later`, `shift` minutes on, exactly if it has in `earlier`.
pub spec fn meets_on_the_same_days(earlier: Series, later: Series, shift: Int) -> Bool {
  every moment: Int { meets_at(earlier, moment) == meets_at(later, moment + shift) }
}

spec fn meets_at(series: Series, moment: Int) -> Bool {
  Instant.of(moment) is some(slot) and series.meeting_for(slot) is not none
}

// Whether every slot that `earlier` has canceled or split off is ruled out in `later` too, where
// it's `shift` minutes later.
pub spec fn revives_nothing(earlier: Series, later: Series, shift: Int) -> Bool {
  every slot: Instant {
    if earlier.rules_out(slot) and Instant.of(slot + shift) is some(same) {
      later.rules_out(same) and later.meeting_for(same) is none
    }
  }
}

// Whether a series that's made from another could only ever meet at slots which the other has just
// given up, or where one of its meetings was moved to. So no pattern can take it over a meeting
// that the other has canceled, or cancels later. In `made`, each slot is `shift` minutes later.
pub spec fn takes_only_what_is_given_up(
  was: Series,
  now: Series,
  made: Series,
  shift: Int,
) -> Bool {
  every slot: Instant {
    (if Instant.of(slot + shift) is some(same) { made.rules_out(same) })
      or (now.rules_out(slot) and not was.rules_out(slot))
      or any other: Instant {
        was.exceptions.get(other) is some(:changed(moved)) and moved.start == slot
      }
  }
}

pub spec fn needs_a_decision(calendar: [Series]) -> Bool {
  any series in calendar {
    any slot: Instant {
      series.exceptions.get(slot) is some(:canceled | :changed(_)) and not series.schedule.has(slot)
    }
  }
}
