// Rules 1 to 4 of NOTES.md, as they apply to a whole calendar. `commands.run` is proved to obey
// them.
//
// Rules 5 to 7 are part of what each command does, in effects.stet, and some of the claims in
// rescheduling.stet and series.stet. Rule 8 is claimed by `Pattern.changed`. Rule 9 is claimed by
// `commands.run` and `main.update`, apart from interruptions, which are only tested.
import ./arguments { Command, Reschedule }
import ./clock { Instant }
import ./series { Exception, Meeting, Series }

pub spec fn are_obeyed(command: Command, before: [Series], after: [Series]) -> Bool {
  if not touches_only(target_of(command), before, after) { return false }  // Rule 1

  // The other series are as they were, so the rest is about the one that the command names, and
  // any that it makes from that one.
  id = target_of(command) else return true
  if not (1 <= id <= before.size) { return false }
  (was, now, made) = (before[id - 1], after[id - 1], after.get(before.size))
  split_or_restate_moves_nothing(command, before, after)  // Rule 2
    and no_canceled_meeting_comes_back(command, was, now, made)              // Rule 3
    and new_series_cannot_cover_a_canceled_meeting(command, was, now, made)  // Rule 3
    and date_alters_no_other_meeting(command, was, now)                      // Rule 4
}

// Whether every series still has its number, and all but one are just as they were.
spec fn touches_only(id: Int?, before: [Series], after: [Series]) -> Bool {
  before.size <= after.size
    and every i in 0..before.size { id == i + 1 or identical(after[i], before[i]) }
}

spec fn split_or_restate_moves_nothing(
  command: Command,
  before: [Series],
  after: [Series],
) -> Bool {
  if command is :split(_, _) | :restate(_, _) {
    have_same_meetings(before, after) and have_same_exceptions(before, after)
  }
}

// It comes back neither in its own series nor in a part that's split from it. If there's a split,
// it's the later part that takes any new time.
spec fn no_canceled_meeting_comes_back(
  command: Command,
  was: Series,
  now: Series,
  made: Series?,
) -> Bool {
  shift = shift_made_by(command, was)
  if splits(command) {
    revives_nothing(was, now, 0) and made is some(later) and revives_nothing(was, later, shift)
  } else {
    revives_nothing(was, now, shift)
  }
}

spec fn new_series_cannot_cover_a_canceled_meeting(
  command: Command,
  was: Series,
  now: Series,
  made: Series?,
) -> Bool {
  if made is some(series) {
    takes_only_what_is_given_up(was, now, series, shift_made_by(command, was))
  }
}

// Whether, for each meeting that `list` has on the date, all the series' other meetings are as they
// were. So whoever gives a date from `list` never alters a meeting that they didn't mean.
spec fn date_alters_no_other_meeting(command: Command, was: Series, now: Series) -> Bool {
  if command is :cancel(_, :day(day)) | :change(_, :day(day), _) {
    every meant: Instant {
      if was.meeting_for(meant) is some(meeting)
          and clock.local_day(meeting.start, was.schedule.offset) == day {
        every other: Instant {
          other == meant or now.meeting_for(other) == was.meeting_for(other)
        }
      }
    }
  }
}

// --- What a command asks for ---

// Returns the number of the series that a command edits.
pub spec fn target_of(command: Command) -> Int? {
  match command {
    :add(_, _) | :show | :list(_) | :held => none
    :cancel(id, _) | :change(id, _, _) | :split(id, _) | :restate(id, _) => id
    :repattern(id, _) | :reschedule(id, _) | :end(id, _) | :keep(id, _) | :drop(id, _) => id
  }
}

spec fn splits(command: Command) -> Bool {
  command is :split(_, _) or (command is :reschedule(_, options) and options.starting is not none)
}

// Returns how much later in its day a command puts each slot of a series.
spec fn shift_made_by(command: Command, series: Series) -> Int {
  if command is :reschedule(_, options) { shift_of(options, series) } else { 0 }
}

pub spec fn shift_of(options: Reschedule, series: Series) -> Int {
  if options.at is some(at) { at.time - series.schedule.at } else { 0 }
}

// --- How series and calendars compare ---

// This counts each meeting, so that one which is doubled is noticed.
pub spec fn have_same_meetings(a: [Series], b: [Series]) -> Bool {
  every slot: Instant {
    every meeting: Meeting {
      a.count(series => series.meeting_for(slot) == meeting)
        == b.count(series => series.meeting_for(slot) == meeting)
    }
  }
}

pub spec fn have_same_exceptions(a: [Series], b: [Series]) -> Bool {
  every slot: Instant {
    every exception: Exception {
      a.count(series => series.exceptions.get(slot) == exception)
        == b.count(series => series.exceptions.get(slot) == exception)
    }
  }
}

// Whether each slot has a meeting in `later`, `shift` minutes on, exactly if it has in `earlier`.
pub spec fn meets_on_the_same_days(earlier: Series, later: Series, shift: Int) -> Bool {
  every moment: Int { meets_at(earlier, moment) == meets_at(later, moment + shift) }
}

spec fn meets_at(series: Series, moment: Int) -> Bool {
  Instant.of(moment) is some(slot) and series.meeting_for(slot) is not none
}

// Whether every slot that `earlier` has canceled or split off is ruled out in `later` too, where
// it's `shift` minutes later.
pub spec fn revives_nothing(earlier: Series, later: Series, shift: Int) -> Bool {
  every slot: Instant {
    if earlier.rules_out(slot) and Instant.of(slot + shift) is some(same) {
      later.rules_out(same) and later.meeting_for(same) is none
    }
  }
}

// Whether a series that's made from another could only ever meet at slots which the other has just
// given up, or where one of its meetings was moved to. So no pattern can take it over a meeting
// that the other has canceled, or cancels later. In `made`, each slot is `shift` minutes later.
pub spec fn takes_only_what_is_given_up(
  was: Series,
  now: Series,
  made: Series,
  shift: Int,
) -> Bool {
  every slot: Instant {
    (if Instant.of(slot + shift) is some(same) { made.rules_out(same) })
      or (now.rules_out(slot) and not was.rules_out(slot))
      or any other: Instant {
        was.exceptions.get(other) is some(:changed(moved)) and moved.start == slot
      }
  }
}

// Whether any exception is held.
pub spec fn needs_a_decision(calendar: [Series]) -> Bool {
  any series in calendar {
    any slot: Instant {
      series.exceptions.get(slot) is some(:canceled | :changed(_)) and not series.schedule.has(slot)
    }
  }
}
