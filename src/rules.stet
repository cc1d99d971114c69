// The rules of NOTES.md, as they apply to a whole calendar. `commands.run` is proved to keep them.
import ./arguments { Command }
import ./clock { Instant }
import ./series { Exception, Meeting, Series }

pub spec fn are_kept(command: Command, before: [Series], after: [Series]) -> Bool {
  if not touches_only(target_of(command), before, after) { return false }
  if command is :split(_, _) | :restate(_, _) {
    if not (have_same_meetings(before, after) and have_same_exceptions(before, after)) {
      return false
    }
  }

  if target_of(command) is some(id) and before.size < after.size {
    if not (1 <= id <= before.size) { return false }
    if not takes_only_what_is_given_up(before[id - 1], after[id - 1], after[before.size]) {
      return false
    }
  }

  // A canceled meeting comes back neither in its own series nor in a part that's split from it.
  (every i in 0..before.size { revives_nothing(before[i], after[i]) })
    and if command is :split(id, _) {
      1 <= id <= before.size < after.size and revives_nothing(before[id - 1], after[before.size])
    }
}

// Returns the number of the series that a command edits.
pub spec fn target_of(command: Command) -> Int? {
  match command {
    :add(_, _) | :show | :list(_) | :held => none
    :cancel(id, _) | :change(id, _, _) | :split(id, _) | :restate(id, _) => id
    :repattern(id, _) | :reschedule(id, _) | :keep(id, _) | :drop(id, _) => id
  }
}

// Whether every series still has its number, and all but one are just as they were.
pub spec fn touches_only(id: Int?, before: [Series], after: [Series]) -> Bool {
  before.size <= after.size
    and every i in 0..before.size { id == i + 1 or identical(after[i], before[i]) }
}

// This counts each meeting, so that one which is doubled is noticed.
pub spec fn have_same_meetings(a: [Series], b: [Series]) -> Bool {
  every slot: Instant {
    every meeting: Meeting {
      a.count(series => series.meeting_for(slot) == meeting)
        == b.count(series => series.meeting_for(slot) == meeting)
    }
  }
}

pub spec fn have_same_exceptions(a: [Series], b: [Series]) -> Bool {
  every slot: Instant {
    every exception: Exception {
      a.count(series => series.exceptions.get(slot) == exception)
        == b.count(series => series.exceptions.get(slot) == exception)
    }
  }
}

// Whether every slot that `earlier` has canceled or split off is ruled out in `later` too.
pub spec fn revives_nothing(earlier: Series, later: Series) -> Bool {
  every slot: Instant {
    if earlier.rules_out(slot) { later.rules_out(slot) and later.meeting_for(slot) is none }
  }
}

// Whether a series that's made from another could only ever meet at slots which the other has just
// given up, or where one of its meetings was moved to. So no pattern can take it over a meeting
// that the other has canceled, or cancels later.
pub spec fn takes_only_what_is_given_up(was: Series, now: Series, made: Series) -> Bool {
  every slot: Instant {
    made.rules_out(slot)
      or (now.rules_out(slot) and not was.rules_out(slot))
      or any other: Instant {
        was.exceptions.get(other) is some(:changed(moved)) and moved.start == slot
      }
  }
}

pub spec fn needs_a_decision(calendar: [Series]) -> Bool {
  any series in calendar {
    any slot: Instant {
      series.exceptions.get(slot) is some(:canceled | :changed(_)) and not series.schedule.has(slot)
    }
  }
}
