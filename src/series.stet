// A series and the edits that can be made to it.
//
// In memory, an exception is keyed by its meeting's slot, so no edit can slide it onto another
// meeting. The file's occurrence numbers are worked out afresh on each save, in numbering.stet.
import ./bounds { Bounds }
import ./clock { Instant, Offset, TimeOfDay }
import ./days { Day }
import ./pattern { Pattern }
import ./refusals { Refusal }
import ./schedule { Schedule }
import ./titles { Title }

part series_terms

pub type Minutes = Int where it >= 1, "has to be 1 or more"

pub data Meeting { title: Title, start: Instant, minutes: Minutes }

// An exception *applies* if the schedule has its slot. Otherwise it's *held*, which means that it
// needs a decision, unless it's `settled`.
//
// `settled` cancels a slot that the schedule doesn't have, and needs no decision. It isn't
// reported, but it stays in case its day comes back. It's what is left on the original day when:
// - `keep` accepts a held cancellation, or makes a held change a series of its own
// - `--carry` hands a cancellation to another day
// - `end` clears away a later cancellation
pub type Exception = canceled | settled | changed(Meeting)

pub type Series {
  pub readonly title: Title,
  pub readonly minutes: Minutes,
  pub readonly schedule: Schedule,
  pub readonly bounds: Bounds = Bounds {},
  pub readonly exceptions: Map<Instant, Exception> = Map(),
}
  // Every series has at least one occurrence.
  claim any day: Day { @schedule.pattern.falls_on(day) }
  claim @bounds.covers(@schedule)
  claim every slot, exception in @exceptions { not (exception is :settled and @schedule.has(slot)) }

  // Every exception is where a pattern could put a meeting, so a date identifies a held one.
  claim every slot, _ in @exceptions { is_possible_slot(slot, @schedule, @bounds) }

  // A refused edit changes nothing.
  claim every method {
    if fails { identical(self, old self) }
  }

  // A canceled meeting never comes back, even at a new time of day.
  claim every method {
    every slot: Instant {
      if (old self).rules_out(slot)
          and Instant.of(slot + shift_between(old @schedule, @schedule)) is some(same) {
        @rules_out(same) and @meeting_for(same) is none
      }
    }
  }

// Returns a changed meeting as it is once the meeting that it stands in for goes from `was` to
// `now`. It keeps what was chosen for it, and follows in the rest.
pub fn Meeting.following(self, was: Meeting, now: Meeting) -> Meeting {
  Meeting {
    title: if @title == was.title { now.title } else { @title },
    start: if @start == was.start { now.start } else { @start },
    minutes: if @minutes == was.minutes { now.minutes } else { @minutes },
  }
}

fn is_possible_slot(slot: Instant, schedule: Schedule, bounds: Bounds) -> Bool {
  bounds.has(slot) and clock.local_time(slot, schedule.offset) == schedule.at
}

pub fn Series.new(title: Title, minutes: Minutes, schedule: Schedule) -> Series {
  proved require schedule.pattern.has_meetings()

  Series { title, minutes, schedule }
}

// Rebuilds a series that was saved, or returns none if its parts don't agree.
pub fn Series.restore(
  title: Title,
  minutes: Minutes,
  schedule: Schedule,
  bounds: Bounds,
  take exceptions: Map<Instant, Exception>,
) -> Series? {
  if not (schedule.pattern.has_meetings() and bounds.covers(schedule)) { return none }
  if exceptions.any((slot, exception) => exception is :settled and schedule.has(slot)) {
    return none
  }

  if exceptions.any((slot, _) => not is_possible_slot(slot, schedule, bounds)) { return none }
  Series { title, minutes, schedule, bounds, exceptions }
}

// Returns the meeting that takes place for a slot, which may have been moved to another time.
pub fn Series.meeting_for(self, slot: Instant) -> Meeting? {
  claim if @schedule.has(slot) and not @exceptions.has(slot) {
    result == Meeting { title: @title, start: slot, minutes: @minutes }
  }

  claim if @schedule.has(slot) and @exceptions.get(slot) is some(:changed(meeting)) {
    result == meeting
  }

  claim if not @schedule.has(slot) or @is_canceled(slot) { result is none }

  if not @schedule.has(slot) { return none }
  match @exceptions.get(slot) {
    none => @usual_meeting(slot)
    some(:canceled | :settled) => none
    some(:changed(meeting)) => meeting
  }
}

// Returns the meeting that a slot has if there's no exception for it.
pub fn Series.usual_meeting(self, slot: Instant) -> Meeting {
  Meeting { title: @title, start: slot, minutes: @minutes }
}

// Whether another day's meeting has been changed to start on this one. A held change doesn't count.
pub fn Series.has_meeting_moved_to(self, day: Day) -> Bool {
  @exceptions.any((slot, exception) => {
    exception is :changed(meeting)
      and clock.local_day(meeting.start, @schedule.offset) == day
      and slot != @schedule.slot_on(day)
      and @schedule.has(slot)
  })
}

pub fn Series.is_canceled(self, slot: Instant) -> Bool {
  @exceptions.get(slot) is some(:canceled | :settled)
}

pub fn Series.cancel(edit self, slot: Instant) {
  claim succeeds == (old self).schedule.has(slot)
  claim if succeeds { @is_canceled(slot) }
  claim differs_only_at(slot, old self, self)

  if not @schedule.has(slot) { fail Refusal.no_such_meeting }
  @exceptions[slot] = :canceled
}

pub fn Series.change(edit self, slot: Instant, meeting: Meeting) {
  claim succeeds == ((old self).meeting_for(slot) is not none)
  claim if succeeds { @meeting_for(slot) == meeting }
  claim differs_only_at(slot, old self, self)

  if not @schedule.has(slot) { fail Refusal.no_such_meeting }
  if @is_canceled(slot) { fail Refusal.meeting_canceled }
  @exceptions[slot] = :changed(meeting)
}

// Keeps the slots before a day, and returns the rest as a new series. A meeting that has been
// moved goes where its slot does.
pub fn Series.split_off(edit self, day: Day) -> Series {
  spec cut = (old @schedule).slot_on(day)
  spec old_days = (old @schedule).pattern.days()
  claim succeeds == (old_days.any(other => other < day) and old_days.any(other => other >= day))
  claim if succeeds {
    every slot: Instant {
      if slot < cut {
        agree_on(slot, old self, self) and result.knows_nothing_of(slot)
      } else {
        agree_on(slot, old self, result) and @knows_nothing_of(slot)
      }
    }
  }

  claim if succeeds {
    every slot: Instant {
      if (old self).rules_out(slot) { result.rules_out(slot) }
    }
  }

  pattern = @schedule.pattern
  days = pattern.days()
  if not (days.any(other => other < day) and days.any(other => other >= day)) {
    fail Refusal.empty_part
  }

  boundary = @schedule.slot_on(day)
  later = Series {
    ..self,
    schedule: Schedule { ..@schedule, pattern: pattern.between(day, pattern.until) },
    bounds: Bounds { ..@bounds, opens: boundary },
    exceptions: @exceptions.filter((slot, _) => slot >= boundary),
  }

  @schedule.pattern = pattern.between(pattern.from, day - 1)
  @bounds.closes = boundary
  @exceptions.retain((slot, _) => slot < boundary)

  // Each part has one of the old days. These steps keep the proof quick.
  prove every other in days {
    if other < day {
      @schedule.pattern.falls_on(other)
    } else {
      later.schedule.pattern.falls_on(other)
    }
  }

  prove @schedule.pattern.has_meetings() and later.schedule.pattern.has_meetings()

  // The slots are shared out, and so are the exceptions. These steps keep the proof quick.
  prove every slot: Instant {
    @schedule.has(slot) == (slot < cut and (old @schedule).has(slot))
  }

  prove every slot: Instant {
    later.schedule.has(slot) == (slot >= cut and (old @schedule).has(slot))
  }

  prove every slot: Instant {
    @exceptions.get(slot) == if slot < cut { (old @exceptions).get(slot) } else { none }
  }

  prove every slot: Instant {
    later.exceptions.get(slot) == if slot < cut { none } else { (old @exceptions).get(slot) }
  }

  later
}

// Puts the series on a clock with another offset. Every meeting keeps its instant.
pub fn Series.restate(edit self, offset: Offset) {
  claim succeeds == (old @schedule).is_in_range_at(offset)
  claim if succeeds { @schedule.offset == offset }
  claim every slot: Instant { agree_on(slot, old self, self) }

  @schedule = @schedule.restated(offset) else fail Refusal.out_of_range
}

// Replaces the pattern. Each exception stays on its day, and is held if that day loses its meeting.
pub fn Series.repattern(edit self, pattern: Pattern) {
  proved require pattern.has_meetings()
  claim succeeds == (old @bounds).covers(Schedule { ..old @schedule, pattern })
  claim if succeeds { @schedule == Schedule { ..old @schedule, pattern } }
  claim every slot: Instant {
    @exceptions.get(slot) == (old @exceptions).get(slot)
      or ((old self).is_settled(slot)
        and @schedule.has(slot)
        and @exceptions.get(slot) == :canceled)
  }

  claim @change_count() == (old self).change_count()

  // No exception stops applying without being reported.
  claim every slot, _ in old @exceptions {
    if (old @schedule).has(slot) and not @schedule.has(slot) { @is_held(slot) }
  }

  schedule = Schedule { ..@schedule, pattern }
  if not @bounds.covers(schedule) { fail Refusal.out_of_bounds }

  // A cancellation that fits again is reported afresh if it stops fitting.
  for slot, edit exception in @exceptions {
    if exception is :settled and schedule.has(slot) { exception = :canceled }
  }

  @schedule = schedule
}

// Makes a day the series' last. The changes after it are held. The cancellations are settled and
// not removed, so that their meetings don't come back if the series is lengthened.
pub fn Series.end_on(edit self, day: Day) {
  spec was = old self
  claim succeeds
    == (day <= was.schedule.pattern.until
      and any other: Day { other <= day and was.schedule.pattern.falls_on(other) })

  // No occurrence up to that day is altered.
  claim every slot: Instant {
    if clock.local_day(slot, was.schedule.offset) <= day { agree_on(slot, was, self) }
  }

  // No changed meeting is lost. It still applies, or it needs a decision.
  claim every slot: Instant {
    if was.exceptions.get(slot) is some(:changed(meeting)) {
      @exceptions.get(slot) == :changed(meeting)
        and (@meeting_for(slot) == meeting or @is_held(slot))
    }
  }

  if day > @schedule.pattern.until { fail Refusal.ends_too_late }
  pattern = @schedule.pattern.between(@schedule.pattern.from, day)
  if not pattern.has_meetings() { fail Refusal.ends_too_soon }

  last = @schedule.slot_on(day)
  for slot, edit exception in @exceptions {
    if slot > last and exception is :canceled { exception = :settled }
  }

  @schedule.pattern = pattern
}

// Gives the series a new title, length and time of day. The bounds and the exceptions move by as
// much as the slots do, so that each stays on its day.
pub fn Series.revise(edit self, title: Title, minutes: Minutes, at: TimeOfDay) {
  spec minutes_later = at - old @schedule.at
  claim succeeds == (old self).can_shift(minutes_later)
  claim if succeeds {
    @title == title and @minutes == minutes and @schedule == Schedule { ..old @schedule, at }
  }

  claim @change_count() == (old self).change_count()
  claim if succeeds { (old @bounds).is_shifted_to(@bounds, minutes_later) }
  claim if succeeds {
    every slot: Instant {
      is_handed_on((old self), slot - minutes_later, @exceptions.get(slot), @usual_meeting(slot))
    }
  }

  shift = at - @schedule.at
  var exceptions = Map<Instant, Exception>()
  for slot, exception in @exceptions {
    invariant every other, _ in @exceptions {
      _rest.has(other) or Instant.of(other + shift) is not none
    }

    invariant every other: Instant {
      if Instant.of(other - shift) is some(origin) and not _rest.has(origin) {
        is_handed_on(self, origin, exceptions.get(other), Meeting { title, start: other, minutes })
      } else {
        not exceptions.has(other)
      }
    }

    start = later_by(shift, slot)
    exceptions[start] = match exception {
      :canceled | :settled => exception
      :changed(meeting) =>
        :changed(meeting.following(@usual_meeting(slot), Meeting { title, start, minutes }))
    }
  }

  bounds = Bounds {
    opens: @bounds.opens.map(opens => later_by(shift, opens)),
    closes: @bounds.closes.map(closes => later_by(shift, closes)),
  }

  self = Series { title, minutes, schedule: Schedule { ..@schedule, at }, bounds, exceptions }
}

// This only fails on a date that a restate has carried outside the years 0001 to 9998.
fn later_by(minutes: Int, moment: Instant) -> Instant {
  Instant.of(moment + minutes) else fail Refusal.out_of_range
}

fn Series.is_settled(self, slot: Instant) -> Bool { @exceptions.get(slot) is some(:settled) }

// Whether the slot has an exception that doesn't fit the pattern, and that nobody has decided
// about.
pub fn Series.is_held(self, slot: Instant) -> Bool {
  @exceptions.has(slot) and not @schedule.has(slot) and not @is_settled(slot)
}

pub fn Series.held_slots(self) -> List<Instant> {
  claim every slot: Instant {
    result.has(slot)
      == (@exceptions.get(slot) is some(:canceled | :changed(_)) and not @schedule.has(slot))
  }

  @exceptions.keys().filter(slot => @is_held(slot)).sorted()
}

// Accepts a held exception. A changed meeting is returned as a series of its own, and its slot
// here is closed, so that it doesn't take place twice if that day comes back.
pub fn Series.keep(edit self, slot: Instant) -> Series? {
  claim succeeds == (old self).can_keep(slot)
  claim if succeeds { (old self).is_held(slot) and @is_settled(slot) }
  claim if succeeds and (old self).is_canceled(slot) { result is none }
  claim if succeeds and (old @exceptions).get(slot) is some(:changed(meeting)) {
    result is some(single) and single.is_just(meeting)
  }

  claim differs_only_at(slot, old self, self)

  if not @is_held(slot) { fail Refusal.not_held }
  single: Series? = if @exceptions.get(slot) is some(:changed(meeting)) {
    single_meeting(meeting, @schedule.offset)
  } else {
    none
  }

  @exceptions[slot] = :settled
  single
}

fn single_meeting(meeting: Meeting, offset: Offset) -> Series {
  claim succeeds == (Day.of(clock.local_day(meeting.start, offset)) is not none)
  claim if succeeds { result.is_just(meeting) }

  day = Day.of(clock.local_day(meeting.start, offset)) else fail Refusal.out_of_range
  pattern = Pattern { repeat: :individual([day]), anchor: day, from: day, until: day }
  prove pattern.falls_on(day)
  at = clock.local_time(meeting.start, offset)
  Series {
    title: meeting.title,
    minutes: meeting.minutes,
    schedule: Schedule { pattern, at, offset },
    bounds: Bounds { opens: meeting.start, closes: meeting.start + 1 },
  }
}

// Forgets a held change.
pub fn Series.drop(edit self, slot: Instant) {
  claim succeeds == ((old self).is_held(slot) and not (old self).is_canceled(slot))
  claim if succeeds { not @exceptions.has(slot) }
  claim differs_only_at(slot, old self, self)

  if not @is_held(slot) { fail Refusal.not_held }
  if @is_canceled(slot) { fail Refusal.meeting_canceled }
  _ = @exceptions.swap_remove(slot)
}
