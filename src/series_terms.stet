// The terms in which claims speak of a series. None of this runs.
part of series

// --- What one series has ---

// Whether the slot is canceled here, or is outside the series' bounds.
pub spec fn Series.rules_out(self, slot: Instant) -> Bool {
  @is_canceled(slot) or not @bounds.has(slot)
}

// Whether the slot is outside the series' bounds, and has no meeting or exception here.
pub spec fn Series.knows_nothing_of(self, slot: Instant) -> Bool {
  not @bounds.has(slot) and @meeting_for(slot) is none and not @exceptions.has(slot)
}

// Whether the series has this meeting and no exception, and can never have another meeting.
pub spec fn Series.is_just(self, meeting: Meeting) -> Bool {
  @exceptions.is_empty()
    and @meeting_for(meeting.start) == meeting
    and every slot: Instant { slot == meeting.start or @knows_nothing_of(slot) }
}

// Counts the changed meetings, held or not.
pub spec fn Series.change_count(self) -> Int { count_changes(@exceptions) }

spec fn count_changes(exceptions: Map<Instant, Exception>) -> Int {
  exceptions.values().count(exception => exception is :changed(_))
}

// --- When an edit is possible ---

// A held change can only be kept if its own date is in the years that a series can have.
pub spec fn Series.can_keep(self, slot: Instant) -> Bool {
  if not @is_held(slot) { return false }
  some(:changed(meeting)) = @exceptions.get(slot) else return true
  Day.of(clock.local_day(meeting.start, @schedule.offset)) is not none
}

// Whether the bounds and the exceptions are still Instants after a shift.
pub spec fn Series.can_shift(self, shift: Int) -> Bool {
  @bounds.can_shift(shift) and every slot, _ in @exceptions { Instant.of(slot + shift) is not none }
}

// --- How a series compares before and after an edit ---

// Whether two series have the same occurrence, meeting and exception, or the same lack of one.
pub spec fn agree_on(slot: Instant, a: Series, b: Series) -> Bool {
  a.schedule.has(slot) == b.schedule.has(slot)
    and a.meeting_for(slot) == b.meeting_for(slot)
    and a.exceptions.get(slot) == b.exceptions.get(slot)
}

pub spec fn differs_only_at(slot: Instant, a: Series, b: Series) -> Bool {
  every other: Instant { other == slot or agree_on(other, a, b) }
}

// How far an edit has moved each day's slot. A restate changes the offset, and moves none.
spec fn shift_between(was: Schedule, now: Schedule) -> Int {
  if now.offset == was.offset { now.at - was.at } else { 0 }
}

// Whether `exception` is the one that a series has at `moment`, handed on to an occurrence whose
// usual meeting is `usual`. A change keeps each part that differed from the series, and no other.
pub spec fn is_handed_on(
  series: Series,
  moment: Int,
  exception: Exception?,
  usual: Meeting,
) -> Bool {
  slot = Instant.of(moment) else return exception is none
  some(:changed(before)) =
    series.exceptions.get(slot) else return exception == series.exceptions.get(slot)
  exception is some(:changed(after))
    and after.start == (if before.start != slot { before.start } else { usual.start })
    and after.minutes
      == (if before.minutes != series.minutes { before.minutes } else { usual.minutes })
    and after.title == (if before.title != series.title { before.title } else { usual.title })
}
