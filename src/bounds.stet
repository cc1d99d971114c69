// The stretch of time that a split or a keep has left to a series. Its slots never leave it, or
// else it could grow over a meeting that's canceled in another part of the original series.
import ./clock { Instant }
import ./schedule { Schedule }

pub data Bounds { opens: Instant? = none, closes: Instant? = none }

pub fn Bounds.has(self, slot: Instant) -> Bool {
  if @opens is some(opens) and slot < opens { return false }
  if @closes is some(closes) and slot >= closes { return false }
  true
}

pub fn Bounds.covers(self, schedule: Schedule) -> Bool {
  @has(schedule.slot_on(schedule.pattern.from)) and @has(schedule.slot_on(schedule.pattern.until))
}

// Whether both edges are still Instants when they're `shift` minutes later.
pub spec fn Bounds.can_shift(self, shift: Int) -> Bool {
  (if @opens is some(opens) { Instant.of(opens + shift) is not none })
    and if @closes is some(closes) { Instant.of(closes + shift) is not none }
}

// Whether `other` has the same edges, `shift` minutes later.
pub spec fn Bounds.is_shifted_to(self, other: Bounds, shift: Int) -> Bool {
  is_shifted(@opens, other.opens, shift) and is_shifted(@closes, other.closes, shift)
}

spec fn is_shifted(was: Instant?, now: Instant?, shift: Int) -> Bool {
  if was is some(edge) { now is some(moved) and moved == edge + shift } else { now is none }
}
