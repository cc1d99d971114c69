// A schedule puts a pattern's days on a clock. Each instant that it gives is a *slot*: the time
// that a meeting has unless an exception says otherwise.
import time
import ./clock { Instant, Offset, TimeOfDay }
import ./days { Day }
import ./pattern { Pattern }
import ./shifting

pub data Schedule { pattern: Pattern, at: TimeOfDay, offset: Offset }

// A schedule's slots in order. The first is occurrence 1.
pub type Slots = List<Instant> where every i in 1..it.size { it[i - 1] < it[i] }

// Returns the slot that a meeting on this day would have.
pub fn Schedule.slot_on(self, day: Day) -> Instant { clock.instant(day, @at, @offset) }

// The same for any day that a held exception may be on. Returns none if no Instant is that far out.
pub fn Schedule.held_slot_on(self, day: time.DayNumber) -> Instant? {
  claim every slot: Instant {
    (result == slot)
      == (clock.local_day(slot, @offset) == day and clock.local_time(slot, @offset) == @at)
  }

  Instant.of(day * clock.minutes_per_day + @at - @offset)
}

pub fn Schedule.has(self, slot: Instant) -> Bool {
  claim result == any day: Day {
    @pattern.falls_on(day) and slot + @offset == day * 24 * 60 + @at
  }

  day = Day.of(clock.local_day(slot, @offset)) else return false
  clock.local_time(slot, @offset) == @at and @pattern.falls_on(day)
}

pub fn Schedule.slots(self) -> Slots {
  claim every slot: Instant { result.has(slot) == @has(slot) }
  claim result == @slots_in_order()

  @pattern.days().map(day => @slot_on(day))
}

// Describes the same slots on another clock. Returns none if a date would leave the range of a Day.
pub fn Schedule.restated(self, offset: Offset) -> Schedule? {
  claim if result is some(other) {
    other.offset == offset and every slot: Instant { other.has(slot) == @has(slot) }
  }

  claim if result is some(other) {
    other.slot_on(other.pattern.from) == @slot_on(@pattern.from)
      and other.slot_on(other.pattern.until) == @slot_on(@pattern.until)
  }

  claim (result is not none) == @is_in_range_at(offset)

  minutes = @at + offset - @offset
  pattern = try shifting.shifted(@pattern, minutes.floor_div(clock.minutes_per_day))
  Schedule { pattern, at: minutes.floor_mod(clock.minutes_per_day), offset }
}

// Whether the pattern's first and last days are still in the years 0001 to 9998 on another clock.
pub spec fn Schedule.is_in_range_at(self, offset: Offset) -> Bool {
  every day in [@pattern.from, @pattern.until] {
    Day.of(clock.local_day(@slot_on(day), offset)) is not none
  }
}

// What `slots` returns, for claims that can't suppose that it has the memory to return.
pub spec fn Schedule.slots_in_order(self) -> [Instant] {
  @pattern.days_before(@pattern.until + 1).map(day => @slot_on(day))
}
