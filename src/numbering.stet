// Converts between exceptions by slot, which is how they're edited, and exceptions by occurrence
// number, which is how they're saved and shown.
import bytes { Bytes }
import ./clock { Instant }
import ./schedule { Slots }
import ./series { Exception }

// A held or settled exception has no occurrence, and so no number. It goes by its slot instead.
pub data Numbered { by_number: Map<Int, Exception>, by_slot: Map<Instant, Exception> }

// Calendars are saved with the field's old name.
pub Numbered is Bytes { by_slot as "held" }

pub fn number_of(slots: Slots, slot: Instant) -> Int? {
  claim (result is not none) == slots.has(slot)
  claim if result is some(number) { slot_of(slots, number) == slot }

  index = slots.partition_point(other => other < slot)
  if slots.get(index) == slot { index + 1 } else { none }
}

pub fn slot_of(slots: Slots, number: Int) -> Instant? {
  if 1 <= number <= slots.size { slots[number - 1] } else { none }
}

pub fn number_exceptions(slots: Slots, exceptions: Map<Instant, Exception>) -> Numbered {
  claim is_sound(result, slots) and records(result, slots, exceptions)

  var numbered = Numbered { by_number: Map(), by_slot: Map() }
  for slot, exception in exceptions {
    invariant every i in 0..slots.size {
      numbered.by_number.get(i + 1)
        == if _rest.has(slots[i]) { none } else { exceptions.get(slots[i]) }
    }

    invariant every other: Instant {
      numbered.by_slot.get(other)
        == if _rest.has(other) or slots.has(other) { none } else { exceptions.get(other) }
    }

    match number_of(slots, slot) {
      some(number) => numbered.by_number[number] = exception
      none => numbered.by_slot[slot] = exception
    }
  }

  numbered
}

// Returns none if a number has no meeting, or if an exception that goes by its slot has one.
pub fn place_exceptions(slots: Slots, numbered: Numbered) -> Map<Instant, Exception>? {
  claim (result is not none) == is_sound(numbered, slots)
  claim if result is some(exceptions) { records(numbered, slots, exceptions) }

  if numbered.by_slot.any((slot, _) => number_of(slots, slot) is not none) { return none }
  var exceptions = numbered.by_slot
  for number, exception in numbered.by_number {
    invariant every i in 0..slots.size {
      exceptions.get(slots[i])
        == if _rest.has(i + 1) { none } else { numbered.by_number.get(i + 1) }
    }

    exceptions[try slot_of(slots, number)] = exception
  }

  exceptions
}

pub spec fn is_sound(numbered: Numbered, slots: [Instant]) -> Bool {
  (every number, _ in numbered.by_number { 1 <= number <= slots.size })
    and (every slot, _ in numbered.by_slot { not slots.has(slot) })
}

// Whether the nth slot's exception is number n, and every other exception goes by its slot.
pub spec fn records(
  numbered: Numbered,
  slots: [Instant],
  exceptions: Map<Instant, Exception>,
) -> Bool {
  (every i in 0..slots.size { numbered.by_number.get(i + 1) == exceptions.get(slots[i]) })
    and (every slot: Instant {
      slots.has(slot) or numbered.by_slot.get(slot) == exceptions.get(slot)
    })
}

// Numbering loses no exception, and moves none to another meeting.
pub proof fn numbers_read_back(slots: Slots, exceptions: Map<Instant, Exception>) {
  claim place_exceptions(slots, number_exceptions(slots, exceptions)) == exceptions
}
