fn canceled(keys: [Int]) -> Map<Int, Exception> { Map.of(keys, key => (key, Exception.canceled)) }

fn canceled_slots(slots: [Instant]) -> Map<Instant, Exception> {
  Map.of(slots, slot => (slot, Exception.canceled))
}

test "numbers count from 1, and an exception with no meeting goes by its slot" {
  numbered = number_exceptions([10, 20, 30], canceled_slots([30, 25, 10]))
  expect numbered == Numbered { by_number: canceled([1, 3]), by_slot: canceled_slots([25]) }
  expect place_exceptions([10, 20, 30], numbered) == canceled_slots([10, 25, 30])
}

test "a number outside the series can't be placed" {
  numbered = Numbered { by_number: canceled([each(Int.min_value(), 0, 4)]), by_slot: Map() }
  expect place_exceptions([10, 20, 30], numbered) is none
}

test "a meeting's exception can't go by its slot" {
  numbered = Numbered { by_number: Map(), by_slot: canceled_slots([20]) }
  expect place_exceptions([10, 20, 30], numbered) is none
}
