import ./samples { day, in_apia, instant }
import ./series { Exception, Meeting }

// Has each kind of exception, and one that's held.
fn sample() -> List<Series> {
  schedule = in_apia(:weekly(1, [:tue]), "2027-01-01", "2027-01-31")
  moved = Meeting { title: "Budget", start: instant("2027-01-20T14:00:00+13:00"), minutes: 90 }
  held = Map.of_pairs([(schedule.slot_on(day("2027-01-06")), Exception.canceled)])
  bounds = Bounds { opens: schedule.slot_on(day("2027-01-01")) }
  var series = Series.restore("Call", 60, schedule, bounds, held) else panic("out of bounds")
  series.cancel(schedule.slot_on(day("2027-01-12")))
  series.change(schedule.slot_on(day("2027-01-19")), moved)
  [series, Series("Review", 30, in_apia(:monthly(1, :last(:fri)), "2027-01-01", "2027-12-31"))]
}

test "a calendar reads back" {
  expect decode(encode(sample())) == sample()
  expect decode(encode([])).is_empty()
}

test "the file identifies exceptions by occurrence number" {
  saved = bytes.try_decode<SavedCalendar>(unseal(encode(sample()))) else panic("unreadable")
  expect saved.series[0].exceptions.by_number.keys() == [2, 3]
  expect saved.series[0].exceptions.by_slot.keys() == [instant("2027-01-06T09:00:00+13:00")]
}

test "a changed byte or a missing end is noticed" {
  file = encode(sample())
  for at in 0..file.size {
    reason: Unreadable = if at < signature.size { :not_a_calendar } else { :damaged }
    var changed = copy file
    changed[at] ^= 1
    expect problem_with(changed) == reason
    expect problem_with(file[..at]) == reason
  }
}

test "a number past the end of its series is refused" {
  var saved = to_saved(sample()[0])
  saved.exceptions.by_number[5] = :canceled
  expect decode(seal(bytes.encode(SavedCalendar { series: [saved] }))) fails :stray_exception
}

test "a series outside its bounds is refused" {
  var saved = to_saved(sample()[0])
  saved.bounds.closes = saved.schedule.slot_on(day("2027-01-31"))
  expect decode(seal(bytes.encode(SavedCalendar { series: [saved] }))) fails :invalid
}

test "a series with no occurrences is refused" {
  var saved = to_saved(sample()[1])
  saved.schedule.pattern.until = day(each("2027-01-28", "2026-12-31"))
  expect decode(seal(bytes.encode(SavedCalendar { series: [saved] }))) fails :invalid
}

test "an exception that's held at another time of day, or beyond a split, is refused" {
  var saved = to_saved(sample()[0])
  slot = instant(each("2027-01-12T09:01:00+13:00", "2026-12-31T09:00:00+13:00"))
  saved.exceptions.by_slot[slot] = :canceled
  expect decode(seal(bytes.encode(SavedCalendar { series: [saved] }))) fails :invalid
}

test "a numbered exception that's marked as decided is refused" {
  var saved = to_saved(sample()[0])
  saved.exceptions.by_number[1] = :settled
  expect decode(seal(bytes.encode(SavedCalendar { series: [saved] }))) fails :invalid
}

test "whatever is under a good checksum is refused, or else can be saved again" (
  at: u16,
  byte: u8,
) {
  var body = copy unseal(encode(sample()))
  body[Int(at) % body.size] = byte
  calendar = decode(seal(body)) catch reason {
    expect reason is :invalid | :stray_exception
    return
  }

  expect decode(encode(calendar)) == calendar
}

fn problem_with(file: [u8]) -> Unreadable? {
  _ = decode(file) catch reason { return reason }
  none
}
