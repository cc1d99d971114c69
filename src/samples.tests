// Helpers that the tests of several modules share.
import time
import ./clock { Instant }
import ./days { Day }
import ./pattern { Pattern, Repeat }
import ./schedule { Schedule }
import ./words

pub fn day(text: Str) -> Day {
  date = time.Date.parse(text) else panic("not a date")
  date.day_number()
}

pub const apia = 13 * 60
pub const pago_pago = -11 * 60

// Reads an RFC 3339 time with the standard library, and not with the program's own arithmetic.
pub fn instant(text: Str) -> Instant {
  moment = time.parse(text) else panic("not a time")
  moment.seconds() / 60
}

pub fn pattern_of(phrase: Str, from: Str = "2027-01-01", until: Str = "2028-12-31") -> Pattern {
  repeat = words.parse_repeat(phrase) else panic("not a pattern")
  Pattern.starting(repeat, day(from), day(until)) else panic("no meetings")
}

// Returns a schedule of meetings at 09:00 in Apia.
pub fn in_apia(repeat: Repeat, from: Str, until: Str) -> Schedule {
  pattern = Pattern.starting(repeat, day(from), day(until)) else panic("no meetings")
  Schedule { pattern, at: 9 * 60, offset: apia }
}
