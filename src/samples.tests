// Helpers that the tests of several modules share.
import time
import ./days { Day }

pub fn day(text: Str) -> Day {
  date = time.Date.parse(text) else panic("not a date")
  date.day_number()
}
