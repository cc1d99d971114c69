// Instants, and how they read on a clock at a fixed offset from UTC.
import time
import ./days { Day }

pub const minutes_per_day = 1440

// Minutes east of UTC.
pub type Offset = Int where -minutes_per_day < it < minutes_per_day

// Minutes since midnight.
pub type TimeOfDay = Int where 0 <= it < minutes_per_day

// Minutes since 1970-01-01 00:00 UTC. The range covers every Day at every Offset.
pub type Instant = Int where -719_163 * minutes_per_day <= it <= 2_932_533 * minutes_per_day

pub fn instant(day: Day, at: TimeOfDay, offset: Offset) -> Instant {
  day * minutes_per_day + at - offset
}

// This is wider than a Day, since another clock may already be in the year 9999.
pub fn local_day(moment: Instant, offset: Offset) -> time.DayNumber {
  (moment + offset).floor_div(minutes_per_day)
}

pub fn local_time(moment: Instant, offset: Offset) -> TimeOfDay {
  (moment + offset).floor_mod(minutes_per_day)
}

// A clock reads back the day and the time that an instant was made from.
pub proof fn reads_back(day: Day, at: TimeOfDay, offset: Offset) {
  claim local_day(instant(day, at, offset), offset) == day
  claim local_time(instant(day, at, offset), offset) == at
}

// 09:00 on a Tuesday in Apia is 09:00 on Monday in Pago Pago, and 20:00 on Monday in UTC.
expect instant(5, 9 * 60, 13 * 60) == instant(4, 9 * 60, -11 * 60)
expect instant(5, 9 * 60, 13 * 60) == instant(4, 20 * 60, 0)
expect local_day(-1, 0) == -1 and local_time(-1, 0) == 1439
