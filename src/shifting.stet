// Moves a pattern by whole days, as when its meetings are read on a clock with another date.
import ./days { Day, Weekday, date_of, month_number }
import ./pattern { Interval, MonthDay, Pattern, Repeat, RisingDays }

// The most that two clocks' dates can differ by.
pub type Shift = Int where -2 <= it <= 2

// Returns none if the pattern's first or last day would leave the range of a Day.
pub fn shifted(pattern: Pattern, shift: Shift) -> Pattern? {
  claim (result is not none)
    == [pattern.from, pattern.until].all(day => Day.of(day + shift) is not none)
  claim if result is some(moved) {
    moved.from == pattern.from + shift and moved.until == pattern.until + shift
  }

  claim if result is some(moved) {
    every day in pattern.from..=pattern.until {
      moved.falls_on(day + shift) == pattern.falls_on(day)
    }
  }

  if shift == 0 { return pattern }
  from = try Day.of(pattern.from + shift)
  until = try Day.of(pattern.until + shift)
  match pattern.repeat {
    :daily(interval) if shifted_anchor(pattern.anchor, shift, interval) is some(anchor) => Pattern {
      repeat: :daily(interval),
      anchor,
      from,
      until,
    }

    // The anchor moves too, so a Monday that becomes a Sunday stays in the same round of meetings.
    :weekly(interval, weekdays)
      if shifted_anchor(pattern.anchor, shift, 7 * i128(interval)) is some(anchor) => Pattern {
        repeat: :weekly(interval, weekdays.map(weekday => weekday.plus(shift))),
        anchor,
        from,
        until,
      }
    else => {
      wanted: RisingDays = pattern.days().map(day => day + shift)
      individual = Pattern { repeat: :individual(wanted), anchor: from, from, until }
      as_monthly(individual, wanted, pattern.repeat) else individual
    }
  }
}

// An anchor that would leave the range of a Day goes back into it by whole rounds, which keeps the
// rhythm. Returns none only if a round lasts thousands of years.
fn shifted_anchor(anchor: Day, shift: Shift, days_per_round: i128) -> Day? {
  Day.of(anchor + shift) else Day.of(anchor + shift - shift * days_per_round)
}

// Returns a monthly pattern that gives exactly the wanted days, if there is one.
fn as_monthly(individual: Pattern, wanted: RisingDays, original: Repeat) -> Pattern? {
  claim if result is some(monthly) {
    monthly.from == individual.from
      and monthly.until == individual.until
      and every day: Day { monthly.falls_on(day) == wanted.has(day) }
  }

  first = try wanted.first()
  for repeat in monthly_candidates(wanted, first, original) {
    candidate = Pattern { ..individual, repeat, anchor: first }
    if candidate.days() == wanted { return candidate }
  }

  none
}

// Proposes monthly patterns that include the first day, starting with the one most like the
// original. If any interval fits, then so does the largest that reaches every wanted month.
fn monthly_candidates(wanted: RisingDays, first: Day, original: Repeat) -> List<Repeat> {
  var intervals = List<Interval>(), kinds = List<MonthDay>()
  if original is :monthly(interval, month_day) {
    intervals.push(interval)
    kinds.push(month_day)
  }

  var divisor = 0
  for day in wanted {
    divisor = divisor.gcd(month_number(day) - month_number(first))
  }

  if divisor > 0 { intervals.push_unique(divisor) }
  kinds.extend([:day(1), :last_day, :nth(1, :mon), :last(:mon)])

  var candidates = List<Repeat>()
  for interval in intervals {
    for kind in kinds {
      month_day = same_kind_for(kind, first)
      if month_day.picks(first) { candidates.push_unique(:monthly(interval, month_day)) }
    }
  }

  candidates
}

// Describes a day in the same way that `kind` describes its own.
fn same_kind_for(kind: MonthDay, day: Day) -> MonthDay {
  match kind {
    :day(_) => :day(date_of(day).day)
    :last_day => :last_day
    :nth(_, _) => :nth((date_of(day).day + 6) / 7, Weekday.of(day))
    :last(_) => :last(Weekday.of(day))
  }
}
