import ./pattern { Repeat }
import ./samples { day, in_apia, instant }

fn tuesdays() -> Series {
  Series("Call", 60, in_apia(:weekly(1, [:tue]), "2027-01-01", "2027-01-31"))
}

fn Series.slot(self, date: Str) -> Instant { @schedule.slot_on(day(date)) }

fn budget() -> Meeting {
  Meeting { title: "Budget", start: instant("2027-01-13T14:00:00+13:00"), minutes: 90 }
}

test "a meeting can be changed and then canceled, but not the other way round" {
  var series = tuesdays()
  slot = series.slot("2027-01-12")
  expect series.meeting_for(slot) == Meeting { title: "Call", start: slot, minutes: 60 }

  series.change(slot, budget())
  expect series.meeting_for(slot) == budget()

  series.cancel(slot)
  expect series.change(slot, budget()) fails :meeting_canceled
  expect series.meeting_for(slot) is none
}

test "only a meeting of the series can have an exception" {
  var series = tuesdays()
  expect series.cancel(series.slot("2027-01-13")) fails :no_such_meeting
  expect series.change(series.slot("2027-02-02"), budget()) fails :no_such_meeting
}

test "a split in a week or a month that doesn't meet keeps the rhythm" {
  repeat: Repeat = each(:daily(5), :weekly(2, [:mon, :sun]), :monthly(2, :nth(2, :tue)))
  var series = Series("Call", 60, in_apia(repeat, "2027-01-01", "2027-12-31"))
  slots = series.schedule.slots()
  later = series.split_off(day("2027-02-01") + each(0..15))
  expect series.schedule.slots() + later.schedule.slots() == slots
}
