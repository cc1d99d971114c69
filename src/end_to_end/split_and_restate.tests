// The two edits that move no meeting.
import server/scenarios
import /src/main { expect_error, in_apia, meetings_in_utc, output_of, with_calls, with_no_calendar }

test "split renumbers the later exceptions, and no meeting moves" with scenarios {
  with_calls(() => {
    _ = output_of("cancel 1 2")
    _ = output_of("change 1 4 --on 2027-02-03")
    _ = output_of("cancel 1 6")
    meetings = meetings_in_utc()
    expect output_of("split 1 {each("5", "2027-02-02")}") == """
      series 1: Call
        every week on Tue at 09:00 +13:00 for 60 min
        from Tue 2027-01-05 until Mon 2027-02-01, 4 occurrences
        #2 Tue 2027-01-12 canceled
        #4 Tue 2027-01-26 changed to Wed 2027-02-03 09:00 +13:00, 60 min, Call
      series 2: Call
        every week on Tue at 09:00 +13:00 for 60 min
        from Tue 2027-02-02 until Sun 2027-02-28, 4 occurrences
        #2 Tue 2027-02-09 canceled

      """
    expect meetings_in_utc() == meetings
  })
}

test "split leaves no empty series" with scenarios {
  with_calls(() => {
    for meeting in ["1", "0001-01-01", "2027-02-24"] {
      expect_error(1, "split 1 {meeting}", "an occurrence on each side")
    }
  })
}

test "one part of a split can't grow over a meeting that's canceled in the other" with scenarios {
  with_calls(() => {
    _ = output_of("cancel 1 4")
    _ = output_of("cancel 1 5")
    _ = output_of("split 1 5")
    expect_error(1, "repattern 1 --every day --until 2027-02-02", "was split")
    expect_error(1, "repattern 2 --every day --from 2027-02-01", "was split")
    expect_error(1, "repattern 2 --every 'month on day 1'", "no meetings")
    expect output_of("repattern 1 --every day --from 2026-12-31").contains("33 occurrences")
    expect output_of("repattern 2 --every day --until 2027-03-01").contains("28 occurrences")
  })
}

test "restate moves the dates and the exceptions, and no meeting" with scenarios {
  with_calls(() => {
    _ = output_of("cancel 1 2")
    _ = output_of("change 1 3 --at 14:00")
    _ = output_of("repattern 1 --every '2 weeks on Mon,Tue'", held: 1)
    meetings = output_of("list --offset +00:00", held: 1)
    expect output_of("restate 1 -11:00", held: 1) == """
      series 1: Call
        every 2 weeks on Mon,Sun at 09:00 -11:00 for 60 min, in weeks that begin on Sun
        from Mon 2027-01-04 until Sat 2027-02-27, 7 occurrences
        #3 Mon 2027-01-18 changed to Mon 2027-01-18 14:00 -11:00, 60 min, Call
        held: Mon 2027-01-11 canceled

      """
    expect output_of("list --offset +00:00", held: 1) == meetings
    expect output_of("repattern 1 --every 'week on Mon'").contains("#2 Mon 2027-01-11 canceled")
  })
}

test "two weekly series that --carry treats differently are shown differently" with scenarios {
  with_no_calendar(() => {
    mondays = "--from 2027-05-17 --until 2027-06-30 --every 'week on Mon'"
    sundays = "--from 2027-05-16 --until 2027-06-29 --every 'week on Sun'"
    _ = output_of("add Call {mondays} {in_apia}")
    _ = output_of("restate 1 -11:00")
    _ = output_of("add Call {sundays} --at 09:00 --offset -11:00")
    expect output_of("show") == """
      series 1: Call
        every week on Sun at 09:00 -11:00 for 60 min, in weeks that begin on Sun
        from Sun 2027-05-16 until Tue 2027-06-29, 7 occurrences
      series 2: Call
        every week on Sun at 09:00 -11:00 for 60 min
        from Sun 2027-05-16 until Tue 2027-06-29, 7 occurrences

      """
    for id in [1, 2] { _ = output_of("cancel {id} 2027-06-06") }
    expect output_of("reschedule 1 --every 'week on Mon' --carry").contains("06-07 canceled")
    expect output_of("reschedule 2 --every 'week on Mon' --carry").contains("05-31 canceled")
  })
}

test "restate writes individual meetings where no monthly pattern fits" with scenarios {
  with_calls(() => {
    second_tuesdays = "--every 'month on the 2nd Tue' --until 2027-07-31"
    _ = output_of("add Review --from 2027-04-01 {in_apia} {second_tuesdays}")
    shown = output_of("cancel 2 3")
    meetings = meetings_in_utc()
    expect output_of("restate 2 -11:00") == """
      series 2: Review
        4 individual meetings at 09:00 -11:00 for 60 min
        from Wed 2027-03-31 until Fri 2027-07-30, 4 occurrences
        #1 Mon 2027-04-12
        #2 Mon 2027-05-10
        #3 Mon 2027-06-07 canceled
        #4 Mon 2027-07-12

      """
    expect meetings_in_utc() == meetings
    expect output_of("restate 2 +13:00") == shown
  })
}

test "an edit that needs a date outside the allowed years is refused" with scenarios {
  with_calls(() => {
    _ = output_of("change 1 1 --on 0001-01-01")
    _ = output_of("restate 1 -11:00")
    expect_error(1, "change 1 1 --at 10:00", "outside the years")
    _ = output_of("repattern 1 --every 'week on Fri'", held: 1)
    expect_error(1, "keep 1 2027-01-04", "outside the years")
    _ = output_of("add Last --from 9998-12-31 --at 09:00 --offset -11:00", held: 1)
    expect_error(1, "restate 2 +13:00", "outside the years")
  })
}

test "a late part of a series that began in the year 0001 can be restated" with scenarios {
  phrase = each("day", "3 days", "2 weeks on Mon,Tue", "month on day 1", "month on the 1st Mon")
  with_no_calendar(() => {
    _ = output_of("add A --from 0001-01-01 --until 0003-12-31 --every '{phrase}' {in_apia}")
    _ = output_of("split 1 0003-01-10")
    meetings = meetings_in_utc()
    _ = output_of("restate 2 {each("-11:00", "-23:59")}")
    expect meetings_in_utc() == meetings
  })
}
