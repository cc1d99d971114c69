// Ending a series early, and lengthening it again.
import server/scenarios
import /src/main { expect_error, in_apia, output_of, with_calls, with_no_calendar }

test "end makes a day the last, by its date or its meeting's number" with scenarios {
  with_calls(() => {
    expect output_of("end 1 2027-02-05") == """
      series 1: Call
        every week on Tue at 09:00 +13:00 for 60 min
        from Tue 2027-01-05 until Fri 2027-02-05, 5 occurrences

      """
    expect output_of("end 1 3").contains("until Tue 2027-01-19, 3 occurrences")
    expect output_of("end 1 2027-01-05").contains("until Tue 2027-01-05, 1 occurrence")
  })
}

test "end needs a day from the first occurrence to the last day" with scenarios {
  with_calls(() => {
    _ = output_of("repattern 1 --every 'week on Wed'")
    for id in [0, 2] { expect_error(1, "end {id} 1", "no such series") }
    for number in [-1, 0, 9] { expect_error(1, "end 1 {number}", "no such meeting") }
    for date in ["0001-01-01", "2027-01-05"] {
      expect_error(1, "end 1 {date}", "leave it no occurrence")
    }

    for date in ["2027-03-01", "9998-12-31"] {
      expect_error(1, "end 1 {date}", "after the series' last day")
    }

    expect_error(2, "end 1 soon", "has to be an occurrence number")
    shown = output_of("show")
    expect output_of("end 1 2027-02-28") == shown
  })
}

test "end clears the later cancellations, and leaves those up to its day" with scenarios {
  with_calls(() => {
    _ = output_of("repattern 1 --every day")
    for day in 18..=21 { _ = output_of("cancel 1 2027-01-{day}") }
    _ = output_of("cancel 1 2027-01-26")
    _ = output_of("repattern 1 --every 'week on Tue'", held: 3)
    expect output_of("end 1 2027-01-20", held: 2) == """
      series 1: Call
        every week on Tue at 09:00 +13:00 for 60 min
        from Tue 2027-01-05 until Wed 2027-01-20, 3 occurrences
        #3 Tue 2027-01-19 canceled
        held: Mon 2027-01-18 canceled
        held: Wed 2027-01-20 canceled

      """
    expect output_of("held", held: 2) == """
      series 1: Mon 2027-01-18 canceled
      series 1: Wed 2027-01-20 canceled

      """
  })
}

test "ending a series on its present last day clears what's held after it" with scenarios {
  with_calls(() => {
    _ = output_of("cancel 1 8")
    _ = output_of("repattern 1 --every 'week on Tue' --until 2027-01-31", held: 1)
    expect not output_of("end 1 2027-01-31").contains("canceled")
  })
}

test "end holds the later changes, and a moved meeting counts by its original day" with scenarios {
  with_calls(() => {
    _ = output_of("change 1 2 --on 2027-02-10")
    _ = output_of("change 1 3 --on 2027-01-06")
    _ = output_of("end 1 2", held: 1)
    expect output_of("held", held: 1)
      == "series 1: Tue 2027-01-19 changed to Wed 2027-01-06 09:00 +13:00, 60 min, Call\n"
    expect output_of("list", held: 1) == """
      Tue 2027-01-05 09:00 +13:00, 60 min, Call (series 1 #1)
      Wed 2027-02-10 09:00 +13:00, 60 min, Call (series 1 #2)

      """
    _ = output_of("end 1 1", held: 2)
  })
}

test "no canceled meeting comes back when an ended series is lengthened" with scenarios {
  with_calls(() => {
    _ = output_of("repattern 1 --every '2 weeks on Tue'")
    _ = output_of("cancel 1 3")
    shown = output_of("change 1 4 --title Budget")
    _ = output_of("end 1 1", held: 1)
    expect_error(1, "drop 1 2027-02-02", "waiting for a decision")
    expect output_of("repattern 1 --every '2 weeks on Tue' --until 2027-02-28") == shown
  })
}

test "an ended part of a split can be lengthened as far as the split" with scenarios {
  with_calls(() => {
    _ = output_of("split 1 2027-02-01")
    _ = output_of("end 1 1")
    expect_error(1, "repattern 1 --every day --until 2027-02-01", "was split")
    expect output_of("repattern 1 --every day --until 2027-01-31").contains("27 occurrences")
  })
}

test "individual meetings are ended early, and start up again" with scenarios {
  with_no_calendar(() => {
    second_tuesdays = "--every 'month on the 2nd Tue' --until 2027-09-30"
    _ = output_of("add Review --from 2027-04-01 {in_apia} {second_tuesdays}")
    _ = output_of("cancel 1 2027-09-14")
    _ = output_of("change 1 2027-08-10 --on 2027-07-20")
    _ = output_of("restate 1 -11:00")
    expect_error(1, "end 1 2027-04-11", "leave it no occurrence")
    expect output_of("end 1 2027-07-31", held: 1) == """
      series 1: Review
        4 individual meetings at 09:00 -11:00 for 60 min
        from Wed 2027-03-31 until Sat 2027-07-31, 4 occurrences
        #1 Mon 2027-04-12
        #2 Mon 2027-05-10
        #3 Mon 2027-06-07
        #4 Mon 2027-07-12
        held: Mon 2027-08-09 changed to Mon 2027-07-19 09:00 -11:00, 60 min, Review

      """
    expect output_of("repattern 1 --every 'month on the 2nd Mon' --until 2027-08-31") == """
      series 1: Review
        every month on the 2nd Mon at 09:00 -11:00 for 60 min
        from Wed 2027-03-31 until Tue 2027-08-31, 5 occurrences
        #5 Mon 2027-08-09 changed to Mon 2027-07-19 09:00 -11:00, 60 min, Review

      """
    expect output_of("end 1 5") == """
      series 1: Review
        every month on the 2nd Mon at 09:00 -11:00 for 60 min
        from Wed 2027-03-31 until Mon 2027-08-09, 5 occurrences
        #5 Mon 2027-08-09 changed to Mon 2027-07-19 09:00 -11:00, 60 min, Review

      """
  })
}
