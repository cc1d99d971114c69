// Rescheduling, with and without --starting and --carry.
import server/scenarios
import /src/main {
  expect_error, in_apia, output_of, with_calls, with_held_change, with_no_calendar,
}

test "reschedule gives a series a new time, length or title, and leaves the rest" with scenarios {
  with_calls(() => {
    expect output_of("reschedule 1 --at 10:30").contains("on Tue at 10:30 +13:00 for 60 min")
    expect output_of("reschedule 1 --minutes 45").contains("on Tue at 10:30 +13:00 for 45 min")
    expect output_of("reschedule 1 --title Talofa") == """
      series 1: Talofa
        every week on Tue at 10:30 +13:00 for 45 min
        from Tue 2027-01-05 until Sun 2027-02-28, 8 occurrences

      """
    expect_error(2, "reschedule 1", "give --at")
    expect_error(1, "reschedule 2 --at 10:00", "no such series")
  })
}

test "--starting splits the series, and reschedules only the new one" with scenarios {
  with_calls(() => {
    _ = output_of("cancel 1 2")
    _ = output_of("change 1 4 --on 2027-02-03")
    _ = output_of("cancel 1 6")
    expect output_of("reschedule 1 --starting {each("5", "2027-02-02")} --at 08:00 --title B")
      == """
        series 1: Call
          every week on Tue at 09:00 +13:00 for 60 min
          from Tue 2027-01-05 until Mon 2027-02-01, 4 occurrences
          #2 Tue 2027-01-12 canceled
          #4 Tue 2027-01-26 changed to Wed 2027-02-03 09:00 +13:00, 60 min, Call
        series 2: B
          every week on Tue at 08:00 +13:00 for 60 min
          from Tue 2027-02-02 until Sun 2027-02-28, 4 occurrences
          #2 Tue 2027-02-09 canceled

        """
  })
}

test "--starting is refused where split is, and isn't enough by itself" with scenarios {
  with_calls(() => {
    for meeting in ["1", "0001-01-01", "2027-02-24"] {
      expect_error(1, "reschedule 1 --starting {meeting} --at 10:00", "on each side")
    }

    expect_error(1, "reschedule 1 --starting 9 --at 10:00", "no such meeting")
    expect_error(2, "reschedule 1 --starting 2", "give --at")
  })
}

test "--every holds what stops fitting, and what fits again applies" with scenarios {
  with_held_change(() => {
    _ = output_of("cancel 1 2027-01-20", held: 1)
    expect output_of("reschedule 1 --every 'week on Tue' --at 10:00", held: 1) == """
      series 1: Call
        every week on Tue at 10:00 +13:00 for 60 min
        from Tue 2027-01-05 until Sun 2027-02-28, 8 occurrences
        #2 Tue 2027-01-12 changed to Tue 2027-01-12 10:00 +13:00, 60 min, Budget
        held: Wed 2027-01-20 canceled

      """
  })
}

test "a pattern that's refused saves nothing, not even the split" with scenarios {
  with_calls(() => {
    options = "--at 08:00 --every 'month on the 5th Mon'"
    expect_error(1, "reschedule 1 {options}", "no meetings")
    expect_error(1, "reschedule 1 --starting 3 {options}", "no meetings")
  })
}

test "a changed meeting keeps what was chosen for it, and follows in the rest" with scenarios {
  with_calls(() => {
    _ = output_of("change 1 1 --at 14:00")
    _ = output_of("change 1 2 --on 2027-01-19")
    _ = output_of("change 1 3 --minutes 90")
    _ = output_of("change 1 4 --title Budget")
    _ = output_of("change 1 5 --at 09:00")
    expect output_of("reschedule 1 --at 10:00 --minutes 45 --title Talofa") == """
      series 1: Talofa
        every week on Tue at 10:00 +13:00 for 45 min
        from Tue 2027-01-05 until Sun 2027-02-28, 8 occurrences
        #1 Tue 2027-01-05 changed to Tue 2027-01-05 14:00 +13:00, 45 min, Talofa
        #2 Tue 2027-01-12 changed to Tue 2027-01-19 09:00 +13:00, 45 min, Talofa
        #3 Tue 2027-01-19 changed to Tue 2027-01-19 10:00 +13:00, 90 min, Talofa
        #4 Tue 2027-01-26 changed to Tue 2027-01-26 10:00 +13:00, 45 min, Budget
        #5 Tue 2027-02-02 changed to Tue 2027-02-02 10:00 +13:00, 45 min, Talofa

      """
  })
}

test "exceptions that are held or were kept stay on their days at a new time" with scenarios {
  at = each("00:00", "23:59")
  with_calls(() => {
    _ = output_of("cancel 1 1")
    _ = output_of("cancel 1 2")
    _ = output_of("change 1 3 --minutes 90")
    _ = output_of("repattern 1 --every 'week on Wed'", held: 3)
    _ = output_of("keep 1 2027-01-05", held: 2)
    _ = output_of("reschedule 1 --at {at}", held: 2)
    expect output_of("repattern 1 --every 'week on Tue'") == """
      series 1: Call
        every week on Tue at {at} +13:00 for 60 min
        from Tue 2027-01-05 until Sun 2027-02-28, 8 occurrences
        #1 Tue 2027-01-05 canceled
        #2 Tue 2027-01-12 canceled
        #3 Tue 2027-01-19 changed to Tue 2027-01-19 {at} +13:00, 90 min, Call

      """
  })
}

test "a part or a kept meeting can take any time, and has the same days" with scenarios {
  at = each("00:00", "23:59")
  with_held_change(() => {
    _ = output_of("keep 1 2027-01-12")
    _ = output_of("split 1 2027-02-01")
    for id in 1..=3 { _ = output_of("reschedule {id} --at {at}") }
    expect_error(1, "repattern 1 --every day --until 2027-02-01", "was split")
    expect_error(1, "repattern 2 --every day --from 2027-01-11", "a kept meeting")
    expect_error(1, "repattern 2 --every day --until 2027-01-13", "a kept meeting")
    expect_error(1, "repattern 3 --every day --from 2027-01-31", "was split")
    for id in 1..=3 { _ = output_of("repattern {id} --every day") }
  })
}

test "from June, the call is on Wednesdays at 10:00" with scenarios {
  with_no_calendar(() => {
    _ = output_of("add Call --from 2027-05-18 --until 2027-06-30 --every 'week on Tue' {in_apia}")
    _ = output_of("cancel 1 2027-06-08")
    _ = output_of("change 1 2027-06-15 --minutes 90")
    _ = output_of("change 1 2027-06-22 --on 2027-06-24 --title Budget")
    fifth_mondays = "--at 08:00 --every 'month on the 5th Mon'"
    expect_error(1, "reschedule 1 --starting 2027-06-01 {fifth_mondays}", "no meetings")

    wednesdays = "--every 'week on Wed' --at 10:00 --minutes 45 --title 'Pago call'"
    expect output_of("reschedule 1 --starting 3 {wednesdays} --carry") == """
      series 1: Call
        every week on Tue at 09:00 +13:00 for 60 min
        from Tue 2027-05-18 until Mon 2027-05-31, 2 occurrences
      series 2: Pago call
        every week on Wed at 10:00 +13:00 for 45 min
        from Tue 2027-06-01 until Wed 2027-06-30, 5 occurrences
        #2 Wed 2027-06-09 canceled
        #3 Wed 2027-06-16 changed to Wed 2027-06-16 10:00 +13:00, 90 min, Pago call
        #4 Wed 2027-06-23 changed to Thu 2027-06-24 09:00 +13:00, 45 min, Budget

      """
    expect output_of("list --offset -11:00") == """
      Mon 2027-05-17 09:00 -11:00, 60 min, Call (series 1 #1)
      Mon 2027-05-24 09:00 -11:00, 60 min, Call (series 1 #2)
      Tue 2027-06-01 10:00 -11:00, 45 min, Pago call (series 2 #1)
      Tue 2027-06-15 10:00 -11:00, 90 min, Pago call (series 2 #3)
      Wed 2027-06-23 09:00 -11:00, 45 min, Budget (series 2 #4)
      Tue 2027-06-29 10:00 -11:00, 45 min, Pago call (series 2 #5)

      """
    expect output_of("reschedule 2 --every 'week on Tue,Fri' --at 08:00 --carry", held: 3) == """
      series 2: Pago call
        every week on Tue,Fri at 08:00 +13:00 for 45 min
        from Tue 2027-06-01 until Wed 2027-06-30, 9 occurrences
        #3 Tue 2027-06-08 canceled
        held: Wed 2027-06-09 canceled
        held: Wed 2027-06-16 changed to Wed 2027-06-16 08:00 +13:00, 90 min, Pago call
        held: Wed 2027-06-23 changed to Thu 2027-06-24 09:00 +13:00, 45 min, Budget

      """
  })
}

test "--carry needs a weekly or monthly pattern" with scenarios {
  with_calls(() => {
    for options in ["--at 10:00", "--every day", "--every '7 days'"] {
      expect_error(2, "reschedule 1 {options} --carry", "needs a weekly or monthly --every")
    }
  })
}

test "a new day's own exception applies, but a cancellation is carried to a canceled day"
    with scenarios {
  with_calls(() => {
    for number in [1, 2] { _ = output_of("cancel 1 {number}") }
    for number in [3, 4] { _ = output_of("change 1 {number} --title Old") }
    _ = output_of("cancel 1 5")
    _ = output_of("repattern 1 --every 'week on Wed'", held: 5)
    for number in [1, 3] { _ = output_of("change 1 {number} --title New", held: 5) }
    for number in [2, 4] { _ = output_of("cancel 1 {number}", held: 5) }
    if each(false, true) { _ = output_of("keep 1 2027-01-12", held: 4) }
    expect output_of("reschedule 1 --every 'week on Tue' --carry", held: 3) == """
      series 1: Call
        every week on Tue at 09:00 +13:00 for 60 min
        from Tue 2027-01-05 until Sun 2027-02-28, 8 occurrences
        #1 Tue 2027-01-05 canceled
        #2 Tue 2027-01-12 canceled
        #3 Tue 2027-01-19 changed to Tue 2027-01-19 09:00 +13:00, 60 min, Old
        #4 Tue 2027-01-26 changed to Tue 2027-01-26 09:00 +13:00, 60 min, Old
        #5 Tue 2027-02-02 canceled
        held: Wed 2027-01-06 changed to Wed 2027-01-06 09:00 +13:00, 60 min, New
        held: Wed 2027-01-20 changed to Wed 2027-01-20 09:00 +13:00, 60 min, New
        held: Wed 2027-01-27 canceled

      """
  })
}

test "an exception that was already held isn't carried" with scenarios {
  with_held_change(() => {
    _ = output_of("reschedule 1 --every 'week on Thu' --carry", held: 1)
    expect output_of("held", held: 1).contains("Tue 2027-01-12 changed")
  })
}

test "a carried change stays at a chosen time, even if that's the series' new one" with scenarios {
  with_calls(() => {
    _ = output_of("change 1 1 --at 10:00")
    _ = output_of("change 1 2 --on 2027-01-13")
    _ = output_of("reschedule 1 --every 'week on Wed' --at 10:00 --carry")
    _ = output_of("repattern 1 --every 'week on Tue,Wed'")
    expect output_of("list --until 2027-01-13") == """
      Tue 2027-01-05 10:00 +13:00, 60 min, Call (series 1 #1)
      Tue 2027-01-05 10:00 +13:00, 60 min, Call (series 1 #2)
      Tue 2027-01-12 10:00 +13:00, 60 min, Call (series 1 #3)
      Wed 2027-01-13 09:00 +13:00, 60 min, Call (series 1 #4)

      """
  })
}

test "a new time is refused if a held exception is too far outside the years" with scenarios {
  with_calls(() => {
    _ = output_of(
      "add Dawn --from 0001-01-01 --until 0001-01-04 --every day --at 00:00 --offset +23:59"
    )
    _ = output_of("cancel 2 1")
    _ = output_of("repattern 2 --every day --from 0001-01-03", held: 1)
    _ = output_of("restate 2 -23:59", held: 1)
    expect_error(1, "reschedule 2 --at 00:00", "outside the years")
    expect output_of("reschedule 2 --at 09:00", held: 1).contains("held: Sat 0000-12-30 canceled")
  })
}
