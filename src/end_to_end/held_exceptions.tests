// How repattern holds exceptions, how they're reported, and how keep and drop decide about them.
import server/scenarios
import /src/main { expect_error, in_apia, output_of, with_calls, with_no_calendar }

test "a new pattern renumbers the exceptions that fit it, and holds the others" with scenarios {
  with_calls(() => {
    _ = output_of("change 1 4 --at 14:00")
    _ = output_of("cancel 1 2")
    _ = output_of("cancel 1 5")
    expect output_of("repattern 1 --every '2 weeks on Tue,Thu'", held: 2) == """
      series 1: Call
        every 2 weeks on Tue,Thu at 09:00 +13:00 for 60 min
        from Tue 2027-01-05 until Sun 2027-02-28, 8 occurrences
        #5 Tue 2027-02-02 canceled
        held: Tue 2027-01-12 canceled
        held: Tue 2027-01-26 changed to Tue 2027-01-26 14:00 +13:00, 60 min, Call

      """
    expect output_of("held", held: 2) == """
      series 1: Tue 2027-01-12 canceled
      series 1: Tue 2027-01-26 changed to Tue 2027-01-26 14:00 +13:00, 60 min, Call

      """
  })
}

test "held exceptions apply again when their days come back" with scenarios {
  with_calls(() => {
    _ = output_of("cancel 1 6")
    shown = output_of("change 1 7 --title Budget")
    away = each("--every 'week on Wed'", "--every day --until 2027-01-31")
    _ = output_of("repattern 1 {away}", held: 2)
    expect output_of("repattern 1 --every 'week on Tue' --until 2027-02-28") == shown
  })
}

// Runs a command whose reader has gone, as after `| head`, and returns its standard error.
fn errors_with_output_lost(arguments: Str) -> Text {
  process = scenarios.start_command(arguments)
  process.close_output()
  expect process.wait_for_exit(10s) == 3
  process.stderr()
}

test "an exception that stops fitting is reported even if the output is lost" with scenarios {
  with_calls(() => {
    _ = output_of("cancel 1 4")
    errors = errors_with_output_lost("cal repattern 1 --every 'week on Wed'")
    expect errors.contains("1 exception held for a decision")
  })
}

test "keep and drop end the reports, and nothing comes back or is doubled" with scenarios {
  with_calls(() => {
    _ = output_of("cancel 1 1")
    _ = output_of("change 1 2 --on 2027-01-15 --title Budget")
    _ = output_of("change 1 3 --at 14:00")
    _ = output_of("repattern 1 --every 'week on Wed'", held: 3)
    expect_error(1, "drop 1 2027-01-05", "a canceled meeting never comes back")
    _ = output_of("keep 1 2027-01-05", held: 2)
    expect output_of("keep 1 2027-01-12", held: 1).contains("series 2: Budget")
    _ = output_of("drop 1 2027-01-19")
    expect_error(1, "keep 1 2027-01-12", "waiting for a decision")
    expect_error(1, "drop 1 2027-01-20", "waiting for a decision")

    _ = output_of("repattern 1 --every 'week on Tue'")
    expect output_of("list --until 2027-01-19") == """
      Fri 2027-01-15 09:00 +13:00, 60 min, Budget (series 2 #1)
      Tue 2027-01-19 09:00 +13:00, 60 min, Call (series 1 #3)

      """
    _ = output_of("repattern 1 --every 'week on Thu'", held: 2)
  })
}

test "a kept meeting's series can't grow over a meeting that's canceled" with scenarios {
  with_calls(() => {
    _ = output_of("cancel 1 2027-01-26")
    _ = output_of("change 1 2027-01-12 --minutes 90")
    _ = output_of("repattern 1 --every 'week on Wed'", held: 2)
    _ = output_of("keep 1 2027-01-12", held: 1)
    expect_error(1, "repattern 2 --every 'week on Tue' --until 2027-02-28", "a kept meeting")
    expect_error(1, "repattern 2 --every day --from 2027-01-11", "a kept meeting")
    expect output_of("list --from 2027-01-26 --until 2027-01-26", held: 1) == ""

    // The meeting itself can still be put on another clock, and moved.
    _ = output_of("restate 2 -11:00", held: 1)
    expect output_of("change 2 1 --on 2027-01-14", held: 1).contains("changed to Thu 2027-01-14")
  })
}

test "a cancellation that's held in the year 9999 can be kept" with scenarios {
  with_calls(() => {
    _ = output_of(
      "add Eve --from 9998-12-30 --until 9998-12-31 --every day --at 09:00 --offset -11:00"
    )
    _ = output_of("cancel 2 2")
    _ = output_of("repattern 2 --every day --until 9998-12-30", held: 1)
    expect output_of("restate 2 +13:00", held: 1).contains("held: Fri 9999-01-01 canceled")
    expect_error(1, "keep 2 9999-12-31", "waiting for a decision")
    _ = output_of("keep 2 9999-01-01")
  })
}

test "whatever is held can be decided by the date that's printed for it" with scenarios {
  (from, until, kept, lost) = each(
    ("0001-01-01", "0001-01-03", "--from 0001-01-03", 1),
    ("2027-01-01", "2027-01-03", "--from 2027-01-03", 1),
    ("9998-12-29", "9998-12-31", "--until 9998-12-29", 3),
  )
  (edit_it, decide_it) = each(("cancel 1 {lost}", "keep"), ("change 1 {lost} --title B", "drop"))
  clock = "--at {each("00:00", "23:59")} --offset {each("-23:59", "+00:00", "+23:59")}"
  with_no_calendar(() => {
    _ = output_of("add A --from {from} --until {until} --every day {clock}")
    _ = output_of(edit_it)
    _ = output_of("repattern 1 --every day {kept}", held: 1)
    _ = output_of("restate 1 {each("-23:59", "+00:00", "+23:59")}", held: 1)
    date = output_of("held", held: 1).words().list()[3]
    _ = output_of("{decide_it} 1 {date}")
  })
}

test "a moved call is split off, held and kept, and then listed in Pago Pago" with scenarios {
  with_no_calendar(() => {
    tuesdays = "  every week on Tue at 09:00 +13:00 for 60 min\n"
    whole = "series 1: Call\n{tuesdays}  from Tue 2027-05-18 until Wed 2027-06-30, 7 occurrences\n"
    moved = "Tue 2027-06-15 changed to Thu 2027-06-17 09:00 +13:00, 60 min, Budget"
    expect output_of(
      "add Call --from 2027-05-18 --until 2027-06-30 --every 'week on Tue' {in_apia}"
    ) == whole
    expect output_of("change 1 2027-06-15 --on 2027-06-17 --title Budget")
      == "{whole}  #5 {moved}\n"
    expect output_of("split 1 2027-05-29") == """
      series 1: Call
        every week on Tue at 09:00 +13:00 for 60 min
        from Tue 2027-05-18 until Fri 2027-05-28, 2 occurrences
      series 2: Call
        every week on Tue at 09:00 +13:00 for 60 min
        from Sat 2027-05-29 until Wed 2027-06-30, 5 occurrences
        #3 {moved}

      """
    expect output_of("repattern 2 --every 'week on Wed'", held: 1) == """
      series 2: Call
        every week on Wed at 09:00 +13:00 for 60 min
        from Sat 2027-05-29 until Wed 2027-06-30, 5 occurrences
        held: {moved}

      """
    expect output_of("held", held: 1) == "series 2: {moved}\n"
    expect output_of("keep 2 2027-06-15") == """
      series 2: Call
        every week on Wed at 09:00 +13:00 for 60 min
        from Sat 2027-05-29 until Wed 2027-06-30, 5 occurrences
      series 3: Budget
        1 individual meeting at 09:00 +13:00 for 60 min
        from Thu 2027-06-17 until Thu 2027-06-17, 1 occurrence
        #1 Thu 2027-06-17

      """
    expect output_of("list --offset -11:00 --from 2027-06-15 --until 2027-06-22") == """
      Tue 2027-06-15 09:00 -11:00, 60 min, Call (series 2 #3)
      Wed 2027-06-16 09:00 -11:00, 60 min, Budget (series 3 #1)
      Tue 2027-06-22 09:00 -11:00, 60 min, Call (series 2 #4)

      """
  })
}
