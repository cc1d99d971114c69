// Canceling and changing one meeting, by its number or its date.
import server/scenarios
import /src/main { expect_error, output_of, with_calls }

test "a meeting is canceled or changed by its number or its date" with scenarios {
  with_calls(() => {
    _ = output_of("cancel 1 2")
    _ = output_of("change 1 2027-01-19 --on 2027-01-27 --title Budget")
    expect output_of("change 1 3 --at 14:00 --minutes 90") == """
      series 1: Call
        every week on Tue at 09:00 +13:00 for 60 min
        from Tue 2027-01-05 until Sun 2027-02-28, 8 occurrences
        #2 Tue 2027-01-12 canceled
        #3 Tue 2027-01-19 changed to Wed 2027-01-27 14:00 +13:00, 90 min, Budget

      """
    expect output_of("list --until 2027-01-31") == """
      Tue 2027-01-05 09:00 +13:00, 60 min, Call (series 1 #1)
      Tue 2027-01-26 09:00 +13:00, 60 min, Call (series 1 #4)
      Wed 2027-01-27 14:00 +13:00, 90 min, Budget (series 1 #3)

      """
  })
}

test "cancel and change need a meeting that's there" with scenarios {
  with_calls(() => {
    _ = output_of("cancel 1 2027-01-12")
    expect_error(1, "change 1 2 --at 10:00", "a canceled meeting never comes back")
    for meeting in ["0", "9", "2027-01-13"] {
      expect_error(1, "cancel 1 {meeting}", "no such meeting")
      expect_error(1, "change 1 {meeting} --at 10:00", "no such meeting")
    }

    for id in [0, 2] { expect_error(1, "cancel {id} 1", "no such series") }
    expect_error(2, "change 1 1", "give --on, --at, --minutes or --title")
    expect_error(2, "cancel 1 1", "other: no such file or folder", calendar: "other")
  })
}

test "a date that another meeting was moved to is refused, but a number isn't" with scenarios {
  with_calls(() => {
    // The date's own meeting is moved, canceled or still there, or it has none.
    (date, first_edit) = each(
      ("2027-01-19", "change 1 2027-01-19 --on 2027-01-26 --title Budget"),
      ("2027-01-19", "cancel 1 2027-01-19"),
      ("2027-01-19", "change 1 2027-01-19 --title Budget"),
      ("2027-01-20", "change 1 2027-01-19 --title Budget"),
    )
    _ = output_of(first_edit)
    _ = output_of("change 1 2027-01-12 --on {date}")
    message = "a meeting was moved to that date, so give an occurrence number"
    expect_error(1, "cancel 1 {date}", message)
    expect_error(1, "change 1 {date} --minutes 30", message)

    expect output_of("cancel 1 3").contains("#3 Tue 2027-01-19 canceled")
    expect output_of("change 1 2 --minutes 30").contains("{date} 09:00 +13:00, 30 min")
  })
}

test "the date that a meeting was moved to is read on its series' clock" with scenarios {
  with_calls(() => {
    _ = output_of("change 1 2 --on 2027-01-19 --at {each("00:00", "23:59")}")
    expect_error(1, "cancel 1 2027-01-19", "occurrence number")
    _ = output_of("restate 1 -11:00")
    expect_error(1, "cancel 1 2027-01-18", "occurrence number")
    expect_error(1, "cancel 1 2027-01-19", "no such meeting")
  })
}

test "a date still works if no other meeting of its series starts on it" with scenarios {
  with_calls(() => {
    // A held change doesn't count, and nor does one that was canceled or is in another series.
    for number in [1, 6, 7] { _ = output_of("change 1 {number} --on 2027-01-19") }
    _ = output_of("cancel 1 2027-01-05")
    _ = output_of("split 1 7")
    _ = output_of("end 1 5", held: 1)

    // Nor does the date's own meeting, at another time of day.
    _ = output_of("change 1 2027-01-19 --at 14:00", held: 1)
    expect output_of("cancel 1 2027-01-19", held: 1).contains("#3 Tue 2027-01-19 canceled")
  })
}

test "the other commands take a date that a meeting was moved to" with scenarios {
  with_calls(() => {
    _ = output_of("change 1 2 --on 2027-01-19")
    _ = output_of(
      each("split 1 2027-01-19", "end 1 2027-01-19", "reschedule 1 --starting 2027-01-19 --title B")
    )
  })
}
