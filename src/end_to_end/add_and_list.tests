// Adding a series, and printing the calendar.
import server/scenarios
import /src/main { expect_error, in_apia, output_of, with_calls }

test "add saves a series, and show prints it" with scenarios {
  with_calls(() => {
    _ = output_of("add 'Site visit' --from 2027-01-14 --at 14:30 --offset -11:00 --minutes 90")
    expect output_of("show") == """
      series 1: Call
        every week on Tue at 09:00 +13:00 for 60 min
        from Tue 2027-01-05 until Sun 2027-02-28, 8 occurrences
      series 2: Site visit
        1 individual meeting at 14:30 -11:00 for 90 min
        from Thu 2027-01-14 until Thu 2027-01-14, 1 occurrence
        #1 Thu 2027-01-14

      """
  })
}

test "add refuses a series that makes no sense" with scenarios {
  with_calls(() => {
    add = "add A --from 2027-01-05 {in_apia}"
    expect_error(1, "{add} --every day --until 2027-01-04", "no meetings")
    expect_error(2, "{add} --every day", "--every and --until go together")
    expect_error(2, "{add} --every fortnight --until 2027-12-31", "has to be a pattern")
    expect_error(2, "{add} --minutes 0", "has to be 1 or more")
    expect_error(2, "add A --from 2027-02-30 {in_apia}", "has to be a date")
    expect_error(2, "add ' ' --from 2027-01-05 {in_apia}", "isn't blank")
  })
}

test "list merges the series by time, on their own clocks or on one" with scenarios {
  with_calls(() => {
    _ = output_of("add Visit --from 2027-01-11 --at 14:30 --offset -11:00")
    expect output_of("list --from 2027-01-11 --until 2027-01-12") == """
      Tue 2027-01-12 09:00 +13:00, 60 min, Call (series 1 #2)
      Mon 2027-01-11 14:30 -11:00, 60 min, Visit (series 2 #1)

      """
    expect output_of("list --offset -11:00 --until 2027-01-11") == """
      Mon 2027-01-04 09:00 -11:00, 60 min, Call (series 1 #1)
      Mon 2027-01-11 09:00 -11:00, 60 min, Call (series 1 #2)
      Mon 2027-01-11 14:30 -11:00, 60 min, Visit (series 2 #1)

      """
  })
}
