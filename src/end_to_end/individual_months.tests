// Which months individual meetings have once they're given a pattern again.
import server/scenarios
import /src/main { expect_error, in_apia, output_of, with_no_calendar }

// Runs a test's commands on a calendar whose series 1 is six individual meetings, in the even
// months of 2027.
fn with_reviews(scene: fn()) {
  with_no_calendar(() => {
    every_other_month = "--every '2 months on the 2nd Tue' --until 2027-12-31"
    _ = output_of("add Review --from 2027-02-01 {in_apia} {every_other_month}")
    expect output_of("restate 1 -11:00").contains("6 individual meetings")
    scene()
  })
}

fn dates_from(first: Str) -> Text {
  output_of("list --from {first}").lines().map(line => copy line.words().list()[1]).join(" ")
}

test "individual meetings keep their months under a monthly pattern" with scenarios {
  with_reviews(() => {
    every = "--every '2 months on the 2nd Mon'"
    commands: List<Text> = each(
      ["split 1 2027-05-01", "repattern 2 {every}"],
      ["split 1 2027-05-01", "reschedule 2 {every}"],
      ["reschedule 1 --starting 2027-05-01 {every}"],
    )
    for command in commands { _ = output_of(command) }
    expect dates_from("2027-05-01") == "2027-06-14 2027-08-09 2027-10-11 2027-12-13"
  })
}

test "individual meetings are rescheduled, and one is moved onto another's date" with scenarios {
  with_reviews(() => {
    rescheduled = """
      series 2: Review
        every 2 months on the 2nd Mon at 09:00 -11:00 for 60 min
        from Sat 2027-05-01 until Thu 2027-12-30, 4 occurrences

      """
    expect output_of("reschedule 1 --starting 2027-05-01 --every '2 months on the 2nd Mon'") == """
      series 1: Review
        2 individual meetings at 09:00 -11:00 for 60 min
        from Sun 2027-01-31 until Fri 2027-04-30, 2 occurrences
        #1 Mon 2027-02-08
        #2 Mon 2027-04-12
      {rescheduled}
      """
    expect output_of("change 2 2027-06-14 --on 2027-08-09 --at 14:00")
      == rescheduled
        + "  #1 Mon 2027-06-14 changed to Mon 2027-08-09 14:00 -11:00, 60 min, Review\n"
    expect_error(1, "cancel 2 2027-08-09", "occurrence number")
  })
}

test "a first occurrence sets the months even if it's canceled or moved" with scenarios {
  with_reviews(() => {
    _ = output_of("split 1 2027-05-01")
    _ = output_of(each("cancel 2 1", "change 2 1 --on 2027-05-31"))
    _ = output_of("repattern 2 --every '3 months on day 7'")
    expect dates_from("2027-06-08") == "2027-09-07 2027-12-07"
  })
}

test "a single meeting keeps its month, and a pattern that leaves no meeting is refused"
    with scenarios {
  with_no_calendar(() => {
    _ = output_of("add Visit --from 2027-01-20 {in_apia}")
    repattern = "repattern 1 --every '2 months on day 5'"
    expect_error(1, "{repattern} --until 2027-02-28", "no meetings")
    _ = output_of("{repattern} --until 2027-06-30")
    expect dates_from("2027-01-01") == "2027-03-05 2027-05-05"
  })
}

test "--from, or a daily or weekly pattern, starts individual meetings afresh" with scenarios {
  (options, dates) = each(
    ("--every '2 months on day 5' --from 2027-05-01 --until 2027-07-31", "2027-05-05 2027-07-05"),
    ("--every '2 weeks on Mon' --until 2027-05-20", "2027-05-03 2027-05-17"),
    ("--every '10 days' --until 2027-05-20", "2027-05-01 2027-05-11"),
  )
  with_reviews(() => {
    _ = output_of("split 1 2027-05-01")
    _ = output_of("repattern 2 {options}")
    expect dates_from("2027-05-01") == dates
  })
}

test "a restate can push the first occurrence into another month, and --from chooses the months"
    with scenarios {
  with_no_calendar(() => {
    every_other_month = "--every '2 months on the 1st Tue' --until 2027-10-31"
    _ = output_of("add Review --from 2027-06-01 {in_apia} {every_other_month}")
    expect output_of("restate 1 -11:00").contains("#1 Mon 2027-05-31")
    _ = output_of("repattern 1 --every '2 months on the 1st Mon'")
    expect dates_from("2027-01-01") == "2027-07-05 2027-09-06"
    _ = output_of("repattern 1 --every '2 months on the 1st Mon' --from 2027-06-01")
    expect dates_from("2027-01-01") == "2027-06-07 2027-08-02 2027-10-04"
  })
}
