// The example in README.md, which has to run as it's shown there.
import server/scenarios
import /src/main { in_apia, output_of, with_no_calendar }

test "the monthly call is restated, split and moved to Fridays" with scenarios {
  with_no_calendar(() => {
    second_tuesdays = "--from 2027-04-01 --until 2027-07-31 --every 'month on the 2nd Tue'"
    _ = output_of("add Review {second_tuesdays} {in_apia}")
    _ = output_of("cancel 1 2027-06-08")
    expect output_of("restate 1 -11:00") == """
      series 1: Review
        4 individual meetings at 09:00 -11:00 for 60 min
        from Wed 2027-03-31 until Fri 2027-07-30, 4 occurrences
        #1 Mon 2027-04-12
        #2 Mon 2027-05-10
        #3 Mon 2027-06-07 canceled
        #4 Mon 2027-07-12

      """
    _ = output_of("split 1 2027-06-01")
    expect output_of("repattern 2 --every 'month on the last Fri'", held: 1) == """
      series 2: Review
        every month on the last Fri at 09:00 -11:00 for 60 min
        from Tue 2027-06-01 until Fri 2027-07-30, 2 occurrences
        held: Mon 2027-06-07 canceled

      """
    _ = output_of("keep 2 2027-06-07")
    expect output_of("list --offset +13:00") == """
      Tue 2027-04-13 09:00 +13:00, 60 min, Review (series 1 #1)
      Tue 2027-05-11 09:00 +13:00, 60 min, Review (series 1 #2)
      Sat 2027-06-26 09:00 +13:00, 60 min, Review (series 2 #1)
      Sat 2027-07-31 09:00 +13:00, 60 min, Review (series 2 #2)

      """
  })
}
