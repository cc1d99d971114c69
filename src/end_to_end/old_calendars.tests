// Calendars that earlier versions saved.
import server/scenarios
import /src/main { expect_error, output_of, with_file }

// The first version of the program saved this calendar, and printed these two texts from it. It has
// every kind of pattern, weekday and exception, both parts of a split, and days before 1970. The
// office has files like it, so never make it again. If the layout changes, add another beside it.
const office_calendar: [u8] = embed "../golden/office.cal"
const office_shown: [u8] = embed "../golden/office.show.txt"
const office_listed: [u8] = embed "../golden/office.list.txt"

fn with_office_calendar(scene: fn()) { with_file("cal", office_calendar, scene) }

test "a calendar that was saved earlier has the same series and meetings" with scenarios {
  with_office_calendar(() => {
    expect output_of("show", held: 2) == office_shown.utf8_lossy()
    expect output_of("list --offset +00:00", held: 2) == office_listed.utf8_lossy()
  })
}

test "a calendar that was saved earlier remembers its split and its decisions" with scenarios {
  with_office_calendar(() => {
    expect_error(1, "repattern 1 --every day --until 2027-02-08", "was split")
    expect_error(1, "repattern 2 --every day --from 2027-02-07", "was split")
    expect output_of("repattern 1 --every day", held: 2).contains("35 occurrences")
    expect output_of("repattern 2 --every day", held: 2).contains("34 occurrences")
    expect output_of("repattern 4 --every day").contains("#2 Mon 2027-08-02 canceled")
  })
}

test "a calendar that was saved earlier can be rescheduled, and back" with scenarios {
  with_office_calendar(() => {
    _ = output_of("reschedule 1 --at 23:45", held: 2)
    expect_error(1, "repattern 1 --every day --until 2027-02-08", "was split")
    _ = output_of("reschedule 1 --at 09:00", held: 2)
    expect output_of("show", held: 2) == office_shown.utf8_lossy()
  })
}

test "a calendar that was saved earlier is saved again as the same bytes" with scenarios {
  with_office_calendar(() => {
    _ = output_of("restate 1 -11:00", held: 2)  // The series is on that clock already.
    expect scenarios.read_file_bytes("cal") == copy office_calendar
  })
}
