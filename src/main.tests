// These tests run the real main on a simulated machine.
import sim
import server/scenarios {
  CommandResult, check_all_or_nothing, check_concurrent, read_file, run_command,
}

pub const in_apia = "--at 09:00 --offset +13:00"
pub const save_warning = "the edit may have been saved, so check with show before repeating it"

pub fn with_no_calendar(scene: fn()) { scenarios.run(main, autostart: false, scene) }

pub fn with_file(name: Str, contents: [u8], scene: fn()) {
  scenarios.run(main, autostart: false, files: [(name, contents)], scene)
}

// Runs a test's commands on a machine whose calendar, `cal`, has eight weekly calls as series 1.
pub fn with_calls(scene: fn()) {
  with_file("notes", "hello", () => {
    _ = output_of("add Call --from 2027-01-05 {in_apia} --every 'week on Tue' --until 2027-02-28")
    scene()
  })
}

// The same, once the calls have moved to Wednesdays. A change to the one on 2027-01-12 is held.
pub fn with_held_change(scene: fn()) {
  with_calls(() => {
    _ = output_of("change 1 2 --title Budget")
    _ = output_of("repattern 1 --every 'week on Wed'", held: 1)
    scene()
  })
}

// Runs a command that has to succeed, and to leave this many exceptions undecided.
pub fn output_of(command: Str, held: Int = 0) -> Text {
  outcome = run_command("cal {command}")
  reminder = "splitter: {held.with_noun("exception")} held for a decision\n"
  expect outcome.stderr == (if held == 0 { "" } else { reminder }) and outcome.exit_code == 0
  outcome.stdout
}

// Lists the meetings without their series and numbers.
pub fn meetings_in_utc() -> List<Text> {
  output_of("list --offset +00:00").lines().map(line => copy line.cut_last('(').0)
}

// Checks that a command exits with this code and message, and leaves `cal` as it was.
pub fn expect_error(exit_code: u8, command: Str, message: Str, calendar: Str = "cal") {
  saved = scenarios.read_file_bytes("cal")
  outcome = run_command("{calendar} {command}")
  expect outcome.exit_code == exit_code and outcome.stdout == ""
  expect outcome.stderr.contains(message)
  expect not outcome.stderr.contains(save_warning)
  expect scenarios.read_file_bytes("cal") == saved
}

test "add saves a series, and show prints it" with scenarios {
  with_calls(() => {
    _ = output_of("add 'Site visit' --from 2027-01-14 --at 14:30 --offset -11:00 --minutes 90")
    expect output_of("show") == """
      series 1: Call
        every week on Tue at 09:00 +13:00 for 60 min
        from Tue 2027-01-05 until Sun 2027-02-28, 8 occurrences
      series 2: Site visit
        1 individual meeting at 14:30 -11:00 for 90 min
        from Thu 2027-01-14 until Thu 2027-01-14, 1 occurrence
        #1 Thu 2027-01-14

      """
  })
}

test "add refuses a series that makes no sense" with scenarios {
  with_calls(() => {
    add = "add A --from 2027-01-05 {in_apia}"
    expect_error(1, "{add} --every day --until 2027-01-04", "no meetings")
    expect_error(2, "{add} --every day", "--every and --until go together")
    expect_error(2, "{add} --every fortnight --until 2027-12-31", "has to be a pattern")
    expect_error(2, "{add} --minutes 0", "has to be 1 or more")
    expect_error(2, "add A --from 2027-02-30 {in_apia}", "has to be a date")
    expect_error(2, "add ' ' --from 2027-01-05 {in_apia}", "isn't blank")
  })
}

test "a pasted title is refused by naming the character that's in the way" with scenarios {
  with_calls(() => {
    expect_error(2, "add 'Call\t' --from 2027-01-05 {in_apia}", "U+0009")
    expect_error(2, "change 1 1 --title 'Call\u{200e}'", "U+200E")
  })
}

test "a title may have the character that replaces damaged text" with scenarios {
  with_calls(() => {
    expect output_of("reschedule 1 --title '\u{fffd}'").contains("series 1: \u{fffd}")
  })
}

// What a title is drawn from. `fault` is how a piece that isn't acceptable has to be named.
table Piece | text: Str   | is_blank: Bool | fault: Str? {
  word      | "Sāmoa"     | false          | none
  equals    | "="         | false          | none
  emoji     | "\u{1f4de}" | false          | none
  space     | " "         | true           | none
  joiner    | "\u{200d}"  | true           | none
  tab       | "\t"        | true           | "U+0009"
  newline   | "\n"        | true           | "U+000A"
  separator | "\u{2028}"  | true           | "U+2028"
  escape    | "\u{1b}"    | false          | "U+001B"
  delete    | "\u{7f}"    | false          | "U+007F"
  mark      | "\u{200e}"  | false          | "U+200E"
  override  | "\u{202e}"  | false          | "U+202E"
}

type Pieces = List<Piece> where it.size <= 4

test "a title is accepted, or is refused for a reason that's true of it" (pieces: Pieces)
    with scenarios {
  title = pieces.map(piece => copy piece.text).join("")
  (command, name) = each(
    ("add '{title}' --from 2027-01-05 {in_apia}", "TITLE"),
    ("add --from 2027-01-05 {in_apia} -- '{title}'", "TITLE"),
    ("change 1 1 --title '{title}' --at 10:00", "--title"),
    ("change --title='{title}' 1 1", "--title"),
    ("reschedule 1 --at 10:00 --title '{title}'", "--title"),
    ("reschedule 1 --title='{title}'", "--title"),
  )
  with_calls(() => {
    if pieces.all(piece => piece.is_blank) {
      expect_error(2, command, "{name}: has to be one line that isn't blank")
    } else if pieces.filter_map(piece => piece.fault).first() is some(fault) {
      expect_error(2, command, "{name}: can't contain {fault}")
    } else {
      expect output_of(command).contains(title)
    }
  })
}

test "list merges the series by time, on their own clocks or on one" with scenarios {
  with_calls(() => {
    _ = output_of("add Visit --from 2027-01-11 --at 14:30 --offset -11:00")
    expect output_of("list --from 2027-01-11 --until 2027-01-12") == """
      Tue 2027-01-12 09:00 +13:00, 60 min, Call (series 1 #2)
      Mon 2027-01-11 14:30 -11:00, 60 min, Visit (series 2 #1)

      """
    expect output_of("list --offset -11:00 --until 2027-01-11") == """
      Mon 2027-01-04 09:00 -11:00, 60 min, Call (series 1 #1)
      Mon 2027-01-11 09:00 -11:00, 60 min, Call (series 1 #2)
      Mon 2027-01-11 14:30 -11:00, 60 min, Visit (series 2 #1)

      """
  })
}

test "a meeting is canceled or changed by its number or its date" with scenarios {
  with_calls(() => {
    _ = output_of("cancel 1 2")
    _ = output_of("change 1 2027-01-19 --on 2027-01-27 --title Budget")
    expect output_of("change 1 3 --at 14:00 --minutes 90") == """
      series 1: Call
        every week on Tue at 09:00 +13:00 for 60 min
        from Tue 2027-01-05 until Sun 2027-02-28, 8 occurrences
        #2 Tue 2027-01-12 canceled
        #3 Tue 2027-01-19 changed to Wed 2027-01-27 14:00 +13:00, 90 min, Budget

      """
    expect output_of("list --until 2027-01-31") == """
      Tue 2027-01-05 09:00 +13:00, 60 min, Call (series 1 #1)
      Tue 2027-01-26 09:00 +13:00, 60 min, Call (series 1 #4)
      Wed 2027-01-27 14:00 +13:00, 90 min, Budget (series 1 #3)

      """
  })
}

test "cancel and change need a meeting that's there" with scenarios {
  with_calls(() => {
    _ = output_of("cancel 1 2027-01-12")
    expect_error(1, "change 1 2 --at 10:00", "a canceled meeting never comes back")
    for meeting in ["0", "9", "2027-01-13"] {
      expect_error(1, "cancel 1 {meeting}", "no such meeting")
      expect_error(1, "change 1 {meeting} --at 10:00", "no such meeting")
    }

    for id in [0, 2] { expect_error(1, "cancel {id} 1", "no such series") }
    expect_error(2, "change 1 1", "give --on, --at, --minutes or --title")
    expect_error(2, "cancel 1 1", "other: no such file or folder", calendar: "other")
  })
}

test "a date that another meeting was moved to is refused, but a number isn't" with scenarios {
  with_calls(() => {
    // The date's own meeting is moved, canceled or still there, or it has none.
    (date, first_edit) = each(
      ("2027-01-19", "change 1 2027-01-19 --on 2027-01-26 --title Budget"),
      ("2027-01-19", "cancel 1 2027-01-19"),
      ("2027-01-19", "change 1 2027-01-19 --title Budget"),
      ("2027-01-20", "change 1 2027-01-19 --title Budget"),
    )
    _ = output_of(first_edit)
    _ = output_of("change 1 2027-01-12 --on {date}")
    message = "a meeting was moved to that date, so give an occurrence number"
    expect_error(1, "cancel 1 {date}", message)
    expect_error(1, "change 1 {date} --minutes 30", message)

    expect output_of("cancel 1 3").contains("#3 Tue 2027-01-19 canceled")
    expect output_of("change 1 2 --minutes 30").contains("{date} 09:00 +13:00, 30 min")
  })
}

test "the date that a meeting was moved to is read on its series' clock" with scenarios {
  with_calls(() => {
    _ = output_of("change 1 2 --on 2027-01-19 --at {each("00:00", "23:59")}")
    expect_error(1, "cancel 1 2027-01-19", "occurrence number")
    _ = output_of("restate 1 -11:00")
    expect_error(1, "cancel 1 2027-01-18", "occurrence number")
    expect_error(1, "cancel 1 2027-01-19", "no such meeting")
  })
}

test "a date still works if no other meeting of its series starts on it" with scenarios {
  with_calls(() => {
    // A held change doesn't count, and nor does one that was canceled or is in another series.
    for number in [1, 6, 7] { _ = output_of("change 1 {number} --on 2027-01-19") }
    _ = output_of("cancel 1 2027-01-05")
    _ = output_of("split 1 7")
    _ = output_of("end 1 5", held: 1)

    // Nor does the date's own meeting, at another time of day.
    _ = output_of("change 1 2027-01-19 --at 14:00", held: 1)
    expect output_of("cancel 1 2027-01-19", held: 1).contains("#3 Tue 2027-01-19 canceled")
  })
}

test "the other commands take a date that a meeting was moved to" with scenarios {
  with_calls(() => {
    _ = output_of("change 1 2 --on 2027-01-19")
    _ = output_of(
      each("split 1 2027-01-19", "end 1 2027-01-19", "reschedule 1 --starting 2027-01-19 --title B")
    )
  })
}

test "split renumbers the later exceptions, and no meeting moves" with scenarios {
  with_calls(() => {
    _ = output_of("cancel 1 2")
    _ = output_of("change 1 4 --on 2027-02-03")
    _ = output_of("cancel 1 6")
    meetings = meetings_in_utc()
    expect output_of("split 1 {each("5", "2027-02-02")}") == """
      series 1: Call
        every week on Tue at 09:00 +13:00 for 60 min
        from Tue 2027-01-05 until Mon 2027-02-01, 4 occurrences
        #2 Tue 2027-01-12 canceled
        #4 Tue 2027-01-26 changed to Wed 2027-02-03 09:00 +13:00, 60 min, Call
      series 2: Call
        every week on Tue at 09:00 +13:00 for 60 min
        from Tue 2027-02-02 until Sun 2027-02-28, 4 occurrences
        #2 Tue 2027-02-09 canceled

      """
    expect meetings_in_utc() == meetings
  })
}

test "split leaves no empty series" with scenarios {
  with_calls(() => {
    for meeting in ["1", "0001-01-01", "2027-02-24"] {
      expect_error(1, "split 1 {meeting}", "an occurrence on each side")
    }
  })
}

test "a new pattern renumbers the exceptions that fit it, and holds the others" with scenarios {
  with_calls(() => {
    _ = output_of("change 1 4 --at 14:00")
    _ = output_of("cancel 1 2")
    _ = output_of("cancel 1 5")
    expect output_of("repattern 1 --every '2 weeks on Tue,Thu'", held: 2) == """
      series 1: Call
        every 2 weeks on Tue,Thu at 09:00 +13:00 for 60 min
        from Tue 2027-01-05 until Sun 2027-02-28, 8 occurrences
        #5 Tue 2027-02-02 canceled
        held: Tue 2027-01-12 canceled
        held: Tue 2027-01-26 changed to Tue 2027-01-26 14:00 +13:00, 60 min, Call

      """
    expect output_of("held", held: 2) == """
      series 1: Tue 2027-01-12 canceled
      series 1: Tue 2027-01-26 changed to Tue 2027-01-26 14:00 +13:00, 60 min, Call

      """
  })
}

test "held exceptions apply again when their days come back" with scenarios {
  with_calls(() => {
    _ = output_of("cancel 1 6")
    shown = output_of("change 1 7 --title Budget")
    away = each("--every 'week on Wed'", "--every day --until 2027-01-31")
    _ = output_of("repattern 1 {away}", held: 2)
    expect output_of("repattern 1 --every 'week on Tue' --until 2027-02-28") == shown
  })
}

test "one part of a split can't grow over a meeting that's canceled in the other" with scenarios {
  with_calls(() => {
    _ = output_of("cancel 1 4")
    _ = output_of("cancel 1 5")
    _ = output_of("split 1 5")
    expect_error(1, "repattern 1 --every day --until 2027-02-02", "was split")
    expect_error(1, "repattern 2 --every day --from 2027-02-01", "was split")
    expect_error(1, "repattern 2 --every 'month on day 1'", "no meetings")
    expect output_of("repattern 1 --every day --from 2026-12-31").contains("33 occurrences")
    expect output_of("repattern 2 --every day --until 2027-03-01").contains("28 occurrences")
  })
}

test "keep and drop end the reports, and nothing comes back or is doubled" with scenarios {
  with_calls(() => {
    _ = output_of("cancel 1 1")
    _ = output_of("change 1 2 --on 2027-01-15 --title Budget")
    _ = output_of("change 1 3 --at 14:00")
    _ = output_of("repattern 1 --every 'week on Wed'", held: 3)
    expect_error(1, "drop 1 2027-01-05", "a canceled meeting never comes back")
    _ = output_of("keep 1 2027-01-05", held: 2)
    expect output_of("keep 1 2027-01-12", held: 1).contains("series 2: Budget")
    _ = output_of("drop 1 2027-01-19")
    expect_error(1, "keep 1 2027-01-12", "waiting for a decision")
    expect_error(1, "drop 1 2027-01-20", "waiting for a decision")

    _ = output_of("repattern 1 --every 'week on Tue'")
    expect output_of("list --until 2027-01-19") == """
      Fri 2027-01-15 09:00 +13:00, 60 min, Budget (series 2 #1)
      Tue 2027-01-19 09:00 +13:00, 60 min, Call (series 1 #3)

      """
    _ = output_of("repattern 1 --every 'week on Thu'", held: 2)
  })
}

test "a kept meeting's series can't grow over a meeting that's canceled" with scenarios {
  with_calls(() => {
    _ = output_of("cancel 1 2027-01-26")
    _ = output_of("change 1 2027-01-12 --minutes 90")
    _ = output_of("repattern 1 --every 'week on Wed'", held: 2)
    _ = output_of("keep 1 2027-01-12", held: 1)
    expect_error(1, "repattern 2 --every 'week on Tue' --until 2027-02-28", "a kept meeting")
    expect_error(1, "repattern 2 --every day --from 2027-01-11", "a kept meeting")
    expect output_of("list --from 2027-01-26 --until 2027-01-26", held: 1) == ""

    // The meeting itself can still be put on another clock, and moved.
    _ = output_of("restate 2 -11:00", held: 1)
    expect output_of("change 2 1 --on 2027-01-14", held: 1).contains("changed to Thu 2027-01-14")
  })
}

test "restate moves the dates and the exceptions, and no meeting" with scenarios {
  with_calls(() => {
    _ = output_of("cancel 1 2")
    _ = output_of("change 1 3 --at 14:00")
    _ = output_of("repattern 1 --every '2 weeks on Mon,Tue'", held: 1)
    meetings = output_of("list --offset +00:00", held: 1)
    expect output_of("restate 1 -11:00", held: 1) == """
      series 1: Call
        every 2 weeks on Mon,Sun at 09:00 -11:00 for 60 min, in weeks that begin on Sun
        from Mon 2027-01-04 until Sat 2027-02-27, 7 occurrences
        #3 Mon 2027-01-18 changed to Mon 2027-01-18 14:00 -11:00, 60 min, Call
        held: Mon 2027-01-11 canceled

      """
    expect output_of("list --offset +00:00", held: 1) == meetings
    expect output_of("repattern 1 --every 'week on Mon'").contains("#2 Mon 2027-01-11 canceled")
  })
}

test "two weekly series that --carry treats differently are shown differently" with scenarios {
  with_no_calendar(() => {
    mondays = "--from 2027-05-17 --until 2027-06-30 --every 'week on Mon'"
    sundays = "--from 2027-05-16 --until 2027-06-29 --every 'week on Sun'"
    _ = output_of("add Call {mondays} {in_apia}")
    _ = output_of("restate 1 -11:00")
    _ = output_of("add Call {sundays} --at 09:00 --offset -11:00")
    expect output_of("show") == """
      series 1: Call
        every week on Sun at 09:00 -11:00 for 60 min, in weeks that begin on Sun
        from Sun 2027-05-16 until Tue 2027-06-29, 7 occurrences
      series 2: Call
        every week on Sun at 09:00 -11:00 for 60 min
        from Sun 2027-05-16 until Tue 2027-06-29, 7 occurrences

      """
    for id in [1, 2] { _ = output_of("cancel {id} 2027-06-06") }
    expect output_of("reschedule 1 --every 'week on Mon' --carry").contains("06-07 canceled")
    expect output_of("reschedule 2 --every 'week on Mon' --carry").contains("05-31 canceled")
  })
}

test "restate writes individual meetings where no monthly pattern fits" with scenarios {
  with_calls(() => {
    second_tuesdays = "--every 'month on the 2nd Tue' --until 2027-07-31"
    _ = output_of("add Review --from 2027-04-01 {in_apia} {second_tuesdays}")
    shown = output_of("cancel 2 3")
    meetings = meetings_in_utc()
    expect output_of("restate 2 -11:00") == """
      series 2: Review
        4 individual meetings at 09:00 -11:00 for 60 min
        from Wed 2027-03-31 until Fri 2027-07-30, 4 occurrences
        #1 Mon 2027-04-12
        #2 Mon 2027-05-10
        #3 Mon 2027-06-07 canceled
        #4 Mon 2027-07-12

      """
    expect meetings_in_utc() == meetings
    expect output_of("restate 2 +13:00") == shown
  })
}

test "an edit that needs a date outside the allowed years is refused" with scenarios {
  with_calls(() => {
    _ = output_of("change 1 1 --on 0001-01-01")
    _ = output_of("restate 1 -11:00")
    expect_error(1, "change 1 1 --at 10:00", "outside the years")
    _ = output_of("repattern 1 --every 'week on Fri'", held: 1)
    expect_error(1, "keep 1 2027-01-04", "outside the years")
    _ = output_of("add Last --from 9998-12-31 --at 09:00 --offset -11:00", held: 1)
    expect_error(1, "restate 2 +13:00", "outside the years")
  })
}

test "a late part of a series that began in the year 0001 can be restated" with scenarios {
  phrase = each("day", "3 days", "2 weeks on Mon,Tue", "month on day 1", "month on the 1st Mon")
  with_no_calendar(() => {
    _ = output_of("add A --from 0001-01-01 --until 0003-12-31 --every '{phrase}' {in_apia}")
    _ = output_of("split 1 0003-01-10")
    meetings = meetings_in_utc()
    _ = output_of("restate 2 {each("-11:00", "-23:59")}")
    expect meetings_in_utc() == meetings
  })
}

test "a cancellation that's held in the year 9999 can be kept" with scenarios {
  with_calls(() => {
    _ = output_of(
      "add Eve --from 9998-12-30 --until 9998-12-31 --every day --at 09:00 --offset -11:00"
    )
    _ = output_of("cancel 2 2")
    _ = output_of("repattern 2 --every day --until 9998-12-30", held: 1)
    expect output_of("restate 2 +13:00", held: 1).contains("held: Fri 9999-01-01 canceled")
    expect_error(1, "keep 2 9999-12-31", "waiting for a decision")
    _ = output_of("keep 2 9999-01-01")
  })
}

test "whatever is held can be decided by the date that's printed for it" with scenarios {
  (from, until, kept, lost) = each(
    ("0001-01-01", "0001-01-03", "--from 0001-01-03", 1),
    ("2027-01-01", "2027-01-03", "--from 2027-01-03", 1),
    ("9998-12-29", "9998-12-31", "--until 9998-12-29", 3),
  )
  (edit_it, decide_it) = each(("cancel 1 {lost}", "keep"), ("change 1 {lost} --title B", "drop"))
  clock = "--at {each("00:00", "23:59")} --offset {each("-23:59", "+00:00", "+23:59")}"
  with_no_calendar(() => {
    _ = output_of("add A --from {from} --until {until} --every day {clock}")
    _ = output_of(edit_it)
    _ = output_of("repattern 1 --every day {kept}", held: 1)
    _ = output_of("restate 1 {each("-23:59", "+00:00", "+23:59")}", held: 1)
    date = output_of("held", held: 1).words().list()[3]
    _ = output_of("{decide_it} 1 {date}")
  })
}

// Runs a command whose reader has gone, as after `| head`, and returns its standard error.
fn errors_with_output_lost(arguments: Str) -> Text {
  process = scenarios.start_command(arguments)
  process.close_output()
  expect process.wait_for_exit(10s) == 3
  process.stderr()
}

test "an exception that stops fitting is reported even if the output is lost" with scenarios {
  with_calls(() => {
    _ = output_of("cancel 1 4")
    errors = errors_with_output_lost("cal repattern 1 --every 'week on Wed'")
    expect errors.contains("1 exception held for a decision")
  })
}

test "a moved call is split off, held and kept, and then listed in Pago Pago" with scenarios {
  with_no_calendar(() => {
    tuesdays = "  every week on Tue at 09:00 +13:00 for 60 min\n"
    whole = "series 1: Call\n{tuesdays}  from Tue 2027-05-18 until Wed 2027-06-30, 7 occurrences\n"
    moved = "Tue 2027-06-15 changed to Thu 2027-06-17 09:00 +13:00, 60 min, Budget"
    expect output_of(
      "add Call --from 2027-05-18 --until 2027-06-30 --every 'week on Tue' {in_apia}"
    ) == whole
    expect output_of("change 1 2027-06-15 --on 2027-06-17 --title Budget")
      == "{whole}  #5 {moved}\n"
    expect output_of("split 1 2027-05-29") == """
      series 1: Call
        every week on Tue at 09:00 +13:00 for 60 min
        from Tue 2027-05-18 until Fri 2027-05-28, 2 occurrences
      series 2: Call
        every week on Tue at 09:00 +13:00 for 60 min
        from Sat 2027-05-29 until Wed 2027-06-30, 5 occurrences
        #3 {moved}

      """
    expect output_of("repattern 2 --every 'week on Wed'", held: 1) == """
      series 2: Call
        every week on Wed at 09:00 +13:00 for 60 min
        from Sat 2027-05-29 until Wed 2027-06-30, 5 occurrences
        held: {moved}

      """
    expect output_of("held", held: 1) == "series 2: {moved}\n"
    expect output_of("keep 2 2027-06-15") == """
      series 2: Call
        every week on Wed at 09:00 +13:00 for 60 min
        from Sat 2027-05-29 until Wed 2027-06-30, 5 occurrences
      series 3: Budget
        1 individual meeting at 09:00 +13:00 for 60 min
        from Thu 2027-06-17 until Thu 2027-06-17, 1 occurrence
        #1 Thu 2027-06-17

      """
    expect output_of("list --offset -11:00 --from 2027-06-15 --until 2027-06-22") == """
      Tue 2027-06-15 09:00 -11:00, 60 min, Call (series 2 #3)
      Wed 2027-06-16 09:00 -11:00, 60 min, Budget (series 3 #1)
      Tue 2027-06-22 09:00 -11:00, 60 min, Call (series 2 #4)

      """
  })
}
