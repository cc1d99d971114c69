// These tests run the real main on a simulated machine.
import sim
import server/scenarios {
  CommandResult, check_all_or_nothing, check_concurrent, read_file, run_command,
}

pub const in_apia = "--at 09:00 --offset +13:00"
pub const save_warning = "the edit may have been saved, so check with show before repeating it"

pub fn with_no_calendar(scene: fn()) { scenarios.run(main, autostart: false, scene) }

pub fn with_file(name: Str, contents: [u8], scene: fn()) {
  scenarios.run(main, autostart: false, files: [(name, contents)], scene)
}

// Runs a test's commands on a machine whose calendar, `cal`, has eight weekly calls as series 1.
pub fn with_calls(scene: fn()) {
  with_file("notes", "hello", () => {
    _ = output_of("add Call --from 2027-01-05 {in_apia} --every 'week on Tue' --until 2027-02-28")
    scene()
  })
}

// The same, once the calls have moved to Wednesdays. A change to the one on 2027-01-12 is held.
pub fn with_held_change(scene: fn()) {
  with_calls(() => {
    _ = output_of("change 1 2 --title Budget")
    _ = output_of("repattern 1 --every 'week on Wed'", held: 1)
    scene()
  })
}

// Runs a command that has to succeed, and to leave this many exceptions undecided.
pub fn output_of(command: Str, held: Int = 0) -> Text {
  outcome = run_command("cal {command}")
  reminder = "splitter: {held.with_noun("exception")} held for a decision\n"
  expect outcome.stderr == (if held == 0 { "" } else { reminder }) and outcome.exit_code == 0
  outcome.stdout
}

// Lists the meetings without their series and numbers.
pub fn meetings_in_utc() -> List<Text> {
  output_of("list --offset +00:00").lines().map(line => copy line.cut_last('(').0)
}

// Checks that a command exits with this code and message, and leaves `cal` as it was.
pub fn expect_error(exit_code: u8, command: Str, message: Str, calendar: Str = "cal") {
  saved = scenarios.read_file_bytes("cal")
  outcome = run_command("{calendar} {command}")
  expect outcome.exit_code == exit_code and outcome.stdout == ""
  expect outcome.stderr.contains(message)
  expect not outcome.stderr.contains(save_warning)
  expect scenarios.read_file_bytes("cal") == saved
}

test "add saves a series, and show prints it" with scenarios {
  with_calls(() => {
    _ = output_of("add 'Site visit' --from 2027-01-14 --at 14:30 --offset -11:00 --minutes 90")
    expect output_of("show") == """
      series 1: Call
        every week on Tue at 09:00 +13:00 for 60 min
        from Tue 2027-01-05 until Sun 2027-02-28, 8 occurrences
      series 2: Site visit
        1 individual meeting at 14:30 -11:00 for 90 min
        from Thu 2027-01-14 until Thu 2027-01-14, 1 occurrence
        #1 Thu 2027-01-14

      """
  })
}

test "add refuses a series that makes no sense" with scenarios {
  with_calls(() => {
    add = "add A --from 2027-01-05 {in_apia}"
    expect_error(1, "{add} --every day --until 2027-01-04", "no meetings")
    expect_error(2, "{add} --every day", "--every and --until go together")
    expect_error(2, "{add} --every fortnight --until 2027-12-31", "has to be a pattern")
    expect_error(2, "{add} --minutes 0", "has to be 1 or more")
    expect_error(2, "add A --from 2027-02-30 {in_apia}", "has to be a date")
    expect_error(2, "add ' ' --from 2027-01-05 {in_apia}", "isn't blank")
  })
}

test "a pasted title is refused by naming the character that's in the way" with scenarios {
  with_calls(() => {
    expect_error(2, "add 'Call\t' --from 2027-01-05 {in_apia}", "U+0009")
    expect_error(2, "change 1 1 --title 'Call\u{200e}'", "U+200E")
  })
}

test "a title may have the character that replaces damaged text" with scenarios {
  with_calls(() => {
    expect output_of("reschedule 1 --title '\u{fffd}'").contains("series 1: \u{fffd}")
  })
}

// What a title is drawn from. `fault` is how a piece that isn't acceptable has to be named.
table Piece | text: Str   | is_blank: Bool | fault: Str? {
  word      | "Sāmoa"     | false          | none
  equals    | "="         | false          | none
  emoji     | "\u{1f4de}" | false          | none
  space     | " "         | true           | none
  joiner    | "\u{200d}"  | true           | none
  tab       | "\t"        | true           | "U+0009"
  newline   | "\n"        | true           | "U+000A"
  separator | "\u{2028}"  | true           | "U+2028"
  escape    | "\u{1b}"    | false          | "U+001B"
  delete    | "\u{7f}"    | false          | "U+007F"
  mark      | "\u{200e}"  | false          | "U+200E"
  override  | "\u{202e}"  | false          | "U+202E"
}

type Pieces = List<Piece> where it.size <= 4

test "a title is accepted, or is refused for a reason that's true of it" (pieces: Pieces)
    with scenarios {
  title = pieces.map(piece => copy piece.text).join("")
  (command, name) = each(
    ("add '{title}' --from 2027-01-05 {in_apia}", "TITLE"),
    ("add --from 2027-01-05 {in_apia} -- '{title}'", "TITLE"),
    ("change 1 1 --title '{title}' --at 10:00", "--title"),
    ("change --title='{title}' 1 1", "--title"),
    ("reschedule 1 --at 10:00 --title '{title}'", "--title"),
    ("reschedule 1 --title='{title}'", "--title"),
  )
  with_calls(() => {
    if pieces.all(piece => piece.is_blank) {
      expect_error(2, command, "{name}: has to be one line that isn't blank")
    } else if pieces.filter_map(piece => piece.fault).first() is some(fault) {
      expect_error(2, command, "{name}: can't contain {fault}")
    } else {
      expect output_of(command).contains(title)
    }
  })
}

test "list merges the series by time, on their own clocks or on one" with scenarios {
  with_calls(() => {
    _ = output_of("add Visit --from 2027-01-11 --at 14:30 --offset -11:00")
    expect output_of("list --from 2027-01-11 --until 2027-01-12") == """
      Tue 2027-01-12 09:00 +13:00, 60 min, Call (series 1 #2)
      Mon 2027-01-11 14:30 -11:00, 60 min, Visit (series 2 #1)

      """
    expect output_of("list --offset -11:00 --until 2027-01-11") == """
      Mon 2027-01-04 09:00 -11:00, 60 min, Call (series 1 #1)
      Mon 2027-01-11 09:00 -11:00, 60 min, Call (series 1 #2)
      Mon 2027-01-11 14:30 -11:00, 60 min, Visit (series 2 #1)

      """
  })
}

test "a meeting is canceled or changed by its number or its date" with scenarios {
  with_calls(() => {
    _ = output_of("cancel 1 2")
    _ = output_of("change 1 2027-01-19 --on 2027-01-27 --title Budget")
    expect output_of("change 1 3 --at 14:00 --minutes 90") == """
      series 1: Call
        every week on Tue at 09:00 +13:00 for 60 min
        from Tue 2027-01-05 until Sun 2027-02-28, 8 occurrences
        #2 Tue 2027-01-12 canceled
        #3 Tue 2027-01-19 changed to Wed 2027-01-27 14:00 +13:00, 90 min, Budget

      """
    expect output_of("list --until 2027-01-31") == """
      Tue 2027-01-05 09:00 +13:00, 60 min, Call (series 1 #1)
      Tue 2027-01-26 09:00 +13:00, 60 min, Call (series 1 #4)
      Wed 2027-01-27 14:00 +13:00, 90 min, Budget (series 1 #3)

      """
  })
}

test "cancel and change need a meeting that's there" with scenarios {
  with_calls(() => {
    _ = output_of("cancel 1 2027-01-12")
    expect_error(1, "change 1 2 --at 10:00", "a canceled meeting never comes back")
    for meeting in ["0", "9", "2027-01-13"] {
      expect_error(1, "cancel 1 {meeting}", "no such meeting")
      expect_error(1, "change 1 {meeting} --at 10:00", "no such meeting")
    }

    for id in [0, 2] { expect_error(1, "cancel {id} 1", "no such series") }
    expect_error(2, "change 1 1", "give --on, --at, --minutes or --title")
    expect_error(2, "cancel 1 1", "other: no such file or folder", calendar: "other")
  })
}

test "a date that another meeting was moved to is refused, but a number isn't" with scenarios {
  with_calls(() => {
    // The date's own meeting is moved, canceled or still there, or it has none.
    (date, first_edit) = each(
      ("2027-01-19", "change 1 2027-01-19 --on 2027-01-26 --title Budget"),
      ("2027-01-19", "cancel 1 2027-01-19"),
      ("2027-01-19", "change 1 2027-01-19 --title Budget"),
      ("2027-01-20", "change 1 2027-01-19 --title Budget"),
    )
    _ = output_of(first_edit)
    _ = output_of("change 1 2027-01-12 --on {date}")
    message = "a meeting was moved to that date, so give an occurrence number"
    expect_error(1, "cancel 1 {date}", message)
    expect_error(1, "change 1 {date} --minutes 30", message)

    expect output_of("cancel 1 3").contains("#3 Tue 2027-01-19 canceled")
    expect output_of("change 1 2 --minutes 30").contains("{date} 09:00 +13:00, 30 min")
  })
}

test "the date that a meeting was moved to is read on its series' clock" with scenarios {
  with_calls(() => {
    _ = output_of("change 1 2 --on 2027-01-19 --at {each("00:00", "23:59")}")
    expect_error(1, "cancel 1 2027-01-19", "occurrence number")
    _ = output_of("restate 1 -11:00")
    expect_error(1, "cancel 1 2027-01-18", "occurrence number")
    expect_error(1, "cancel 1 2027-01-19", "no such meeting")
  })
}

test "a date still works if no other meeting of its series starts on it" with scenarios {
  with_calls(() => {
    // A held change doesn't count, and nor does one that was canceled or is in another series.
    for number in [1, 6, 7] { _ = output_of("change 1 {number} --on 2027-01-19") }
    _ = output_of("cancel 1 2027-01-05")
    _ = output_of("split 1 7")
    _ = output_of("end 1 5", held: 1)

    // Nor does the date's own meeting, at another time of day.
    _ = output_of("change 1 2027-01-19 --at 14:00", held: 1)
    expect output_of("cancel 1 2027-01-19", held: 1).contains("#3 Tue 2027-01-19 canceled")
  })
}

test "the other commands take a date that a meeting was moved to" with scenarios {
  with_calls(() => {
    _ = output_of("change 1 2 --on 2027-01-19")
    _ = output_of(
      each("split 1 2027-01-19", "end 1 2027-01-19", "reschedule 1 --starting 2027-01-19 --title B")
    )
  })
}
