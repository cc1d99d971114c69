// These tests run the real main on a simulated machine.
import server/scenarios { CommandResult, read_file, run_command }

const in_apia = "--at 09:00 --offset +13:00"

// Runs a test's commands on a machine whose calendar, `cal`, has eight weekly calls as series 1.
fn with_calls(scene: fn()) {
  scenarios.run(main, autostart: false, files: [("notes", "hello")], () => {
    _ = output_of("add Call --from 2027-01-05 {in_apia} --every 'week on Tue' --until 2027-02-28")
    scene()
  })
}

fn output_of(command: Str) -> Text {
  outcome = run_command("cal {command}")
  expect outcome.stderr == "" and outcome.exit_code == 0
  outcome.stdout
}

// Checks that a command exits with this code and message, and leaves the calendar as it was.
fn expect_error(exit_code: u8, command: Str, message: Str) {
  saved = scenarios.read_file_bytes("cal")
  outcome = run_command(command)
  expect outcome.exit_code == exit_code and outcome.stdout == ""
  expect outcome.stderr.contains(message)
  expect scenarios.read_file_bytes("cal") == saved
}

test "add saves a series, and show prints it" with scenarios {
  with_calls(() => {
    _ = output_of("add 'Site visit' --from 2027-01-14 --at 14:30 --offset -11:00 --minutes 90")
    expect output_of("show") == """
      series 1: Call
        every week on Tue at 09:00 +13:00 for 60 min
        from Tue 2027-01-05 until Sun 2027-02-28, 8 occurrences
      series 2: Site visit
        1 individual meeting at 14:30 -11:00 for 90 min
        from Thu 2027-01-14 until Thu 2027-01-14, 1 occurrence
        #1 Thu 2027-01-14

      """
  })
}

test "add refuses a series that makes no sense" with scenarios {
  with_calls(() => {
    add = "cal add A --from 2027-01-05 {in_apia}"
    expect_error(1, "{add} --every day --until 2027-01-04", "no meetings")
    expect_error(2, "{add} --every day", "--every and --until go together")
    expect_error(2, "{add} --every fortnight --until 2027-12-31", "has to be a pattern")
    expect_error(2, "{add} --minutes 0", "has to be 1 or more")
    expect_error(2, "cal add A --from 2027-02-30 {in_apia}", "has to be a date")
    expect_error(2, "cal add ' ' --from 2027-01-05 {in_apia}", "isn't blank")
  })
}

test "a file that's missing or isn't a calendar is left alone" with scenarios {
  with_calls(() => {
    expect_error(2, "other show", "other: no such file or folder")
    expect run_command("notes add A --from 2027-01-05 {in_apia}")
      == CommandResult { exit_code: 2, stderr: "splitter: notes: it isn't a calendar\n" }
    expect read_file("notes") == "hello"
  })
}

test "list merges the series by time, on their own clocks or on one" with scenarios {
  with_calls(() => {
    _ = output_of("add Visit --from 2027-01-11 --at 14:30 --offset -11:00")
    expect output_of("list --from 2027-01-11 --until 2027-01-12") == """
      Tue 2027-01-12 09:00 +13:00, 60 min, Call (series 1 #2)
      Mon 2027-01-11 14:30 -11:00, 60 min, Visit (series 2 #1)

      """
    expect output_of("list --offset -11:00 --until 2027-01-11") == """
      Mon 2027-01-04 09:00 -11:00, 60 min, Call (series 1 #1)
      Mon 2027-01-11 09:00 -11:00, 60 min, Call (series 1 #2)
      Mon 2027-01-11 14:30 -11:00, 60 min, Visit (series 2 #1)

      """
  })
}
