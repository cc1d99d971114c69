// Helpers for the tests in end_to_end/, which run the real main on a simulated machine.
import server/scenarios { run_command }

pub const in_apia = "--at 09:00 --offset +13:00"
pub const save_warning = "the edit may have been saved, so check with show before repeating it"

pub fn with_no_calendar(scene: fn()) { scenarios.run(main, autostart: false, scene) }

pub fn with_file(name: Str, contents: [u8], scene: fn()) {
  scenarios.run(main, autostart: false, files: [(name, contents)], scene)
}

// Runs a test's commands on a machine whose calendar, `cal`, has eight weekly calls as series 1.
// The machine also has `notes`, which isn't a calendar.
pub fn with_calls(scene: fn()) {
  with_file("notes", "hello", () => {
    _ = output_of("add Call --from 2027-01-05 {in_apia} --every 'week on Tue' --until 2027-02-28")
    scene()
  })
}

// The same, once the calls have moved to Wednesdays. A change to the one on 2027-01-12 is held.
pub fn with_held_change(scene: fn()) {
  with_calls(() => {
    _ = output_of("change 1 2 --title Budget")
    _ = output_of("repattern 1 --every 'week on Wed'", held: 1)
    scene()
  })
}

// Runs a command that has to succeed, and to leave this many exceptions held.
pub fn output_of(command: Str, held: Int = 0) -> Text {
  outcome = run_command("cal {command}")
  reminder = "splitter: {held.with_noun("exception")} held for a decision\n"
  expect outcome.stderr == (if held == 0 { "" } else { reminder }) and outcome.exit_code == 0
  outcome.stdout
}

// Lists the meetings without their series and numbers.
pub fn meetings_in_utc() -> List<Text> {
  output_of("list --offset +00:00").lines().map(line => copy line.cut_last('(').0)
}

// Checks that a command exits with this code and message, and leaves `cal` as it was.
pub fn expect_error(exit_code: u8, command: Str, message: Str, calendar: Str = "cal") {
  saved = scenarios.read_file_bytes("cal")
  outcome = run_command("{calendar} {command}")
  expect outcome.exit_code == exit_code and outcome.stdout == ""
  expect outcome.stderr.contains(message)
  expect not outcome.stderr.contains(save_warning)
  expect scenarios.read_file_bytes("cal") == saved
}
