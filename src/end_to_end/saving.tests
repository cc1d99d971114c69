// Files that are missing, foreign or damaged, commands that run at once, and disks that fail.
import sim
import server/scenarios {
  CommandResult, check_all_or_nothing, check_concurrent, read_file, run_command,
}
import /src/main {
  expect_error, in_apia, output_of, save_warning, with_calls, with_file, with_held_change,
  with_no_calendar,
}

// Each of these succeeds on the calendar that `with_held_change` makes.
table Edit   | command: Str {
  add        | "add Visit --from 2027-01-14 --at 14:30 --offset -11:00"
  cancel     | "cancel 1 3"
  change     | "change 1 3 --at 10:00"
  split      | "split 1 2"
  restate    | "restate 1 -11:00"
  repattern  | "repattern 1 --every day"
  reschedule | "reschedule 1 --starting 2 --at 10:00 --every 'week on Fri' --carry"
  end        | "end 1 2"
  keep       | "keep 1 2027-01-12"
  drop       | "drop 1 2027-01-12"
}

fn Edit.arguments(self) -> Text { "cal {@command}" }

test "a file that's missing or isn't a calendar is left alone" with scenarios {
  with_calls(() => {
    expect_error(2, "show", "other: no such file or folder", calendar: "other")
    expect run_command("notes add A --from 2027-01-05 {in_apia}")
      == CommandResult { exit_code: 2, stderr: "splitter: notes: it isn't a calendar\n" }
    expect read_file("notes") == "hello"
  })
}

test "add leaves a file of text as it was" with scenarios {
  text = "Ring Pago Pago on Tuesday.\n"
  with_file("notes.txt", text, () => {
    expect run_command("notes.txt add Call --from 2027-05-18 {in_apia}")
      == CommandResult { exit_code: 2, stderr: "splitter: notes.txt: it isn't a calendar\n" }
    expect read_file("notes.txt") == text
  })
}

test "a damaged calendar is never written over" with scenarios {
  with_held_change(() => {
    var file = scenarios.read_file_bytes("cal") else panic("no calendar")
    file[file.size / 2] ^= 4
    scenarios.write_file("cal", file)
    expect_error(2, each(Edit.all).command, "cal: it's damaged")
  })
}

test "two commands at once act as if one ran after the other" (first: Edit, second: Edit?)
    with scenarios {
  other = second?.arguments() else "cal list"
  with_held_change(() => check_concurrent(first.arguments(), other, reads: ["cal show"]))
}

test "whatever fails, the calendar is the old one or the new one" with scenarios {
  set_time_limit(120s)
  with_held_change(() => check_all_or_nothing(each(Edit.all).arguments(), reads: ["cal show"]))
}

test "an add whose folder can't be synced says that it may have been saved" with scenarios {
  with_no_calendar(() => {
    scenarios.set_disk_fault(:error_after(1))  // The new file is synced first, and then its folder.
    outcome = run_command(
      "cal add Call --from 2027-05-18 --until 2027-06-30 --every 'week on Tue' {in_apia}"
    )
    scenarios.set_disk_fault(:ok)
    expect output_of("show").contains("series 1: Call")
    expect outcome == CommandResult {
      exit_code: 2,
      stderr: "splitter: cal: the system reported an error; {save_warning}\n",
    }
  })
}

// Runs a command once for each of its calls on the disk, and makes that call fail.
fn run_with_a_failing_call(arguments: Str) -> CommandResult {
  passing = each(0..=60)
  scenarios.main_host().edit_disk(disk => disk.failing_calls = [passing])
  outcome = run_command(arguments)
  unused = scenarios.main_host().edit_disk(disk => replace(edit disk.failing_calls, []))
  if passing == 60 { expect unused.size == 1 }  // So no call was left out.
  outcome
}

test "an edit that fails has left the calendar alone, or says that it may not have" with scenarios {
  set_time_limit(120s)
  with_held_change(() => {
    saved = scenarios.read_file_bytes("cal")
    outcome = run_with_a_failing_call(each(Edit.all).arguments())
    if outcome.exit_code == 0 {
      expect scenarios.read_file_bytes("cal") != saved and not outcome.stderr.contains(save_warning)
    } else {
      expect outcome.exit_code == 2
      expect scenarios.read_file_bytes("cal") == saved or outcome.stderr.contains(save_warning)
    }
  })
}

test "a command that's refused, or only reads, never says that it may have been saved"
    with scenarios {
  with_calls(() => {
    arguments = each("cal cancel 1 9", "cal show", "notes cancel 1 1", "other cancel 1 1")
    expect not run_with_a_failing_call(arguments).stderr.contains(save_warning)
  })
}

test "an edit whose calendar can't be opened never says that it may have been saved"
    with scenarios {
  with_held_change(() => {
    scenarios.main_host().edit_disk(disk => disk.denied = ["cal"])
    expect run_command(each(Edit.all).arguments())
      == CommandResult { exit_code: 2, stderr: "splitter: cal: access is denied\n" }
  })
}

test "an edit whose calendar is removed meanwhile never says that it may have been saved"
    with scenarios {
  with_calls(() => {
    operation = each(1..=60)
    (outcome, removal) = sim.pause_at_file_operation(
      operation,
      1m,
      () => run_command("cal cancel 1 1"),
      _ => scenarios.remove_file("cal"),
    )
    if operation == 60 { expect removal is none }  // So no operation was left out.
    expect not outcome.stderr.contains(save_warning)
  })
}
