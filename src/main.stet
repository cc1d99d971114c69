// splitter CALENDAR COMMAND
//
// This is the only module that touches files.
import cli
import io
import system
import ./arguments { Arguments, Command }
import ./calendar_file { Unreadable }
import ./commands { Outcome }
import ./series { Refusal, Series }

fn view(path: Path, command: Command) -> Outcome {
  var calendar = calendar_file.decode(io.read(path))
  commands.run(edit calendar, command)
}

// Edits of one calendar take turns, and each replaces the whole file or leaves it alone.
fn update(path: Path, command: Command) -> Outcome {
  var outcome: Outcome? = none
  io.update(path, contents => {
    var calendar = match contents {
      some(file) => calendar_file.decode(file)
      none if command is :add(_, _) => List<Series>()
      none => fail io.error(path, :missing)
    }

    outcome = commands.run(edit calendar, command)
    calendar_file.encode(calendar)
  })

  outcome else panic("an update that succeeds has run the command")
}

fn report_error(exit_code: u8, message: Str) -> u8 {
  io.report(exit_code, "splitter: {system.unquoted_line(message)}")
}

fn main() -> u8 {
  given = cli.read<Arguments>("splitter", reject_repeats: true) catch e { return cli.report(e) }
  path = given.calendar.path()
  only_reads = given.command is :show | :list(_) | :held
  outcome = (if only_reads {
    view(path, given.command)
  } else {
    update(path, given.command)
  }) catch e {
    return match e {
      Refusal(refusal) => report_error(1, refusal.message)
      Unreadable(reason) => report_error(2, "{given.calendar.text()}: {reason.message}")
      io.Error(reason) => report_error(2, reason.unquoted())
    }
  }

  io.write_stdout(outcome.text) catch e {
    return report_error(3, "the command was carried out, but its output is incomplete: {e}")
  }

  if outcome.undecided_count > 0 {
    io.print_error("splitter: {outcome.undecided_count.with_noun("exception")} held for a decision")
  }

  0
}
