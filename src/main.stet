// splitter CALENDAR COMMAND
//
// This is the only module that touches files.
import cli
import io
import system
import ./arguments { Arguments, Command }
import ./calendar_file { Unreadable }
import ./commands { Outcome }
import ./effects
import ./refusals { Refusal }
import ./rules
import ./series { Series }

// A save can fail after the new file has taken the old one's place, and its error doesn't say so.
data UncertainSave { cause: io.Error }

// Nothing writes a file but `update`.
claim never uses files except [files.read, update]

// This saves nothing, so it mustn't be given an edit.
fn view(path: Path, command: Command) -> Outcome {
  proved require command.only_reads()

  var calendar = calendar_file.decode(io.read(path))
  commands.run(edit calendar, command)
}

// Edits of one calendar take turns, and each replaces the whole file or leaves it alone.
fn update(path: Path, command: Command) -> Outcome {
  claim never uses files except [io.update]
  claim io.update.calls.size == 1

  // This is only set while there's an edited calendar to save.
  var outcome: Outcome? = none
  io.update(path, contents => {
    claim if succeeds { is_fit_to_save(result, contents, command) }

    outcome = none  // If another program changes the file meanwhile, this is called again.
    var calendar = match contents {
      some(file) => calendar_file.decode(file)
      none if command is :add(_, _) => List<Series>()
      none => fail io.error(path, :missing)
    }

    outcome = commands.run(edit calendar, command)
    calendar_file.encode(calendar)
  }) catch io.Error(cause) {
    if outcome is none { fail cause }
    fail UncertainSave { cause }
  }

  outcome else panic("an update that succeeds has run the command")
}

// Whether the bytes hold the calendar that was read, after the command. Only `add` makes a new one.
spec fn is_fit_to_save(saved: [u8], contents: [u8]?, command: Command) -> Bool {
  match contents {
    some(file) => calendar_file.is_sealed(file)
      and calendar_file.decode(file) returns before
      and is_saved_after(saved, before, command)
    none => command is :add(_, _) and is_saved_after(saved, [], command)
  }
}

spec fn is_saved_after(saved: [u8], before: [Series], command: Command) -> Bool {
  effects.is_allowed(command, before) and any after: List<Series> {
    calendar_file.holds(saved, after)
      and effects.is_carried_out(command, before, after)
      and rules.are_obeyed(command, before, after)
  }
}

fn report_error(exit_code: u8, message: Str) -> u8 {
  io.report(exit_code, "splitter: {system.unquoted_line(message)}")
}

fn report_held(count: Int) {
  claim if count > 0 { io.print_error called }

  if count > 0 {
    io.print_error("splitter: {count.with_noun("exception")} held for a decision")
  }
}

fn main() -> u8 {
  // Whatever else goes wrong, a command that was carried out says what needs a decision.
  claim after view(_, _) returned done { report_held(done.held_count) called }
  claim after update(_, _) returned done { report_held(done.held_count) called }

  given = cli.read<Arguments>("splitter", reject_repeats: true) catch e {
    return cli.report(arguments.explained(e, Env.args().map(argument => "{argument}")))
  }

  path = given.calendar.path()
  outcome = (if given.command.only_reads() {
    view(path, given.command)
  } else {
    update(path, given.command)
  }) catch e {
    return match e {
      Refusal(refusal) => report_error(1, refusal.message)
      Unreadable(reason) => report_error(2, "{given.calendar.text()}: {reason.message}")
      io.Error(reason) => report_error(2, reason.unquoted())
      UncertainSave { cause } => report_error(
        2,
        "{cause.unquoted()}; the edit may have been saved, so check with show before repeating it",
      )
    }
  }

  var exit_code: u8 = 0
  io.write_stdout(outcome.text) catch e {
    exit_code = report_error(3, "the command was carried out, but its output is incomplete: {e}")
  }

  report_held(outcome.held_count)
  exit_code
}
