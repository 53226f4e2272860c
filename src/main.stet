// The command that drives the library. It reads two files and prints a report.
import cli
import io
import system
import time { Date }
import ./history
import ./report
import ./standing { Standing }

// Reports which currency hedges still qualify under company policy.
data Options {
  policy: cli.File,   // the tolerances, as JSON
  history: cli.File,  // the events, with one JSON object on each line
  as_of: Date,        // report on the end of this day, such as 2027-03-31
  journal: Bool,      // also list every decision up to that day
}

Options is cli.Cli {
  policy as "POLICY", history as "HISTORY", as_of as "--as-of DATE"
}

table Trouble | exit_code: u8 {
  invalid     | 1
  unreadable  | 2
  lost_output | 3
}

data CommandError { trouble: Trouble, message: Text }

fn invalid(file: cli.File, problem: Str) -> CommandError {
  CommandError { trouble: :invalid, message: "{file.text()}: {problem}" }
}

fn read_file(file: cli.File) -> Text {
  io.read_text(file.path()) catch e { fail CommandError { trouble: :unreadable, message: "{e}" } }
}

fn run(options: Options) {
  policy_source = read_file(options.policy)
  policy = history.read_policy(policy_source) catch e { fail invalid(options.policy, "{e}") }

  events = read_file(options.history)

  // An export that failed mustn't pass for a company with nothing exposed.
  if events.is_blank() { fail invalid(options.history, "the history has no events") }

  (book, tally) = history.replay_and_count(policy, events, options.as_of) catch e {
    fail invalid(options.history, "{e}")
  }

  io.with_stdout(print => {
    print(report.standing_text(Standing.of(book), tally))
    print(
      if options.journal {
        report.journal_text(book.journal)
      } else {
        report.warnings_text(book.journal)
      }
    )
  }) catch e {
    fail CommandError { trouble: :lost_output, message: "the output is incomplete: {e}" }
  }
}

fn main() -> u8 {
  options = cli.read<Options>("hedges") catch e { return cli.report(e) }
  run(options) catch e {
    return io.report(e.trouble.exit_code, "hedges: {system.unquoted_line(e.message)}")
  }

  0
}
