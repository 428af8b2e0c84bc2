// The command line, the files and the exit codes.
import cli
import io
import system
import ./edition
import ./marks
import ./transcript { Transcript }

// Makes readable editions of a transcript that has marks for [repairs + repairs] and {fillers}.
data Options { command: Command }

type Command =
  | verbatim(file: cli.File?)  // print every word

Options is cli.Cli { command as "COMMAND" }

table Trouble | exit_code: u8 {
  bad_marks   | 1
  bad_input   | 2
  lost_output | 3
}

data Failure { trouble: Trouble, message: Text }

// Reads standard input if there's no file.
fn read_transcript(file: cli.File?) -> Transcript {
  name = file?.text() else "stdin"
  bytes = io.reader_or_stdin(file?.path()).read_all() catch e {
    fail Failure { trouble: :bad_input, message: "{e.unquoted()}" }
  }

  text = bytes.utf8() else fail Failure { trouble: :bad_input, message: "{name}: not UTF-8" }
  marks.read(text) catch e {
    fail Failure { trouble: :bad_marks, message: "{name}:{e.place}: {e.problem.message}" }
  }
}

fn run(command: Command) {
  match command {
    :verbatim(file) => io.write_stdout(edition.verbatim(read_transcript(file)))
  }
}

fn report(failure: Failure) -> u8 {
  io.report(failure.trouble.exit_code, "cleanread: {system.unquoted_line(failure.message)}")
}

fn main() -> u8 {
  options = cli.read<Options>("cleanread") catch e { return cli.report(e) }
  run(options.command) catch e {
    return match e {
      Failure(failure) => report(failure)
      io.Error(error) => report(Failure { trouble: :lost_output, message: "{error.unquoted()}" })
    }
  }

  0
}
