// The command line, the files and the exit codes.
import cli
import io
import system
import unix { Stderr }
import ./doublings { Doublings }
import ./edition
import ./folder
import ./marks
import ./removal { Level }
import ./report
import ./transcript { Transcript }

// No edition gets out but by the two functions that list its risky removals first.
claim never uses Stdout except [print_edition, print_review, cli.read, cli.report]
claim never uses files except [files.read, folder.save]

// Makes readable editions of a transcript that has marks for [repairs + repairs] and {fillers}.
data Options { command: Command }

type Command =
  | verbatim(file: cli.File?)  // print every word
  | light(file: cli.File?)     // print it without hesitations and repetitions
  | fluent(file: cli.File?)    // print it without fillers and abandoned words
  // list risky removals, lost answers, unfinished repairs and unmarked stumbles
  | review(file: cli.File?, Review)
  | write(file: cli.File, Write)  // save all three editions and the review

data Write {
  out: cli.File,     // the folder to save them in
  spare: cli.File?,  // more doublings not to suggest, one on each line
}

data Review {
  spare: cli.File?,  // more doublings not to suggest, one on each line
}

Options is cli.Cli { command as "COMMAND" }
Write is cli.Cli { out as "-o --out FOLDER" }

table Trouble | exit_code: u8 {
  bad_marks   | 1
  bad_input   | 2
  lost_output | 3
}

data Failure { trouble: Trouble, message: Text }

fn name_of(file: cli.File?) -> Text { file?.text() else "stdin" }

// Reads standard input if there's no file.
fn read_text(file: cli.File?) -> Text {
  bytes = io.reader_or_stdin(file?.path()).read_all() catch e {
    fail Failure { trouble: :bad_input, message: "{e.unquoted()}" }
  }

  bytes.into_text() else fail Failure { trouble: :bad_input, message: "{name_of(file)}: not UTF-8" }
}

fn read_transcript(file: cli.File?) -> Transcript {
  claim if succeeds {
    any read_text(from) returned text {
      from == file and marks.read(text) returns read and result == read
    }
  }

  marks.read(read_text(file)) catch marks.BadMark(e) {
    fail Failure { trouble: :bad_marks, message: "{name_of(file)}:{e.place}: {e.problem.message}" }
  }
}

fn read_doublings(file: cli.File?) -> Doublings {
  list = if file is none { "" } else { read_text(file) }
  Doublings(list) catch e {
    message = "{name_of(file)}:{e.line}: expected words that are said twice, such as had had"
    fail Failure { trouble: :bad_input, message }
  }
}

fn list_for_review(lines: [Text]) {
  claim if succeeds {
    every line in lines { Stderr.write("review: {line}\n") returned :done }
  }

  for line in lines {
    if Stderr.write("review: {line}\n") is :failed(_) {
      fail Failure { trouble: :lost_output, message: "the list for review couldn't be written" }
    }
  }
}

fn print_edition(transcript: Transcript, level: Level) {
  // An edition is printed only once its risky removals have gone to standard error.
  claim before io.write_stdout(_) {
    list_for_review(report.removals(transcript, level)) returned _
  }

  claim if succeeds { io.printed() == edition.make(transcript, level).text }

  made = edition.make(transcript, level)
  list_for_review(made.risky_removals)
  list_for_review(made.lost_answers)
  list_for_review(report.unfinished_repairs(transcript))
  io.write_stdout(made.text)
}

fn print_review(transcript: Transcript, doublings: Doublings) {
  claim if succeeds { io.printed() == report.full(transcript, doublings) }

  io.write_stdout(report.full(transcript, doublings))
}

fn write_all(file: cli.File, options: Write) {
  transcript = read_transcript(file)
  doublings = read_doublings(options.spare)
  stem = folder.stem_of(file.text())
  for input in [some(file), options.spare] {
    if input is some(named) and folder.would_replace(options.out.path(), stem, named.path()) {
      fail Failure {
        trouble: :bad_input,
        message: "{named.text()}: an output would replace this file",
      }
    }
  }

  folder.save(options.out.path(), stem, transcript, doublings)
}

fn run(command: Command) {
  // Each command does its own job, on the transcript that was read from its file.
  claim if succeeds {
    any read_transcript(from) returned transcript {
      match command {
        :verbatim(file) => from == file and print_edition(transcript, :verbatim) returned _
        :light(file) => from == file and print_edition(transcript, :light) returned _
        :fluent(file) => from == file and print_edition(transcript, :fluent) returned _
        :review(file, _) => from == file and print_review(transcript, _) returned _
        :write(file, _) => from == file and folder.save(_, _, transcript, _) returned _
      }
    }
  }

  match command {
    :verbatim(file) => print_edition(read_transcript(file), :verbatim)
    :light(file) => print_edition(read_transcript(file), :light)
    :fluent(file) => print_edition(read_transcript(file), :fluent)
    :write(file, options) => write_all(file, options)
    :review(file, review) => print_review(read_transcript(file), read_doublings(review.spare))
  }
}

fn stop(failure: Failure) -> u8 {
  io.report(failure.trouble.exit_code, "cleanread: {system.unquoted_line(failure.message)}")
}

fn main() -> u8 {
  options = cli.read<Options>("cleanread") catch e { return cli.report(e) }
  run(options.command) catch e {
    return match e {
      Failure(failure) => stop(failure)
      io.Error(error) => stop(Failure { trouble: :lost_output, message: "{error.unquoted()}" })
    }
  }

  0
}
