// The command line, the files and the exit codes.
import cli
import io
import system
import unix { Stderr }
import ./decisions
import ./doublings { Doublings }
import ./edition
import ./folder
import ./marks
import ./removal { Level }
import ./report
import ./transcript { Transcript }

// No edition gets out but by the two functions that list its risky removals first.
claim never uses Stdout except [print_edition, print_review, cli.read, cli.report]
claim never uses files except [files.read, folder.save]

// Makes readable editions of a transcript that has marks for [repairs + repairs] and {fillers}.
data Options {
  decisions: cli.File?,  // an editor's decisions, one on each line, such as keep 2:7 <<Mm-hm.>>
  command: Command,
}

type Command =
  | verbatim(file: cli.File?)  // print every word
  | light(file: cli.File?)     // print it without hesitations and repetitions
  | fluent(file: cli.File?)    // print it without fillers and abandoned words
  // list risky removals, lost answers, unfinished repairs and unmarked stumbles
  | review(file: cli.File?, Review)
  | write(file: cli.File, Write)  // save all three editions and the review

data Write {
  out: cli.File,     // the folder to save them in
  spare: cli.File?,  // more doublings not to suggest, one on each line
}

data Review {
  spare: cli.File?,  // more doublings not to suggest, one on each line
}

Options is cli.Cli { decisions as "--decisions FILE", command as "COMMAND" }
Write is cli.Cli { out as "-o --out FOLDER" }

table Trouble | exit_code: u8 {
  bad_marks   | 1
  bad_input   | 2
  lost_output | 3
}

data Failure { trouble: Trouble, messages: List<Text> }

fn Failure.new(trouble: Trouble, message: Str) -> Failure {
  Failure { trouble, messages: [message] }
}

fn name_of(file: cli.File?) -> Text { file?.text() else "stdin" }

// Reads standard input if there's no file.
fn read_text(file: cli.File?) -> Text {
  bytes = io.reader_or_stdin(file?.path()).read_all() catch e {
    fail Failure(:bad_input, "{e.unquoted()}")
  }

  bytes.into_text() else fail Failure(:bad_input, "{name_of(file)}: not UTF-8")
}

fn read_marks(file: cli.File?) -> Transcript {
  claim if succeeds {
    any read_text(from) returned text {
      from == file and marks.read(text) returns read and result == read
    }
  }

  marks.read(read_text(file)) catch marks.BadMark(e) {
    fail Failure(:bad_marks, "{name_of(file)}:{e.place}: {e.problem.message}")
  }
}

fn read_transcript(file: cli.File?, decisions_file: cli.File?) -> Transcript {
  claim if succeeds {
    any read_marks(from) returned marked {
      from == file
        and if decisions_file is none {
          result == marked
        } else {
          any read_text(source) returned text {
            source == decisions_file
              and decisions.apply(marked, text) returns decided
              and result == decided
          }
        }
    }
  }

  transcript = read_marks(file)
  if decisions_file is none { return transcript }

  decisions.apply(transcript, read_text(decisions_file)) catch decisions.Refused(e) {
    name = name_of(decisions_file)
    messages = e.refusals.map(refusal => "{name}:{refusal.line}: {refusal.problem.message}")
    fail Failure { trouble: :bad_input, messages }
  }
}

fn read_doublings(file: cli.File?) -> Doublings {
  list = if file is none { "" } else { read_text(file) }
  Doublings(list) catch e {
    message = "{name_of(file)}:{e.line}: expected words that are said twice, such as had had"
    fail Failure(:bad_input, message)
  }
}

fn list_for_review(lines: [Text]) {
  claim if succeeds {
    every line in lines { Stderr.write("review: {line}\n") returned :done }
  }

  for line in lines {
    if Stderr.write("review: {line}\n") is :failed(_) {
      fail Failure(:lost_output, "the list for review couldn't be written")
    }
  }
}

fn print_edition(transcript: Transcript, level: Level) {
  // An edition is printed only once its risky removals and lost answers are on standard error.
  claim before io.write_stdout(_) {
    list_for_review(report.losses(transcript, level).risky) returned _
      and list_for_review(report.losses(transcript, level).answers) returned _
  }

  claim if succeeds { io.printed() == edition.make(transcript, level).text }

  made = edition.make(transcript, level)
  list_for_review(made.risky_removals)
  list_for_review(made.lost_answers)
  list_for_review(report.unfinished_repairs(transcript))
  io.write_stdout(made.text)
}

fn print_review(transcript: Transcript, doublings: Doublings) {
  claim if succeeds { io.printed() == report.full(transcript, doublings) }

  io.write_stdout(report.full(transcript, doublings))
}

fn write_all(file: cli.File, decisions_file: cli.File?, options: Write) {
  transcript = read_transcript(file, decisions_file)
  doublings = read_doublings(options.spare)
  stem = folder.stem_of(file.text())
  for input in [some(file), decisions_file, options.spare] {
    if input is some(named) and folder.would_replace(options.out.path(), stem, named.path()) {
      fail Failure(:bad_input, "{named.text()}: an output would replace this file")
    }
  }

  folder.save(options.out.path(), stem, transcript, doublings)
}

fn run(command: Command, decisions_file: cli.File?) {
  // Nothing is printed or saved until every decision has been accepted.
  claim before print_edition(_, _) { read_transcript(_, decisions_file) returned _ }
  claim before print_review(_, _) { read_transcript(_, decisions_file) returned _ }
  claim before folder.save(_, _, _, _) { read_transcript(_, decisions_file) returned _ }

  // Each command does its own job, on the transcript that was read from its file.
  claim if succeeds {
    any read_transcript(from, decided_by) returned transcript {
      decided_by == decisions_file and match command {
        :verbatim(file) => from == file and print_edition(transcript, :verbatim) returned _
        :light(file) => from == file and print_edition(transcript, :light) returned _
        :fluent(file) => from == file and print_edition(transcript, :fluent) returned _
        :review(file, _) => from == file and print_review(transcript, _) returned _
        :write(file, _) => from == file and folder.save(_, _, transcript, _) returned _
      }
    }
  }

  match command {
    :verbatim(file) => print_edition(read_transcript(file, decisions_file), :verbatim)
    :light(file) => print_edition(read_transcript(file, decisions_file), :light)
    :fluent(file) => print_edition(read_transcript(file, decisions_file), :fluent)
    :write(file, options) => write_all(file, decisions_file, options)
    :review(file, review) =>
      print_review(read_transcript(file, decisions_file), read_doublings(review.spare))
  }
}

fn stop(failure: Failure) -> u8 {
  for message in failure.messages { Log.line("cleanread: {system.unquoted_line(message)}") }
  failure.trouble.exit_code
}

fn main() -> u8 {
  options = cli.read<Options>("cleanread") catch e { return cli.report(e) }
  run(options.command, options.decisions) catch e {
    return match e {
      Failure(failure) => stop(failure)
      io.Error(error) => stop(Failure(:lost_output, "{error.unquoted()}"))
    }
  }

  0
}
