// Checks that timestamps change nothing but the labels, however they're written.
import unicode
import server/scenarios { CommandResult, run_command, write_file }
import ./commands { review_of, with_tool }
import ./doublings { Doublings }
import ./edition
import ./helpers { fluent }
import ./marks
import ./paragraphs
import ./removal { Level }
import ./report

table Brackets | open: Str | close: Str {
  bare         | ""        | ""
  round        | "("       | ")"
  square       | "["       | "]"
}

table Gap  | text: Str {
  space    | " "
  spaces   | "   "
  tab      | "\t"
  no_break | "\u{a0}"
}

data Timestamp { first: u8, second: u8, third: u8?, fraction: u16?, brackets: Brackets, gap: Gap }

fn Timestamp.written(self) -> Text {
  var time = "{@first}:{Int(@second).zero_pad(2)}"
  if @third is some(third) { time.add(":{third}") }
  if @fraction is some(fraction) { time.add(".{fraction}") }
  "{@brackets.open}{time}{@brackets.close}"
}

// A bar parts a name from its remarks, so a timestamp can go at any bar, or at either end.
table Speaker | person: Int | parts: Str {
  ann         | 1           | "ANN"
  bob         | 2           | "BOB"
  ann_aside   | 1           | "Ann|(laughing)"
  bob_aside   | 2           | "[Tape 2]|Bob|[off]|(softly)"
  ann_before  | 1           | "[sighs]|ANN"
  ann_after   | 1           | "ANN|[0:12 - 0:15]"
  bob_before  | 2           | "(laughing)|BOB"
  bob_around  | 2           | "(to Ann (his wife))|Bob|(softly)"
  long_aside  | 3           | "(at 0:12 or so)|Dr. Mary Ann Smith"
  four_words  | 3           | "Dr. Mary Ann Smith"
  second      | 4           | "Speaker 2"
  third       | 5           | "Speaker 3"
  polly       | 6           | "Mary (Polly) Smith"
  molly       | 7           | "Mary (Molly) Jones"
  doubtful    | 8           | "Éva's husband"
  lower_case  | 9           | "q"
}

table Speech | text: Str {
  words      | " We left"
  sentence   | " in May."
  filler     | ` {Mm.}`
  repetition | " [no + no]"
  begun      | " [in 1952 +"
  finished   | " 1953], the the end"
  wrapped    | " at\n10:30 or so"
  paragraphs | " \{um\}\n\nYes."
}

data Turn { speaker: Speaker, timestamp: Timestamp?, position: u8, speech: Speech }

fn Turn.label(self) -> Text {
  parts = @speaker.parts.split('|').list()
  timestamp = @timestamp else return "{parts.join(" ")}:"
  at = Int(@position) % (parts.size + 1)
  sides = [parts[..at].join(" "), timestamp.written(), parts[at..].join(" ")]
  "{sides.filter(side => side != "").join(timestamp.gap.text)}:"
}

fn Turn.untimed(self) -> Turn { Turn { ..self, timestamp: none } }

fn written(turns: [Turn]) -> Text {
  turns.map(turn => "{turn.label()}{turn.speech.text}\n").join("")
}

// Leaves out each turn that would close a repair that its speaker hasn't begun.
fn well_marked(turns: [Turn]) -> List<Turn> {
  var kept = List<Turn>(), open_repairs = Map<Int, Int>()
  for turn in turns {
    edit open = open_repairs.get_or_insert(turn.speaker.person, 0)
    if turn.speech == :begun { open += 1 }
    if turn.speech == :finished {
      if open == 0 { continue }
      open -= 1
    }

    kept.push(turn)
  }

  kept
}

test "every turn is read as its own speaker's, with its label as written" (turns: List<Turn>) {
  found = paragraphs.split(written(turns)).filter(paragraph => paragraph.label is not none)
  expect found.filter_map(paragraph => copy paragraph.label) == turns.map(turn => turn.label())
  for at, turn in turns {
    expect found.map(paragraph => paragraph.speaker == found[at].speaker)
      == turns.map(other => other.speaker.person == turn.speaker.person)
  }
}

test "an invisible character in a label changes nobody's turn" (
  turns: List<Turn>,
  spots: List<u8>,
) {
  invisible = each("\u{feff}", "\u{200b}", "\u{200e}", "\u{2060}", "\u{ad}")
  var text = ""
  for at, turn in turns {
    var label = turn.label().char_list().map(c => "{c}")
    if spots.get(at) is some(spot) { label.insert(Int(spot) % (label.size + 1), invisible) }
    text.add("{label.join("")}{turn.speech.text}\n")
  }

  expect paragraphs.split(text).map(paragraph => paragraph.speaker)
    == paragraphs.split(written(turns)).map(paragraph => paragraph.speaker)
}

// Takes the timestamps out of an edition's labels, which have to be the turns' own, in their order.
fn untimed_edition(text: Str, turns: [Turn]) -> Text {
  var untimed = "", next = 0
  for line in text.lines() {
    if turns[next..].find_where(turn => line.starts_with(turn.label())) is some(skipped) {
      turn = turns[next + skipped]
      untimed.add("{turn.untimed().label()}{line.trim_prefix(turn.label())}\n")
      next += skipped + 1
    } else {
      expect not turns.any(turn => line.starts_with(turn.untimed().label()))
      untimed.add("{line}\n")
    }
  }

  untimed
}

fn without_columns(review: Str) -> List<Text> {
  review.lines().map(line => match line.cut(':') {
    (row, some(rest)) => "{row}{unicode.split_prefix_where(rest, c => c.is_digit()).1}"
    _ => copy line
  })
}

test "the editions and the review are the same as with no timestamps" (drawn: List<Turn>) {
  turns = well_marked(drawn)
  timed = marks.read(written(turns))
  untimed = marks.read(written(turns.map(turn => turn.untimed())))
  for level in Level.all {
    expect untimed_edition(edition.make(timed, level).text, turns)
      == edition.make(untimed, level).text
  }

  expect without_columns(report.full(timed, Doublings()))
    == without_columns(report.full(untimed, Doublings()))
}

test "every remark is in every edition, once and in order" (drawn: List<Turn>) {
  turns = well_marked(drawn)
  labels = turns.filter(turn => turn.speaker.parts.has('|')).map(turn => turn.label())
  for level in Level.all {
    lines = edition.make(marks.read(written(turns)), level).text.lines().map(line => copy line)
    expect lines.filter_map(line => copy labels.first_where(label => line.starts_with(label)))
      == labels
  }
}

test "one speaker's repair is nobody else's" (owner: Turn, other: Turn, owner_again: Turn) {
  if other.speaker.person == owner.speaker.person { return }
  (first, second) = (owner.label(), other.label())
  third = Turn { ..owner_again, speaker: owner.speaker }.label()
  expect fluent("{first} In [May\n{second} When?\n{third} + June].")
    == "{first} In—\n{second} When?\n{third} June."
  expect fluent("{first} In [May +\n{second} June?\n{third} ] Yes.")
    == "{first} In May—\n{second} June?\n{third} Yes."
  expect fluent("{first} In [May +\n{second} June].") fails marks.BadMark {
    problem: :stray_bracket,
    ..,
  }
}

const raid =
  "00:12:01 ANN: We left in [May\n00:12:04 BOB: Before the raid?\n00:12:06 ANN: + June].\n"

test "a repair spares an interruption whose label has a timestamp" with scenarios {
  with_tool(() => {
    expect run_command("fluent", input: raid) == CommandResult {
      stdout: "00:12:01 ANN: We left in—\n00:12:04 BOB: Before the raid?\n00:12:06 ANN: June.\n",
    }

    bracketed = "(00:12:01) ANN: We left in [May\n(00:12:04) BOB: Before the raid?\n"
      + "(00:12:06) ANN: + June].\n"
    expect run_command("verbatim", input: bracketed) == CommandResult {
      stdout: "(00:12:01) ANN: We left in May—\n(00:12:04) BOB: Before the raid?\n"
        + "(00:12:06) ANN: June.\n",
    }

    mixed = "ANN 0:12:01: [She wove\n00:12:04.5 Dr. Mary Ann Smith: At the same mill?\n"
      + "(12:06) Ann: + she spun] cotton.\n"
    expect run_command("fluent", input: mixed) == CommandResult {
      stdout: "00:12:04.5 Dr. Mary Ann Smith: At the same mill?\n(12:06) Ann: She spun cotton.\n",
    }
  })
}

test "an interruption whose label has a timestamp can't complete a repair" with scenarios {
  with_tool(() => {
    unfinished = "00:12:01 ANN: I [went to Leeds +\n00:12:04 BOB: Where?\n00:12:06 ANN: \{um\}].\n"
    expect run_command("fluent", input: unfinished) == CommandResult {
      stdout: "00:12:01 ANN: I went to Leeds—\n00:12:04 BOB: Where?\n",
      stderr: "review: 3:16: the fluent edition drops an answer: <<um.>>\n"
        + "review: 1:17: this repair has no replacement, so it removes nothing\n",
    }

    closed_by_bob = "00:12:01 ANN: [He said +\n00:12:04 BOB: she said] yes.\n"
    expect run_command("fluent", input: closed_by_bob) == CommandResult {
      exit_code: 1,
      stderr: "cleanread: stdin:2:23: this ] closes no repair of this speaker's\n",
    }
  })
}

test "a timestamp goes with its label, and isn't a removed number" with scenarios {
  with_tool(() => {
    input = "12:01 ANN: \{Um,\} I was born in Leeds.\n12:03 BOB: \{Mm.\}\n"
      + "12:05 ANN: [We + we] left in May.\n"
    expect run_command("light", input: input)
      == CommandResult { stdout: "12:01 ANN: I was born in Leeds.\n12:05 ANN: We left in May.\n" }

    write_file("t.txt", raid)
    expect run_command("review t.txt") == CommandResult { stdout: review_of() }
  })
}

test "a time with no name and colon after it is speech, and not a timestamp" with scenarios {
  with_tool(() => {
    input = "00:12:01 ANN: The siren went [at\n10:30 or so + at midnight].\n"
    expect run_command("fluent", input: input) == CommandResult {
      stdout: "00:12:01 ANN: The siren went\nat midnight.\n",
      stderr: "review: 1:31: the fluent edition drops a number: "
        + "The siren went <<at 10:30 or so>> at midnight.\n",
    }
  })
}
