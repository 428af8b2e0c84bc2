// Checks that a transcript is refused just if it has an unclear line, on lines that are drawn with
// colons of every kind on either side of every mark.
import server/scenarios { CommandResult, read_file, run_command, write_file }
import ./commands { with_tool }
import ./marks
import ./paragraphs { Place }

type Person = ann | bob

// None of these makes a label. A colon that counts comes last.
table Piece     | text: Str                | has_colon: Bool | has_mark: Bool {
  words         | " and so"                | false           | false
  lower_case    | " van Dyke:"             | true            | false
  nickname      | ` Will "Bill" Jones:`    | true            | false
  odd_timestamp | " 0:04,500 BOB:"         | true            | false
  after_digit   | " at gate 2:"            | true            | false
  backslash     | ` é\\:`                  | true            | false
  escaped       | ` and said\:`            | false           | false
  escaped_mark  | ` a \+ b`                | false           | false
  time          | " at 10:30"              | false           | false
  note          | " a [Tape 1: side 2]"    | false           | false
  wrapped_note  | " a [tape\nends; so: 2]" | false           | false
  filler        | ` {um}`                  | false           | true
  next_mark     | ""                       | false           | true  // A + or a ], if one is due.
  open_repair   | " [we"                   | false           | true
}

data Line { label: Person?, follows_blank_line: Bool, pieces: List<Piece> }

// A repair's lines are those that begin inside it.
data Repair { has_plus: Bool = false, lines: List<Int> = [] }

data Script {
  text: Text = "",
  speaker: Person = :ann,
  open_repairs: Map<Person, List<Repair>> = Map(),
  counts_colons: Bool = true,
  colons: List<Place> = [],  // Each is on a line with no label, before its first mark.
  lines_in_closed_repairs: Set<Int> = Set(),
}

fn Script.end(self) -> Place {
  lines = @text.split('\n').list()
  Place { line: lines.size, column: lines[lines.size - 1].char_count() }
}

fn Script.begin_line(edit self, label: Person?) {
  @counts_colons = label is none
  if label is some(person) {
    @speaker = person
    @text.add("{person.name}: ")
  }

  line = @end().line
  for edit repair in @open_repairs.get_or_insert(@speaker, []) { repair.lines.push(line) }
}

fn Script.add(edit self, piece: Piece) {
  edit open = @open_repairs.get_or_insert(@speaker, [])
  if piece == :open_repair { open.push(Repair {}) }
  if piece == :next_mark {
    repair = open.pop() else return
    if repair.has_plus {
      @lines_in_closed_repairs.extend(repair.lines)
    } else {
      open.push(Repair { ..repair, has_plus: true })
    }

    @text.add(if repair.has_plus { "]" } else { " +" })
  }

  for at, part in piece.text.split('\n').list() {
    if at > 0 {
      @text.add("\n")
      @begin_line(none)
    }

    @text.add(part)
  }

  if piece.has_colon and @counts_colons { @colons.push(@end()) }
  if piece.has_mark { @counts_colons = false }
}

// Each speaker begins inside a repair, and in the end closes `closing` of their marks.
fn script_of(lines: [Line], closing: Int) -> Script {
  first = Person.all.map(label => Line { label, follows_blank_line: false, pieces: [:open_repair] })
  pieces = List.filled(closing, Piece.next_mark)
  last = Person.all.map(label => Line { label, follows_blank_line: false, pieces })
  var script = Script {}
  for line in first + lines + last {
    if line.follows_blank_line { script.text.add("\n") }
    script.begin_line(line.label)
    for piece in line.pieces { script.add(piece) }
    script.text.add("\n")
  }

  script
}

fn refused_at(text: Str) -> Place? {
  _ = marks.read(text) catch e { return e.place }
  none
}

fn expect_first_unclear_line_refused(script: Script) {
  expect refused_at(script.text)
    == script.colons.first_where(colon => script.lines_in_closed_repairs.has(colon.line))
}

test "a transcript is refused just if a line is unclear, at the first one" (lines: List<Line>) {
  expect_first_unclear_line_refused(script_of(lines, each(0, 2, 20)))
}

test "any two pieces make a line that's refused just if it's unclear" {
  for first in Piece.all {
    for second in Piece.all {
      line = Line { label: none, follows_blank_line: false, pieces: [first, second] }
      for closing in 0..=4 {
        expect_first_unclear_line_refused(script_of([line], closing))
      }
    }
  }
}

test "a turn whose label is missed inside a repair stops every command" with scenarios {
  with_tool(() => {
    write_file("t.txt", "ANN: We left in [May\nvan Dyke: Before the raid?\nANN: + June].\n")
    for command in ["verbatim", "light", "fluent", "review", "write --out out"] {
      expect run_command("{command} t.txt") == CommandResult {
        exit_code: 1,
        stderr: "cleanread: t.txt:2:9: this line is inside a repair, and may be someone else's "
          + "(write a label, or \\: for speech)\n",
      }
    }

    expect read_file("out/t.review.txt") is none

    timed =
      run_command("review", input: "ANN: We left in [May +\n0:04,500 BOB:When?\nANN: June].\n")
    expect timed.exit_code == 1 and timed.stdout == "" and timed.stderr.contains("stdin:2:13: ")
  })
}
