import unicode
import ./helpers { fluent, light, printed, verbatim_of }
import ./marks

test "a transcript with no marks is printed as it was written" {
  text = each(
    "Tape 1\n\nANN: We left\nin May—no, June.\n\nIt rained.\nBOB: Did it?",
    `He said, "Go -- now" (twice) ... and I went [laughs].`,
    "ANN:\nYes.\nBOB: ...\nANN:\n\n—and so on.",
    "It was .5 of 1,000 at 10:30, in the U.S., for $5.",
    "",
  )
  expect printed(text, each(Level.all)) == text
}

test "a quote that faces the other way keeps the space beside it" {
  text = each("“But—“ he said.", "„Guten Tag“ sagte er.", "He said ”go” to me.")
  expect verbatim_of(text) == text
}

expect verbatim_of("un « oui »: rien") == "un «oui»: rien"

test "a quotation is printed as it was written, whichever marks it has" {
  quotes = "\"'“”„‘’«»".char_list()
  (open, close) = (quotes[each(0..quotes.size)], quotes[each(0..quotes.size)])
  ending = "{each("", ",", "—")}{close}{each("", ",")}"
  plain = "He said {open}go home{ending} and left."
  expect verbatim_of(plain) == plain
  expect fluent("He said {open}[run + go] [away + home]{ending} and left.") == plain
}

test "a note can hold an escaped mark" {
  expect verbatim_of(`I got a [B\+ on the card] for it.`) == "I got a [B+ on the card] for it."
  expect verbatim_of("I left [tape\nends\\: noise].") == "I left [tape\nends: noise]."
}

test "a gap is closed up, and lines stay as they were" {
  expect fluent(`un[happy+kind]`) == "un kind"
  expect fluent(`home—[we + we] left`) == "home—we left"
  expect fluent("We left [in\nMay + in June] and\n\{um\}\nwent") == "We left\nin June and\nwent"
  expect fluent("A:\n[I + I] did") == "A:\nI did"
}

test "a turn or a paragraph with nothing left in it goes" {
  expect fluent("A: Yes.\n\nB: \{Mm.\}\n\nC: No.") == "A: Yes.\n\nC: No."
  expect fluent("A: Yes.\nB: \{Um.\}\n\nNo.") == "A: Yes.\nB: No."
  expect make(marks.read(`A: {Um.}`), :fluent).text == ""
}

test "a sentence is rejoined when nothing is left of what interrupted it" {
  expect fluent(
    "A: We left in [May\nB: \{Mm.\}\nA: + June], and\nB: \{Mm.\}\nA: ran.\n\nThen we hid."
  ) == "A: We left in June, and ran.\n\nThen we hid."
  expect fluent("A: We left—\nB: \{Mm.\}\nA: —in June.") == "A: We left—in June."
  expect fluent("A: We left \{um,\}\nB: \{Mm.\}\nA: in June.") == "A: We left in June."
}

test "turns stay apart if the first one's sentence had ended" {
  expect fluent("A: We left.\nB: \{Mm.\}\nA: It rained.") == "A: We left.\nA: It rained."
  expect fluent("A: We left, \{um.\}\nB: \{Mm.\}\nA: It rained.") == "A: We left.\nA: It rained."
}

test "speech that looks like a label is never dropped" {
  expect fluent("A: And then\nMother never said: \{um\}") == "A: And then\nMother never said:"
  expect fluent("A: He said\nthis: \{um\}\nB: Yes?") == "A: He said\nthis:\nB: Yes?"
  expect fluent("a: Yes.\nb: \{Mm.\}\na: No.\nb: Oh.") == "a: Yes.\na: No.\nb: Oh."
}

test "a label that stays with nothing after it isn't given the next speaker's words" {
  expect fluent("A: Yes.\nEva's son: \{Mm.\}\nA: \{Um.\}\n\nNo.") == "A: Yes.\nEva's son:\nA: No."
}

test "a sentence isn't rejoined across a label that stays" {
  expect fluent("A: We left\nMother said: \{um\}\nA: in June.\n\nThen we hid.")
    == "A: We left\nMother said:\nA: in June.\n\nThen we hid."
}

test "a label with a remark stays, and its turn isn't joined to an earlier one" {
  expect light(
    "ANN: Did you go?\nBOB (shakes his head): \{Mm.\}\nANN: We went\n[00:12] BOB: \{Mm.\}\nANN (crying): to Leeds.\n"
  ) == "ANN: Did you go?\nBOB (shakes his head):\nANN: We went\nANN (crying): to Leeds."
}

test "a later turn can be joined to one whose label has a remark" {
  expect fluent("A (crying): We went \{um\}\nB (0:12): \{Mm.\}\nA: to Leeds.")
    == "A (crying): We went to Leeds."
}

test "a speaker is the same after a remark in round brackets" {
  expect fluent("(laughing) ANN: [He said\nBOB: Who?\nANN: + she said] yes.\n")
    == "(laughing) ANN:\nBOB: Who?\nANN: She said yes."
}

test "an interruption is spared in a file whose lines end in CR" {
  expect fluent("ANN: We left in [May\rBOB: Before the raid?\rANN: + June].\r")
    == "ANN: We left in—\nBOB: Before the raid?\nANN: June."
}

test "an interruption is spared where two files were joined, byte-order mark and all" {
  expect fluent("0:01 ANN: We left in [May\n\u{feff}0:04 BOB: When?\n0:06 ANN: + June].")
    == "0:01 ANN: We left in—\n\u{feff}0:04 BOB: When?\n0:06 ANN: June."
}

test "a colon is speech if it's escaped, in a note, after a mark or in no closed repair" {
  expect fluent(
    "ANN: [And he\nsaid to me\\: go\n[Tape 1: side 2]\n+ She told me this: go]. And\n"
      + "then I said: why? [We went\nand she said: stay.\n"
  )
    == "ANN: [Tape 1: side 2]\nShe told me this: go. And\n"
      + "then I said: why? We went\nand she said: stay."
}

test "what's no replacement leaves a repair unfinished, and listed" {
  text = "ANN: We went to [Leeds + (inaudible)]. We [went + dro--] home. We [went + dro—] back. "
    + "We [went + um] out."
  expect fluent(text)
    == "ANN: We went to Leeds— (inaudible). We went— dro-- home. We went— dro— back. We went— um out."
  expect report.unfinished_repairs(marks.read(text))
    == [17, 43, 67, 90].map(at => "1:{at}: this repair has no replacement, so it removes nothing")
}

test "a real word completes a repair, whatever brackets and dashes are near it" {
  text = "ANN: We left in [May + June]—or so. (It was [wet + cold].) "
    + "It was [Leeds + (I think) York]. We [went + dro-- drove] home."
  expect fluent(text)
    == "ANN: We left in June—or so. (It was cold.) It was (I think) York. We dro-- drove home."
}

table Sign | text: Str {
  unsigned | ""
  hyphen   | "-"
  dash     | "–"
  minus    | "−"
}

type Shape = whole | fraction | mixed | thousands
data Number { sign: Sign, shape: Shape, digits: u8 }

fn Number.written(self) -> Text {
  @sign.text + match @shape {
    :whole => "{@digits}"
    :fraction => ".{@digits}"
    :mixed => "1.{@digits}"
    :thousands => "{@digits},000"
  }
}

// Leaves out the quotes and parentheses, and the dash at a break.
fn bare_words(text: Str) -> List<Text> {
  unicode
    .split_where(text, c => c.is_space() or c is '—' | '"' | '“' | '”' | '(' | ')')
    .filter(word => word != "")
    .map(word => copy word)
}

test "a number is printed as written, whatever is beside it" (wrong: Number, right: Number) {
  (open, close) = each(("", ""), ("\"", "\""), ("“", "”"), ("(", ")"), ("—", ""), ("\n", ""))
  plus = each("+", " + ")
  (first, second) = (wrong.written(), right.written())
  text = "At [{open}{first}{close}{plus}{open}{second}{close}] \{{open}{first}{close}\} or so"
  expect bare_words(verbatim_of(text)) == ["At", first, second, first, "or", "so"]

  // A number in round brackets is no replacement.
  unreplaced: List<Text> = if open == "(" { [first] } else { [] }
  expect bare_words(fluent(text)) == ["At"] + unreplaced + [second, "or", "so"]
}
