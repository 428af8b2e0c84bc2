// Checks that tidying leaves each sentence ending just where the speaker ended it.
import ./helpers { printed }
import ./removal { Level }

// Each word that goes is between < and >.
table Start | written: Str {
  plain     | "One"
  filler    | "<Er,> one"
  fillers   | "<Er,> <um> one"
  answer    | "<Mm.> <Er,> one"
  restart   | "<Er,> [one + one]"
  abandoned | "[One + <um,> one]"
}

table Ending | written: Str {
  plain      | "."
  inside     | " <um.>"
  outside    | " <um>."
  set_off    | ", <um,> <er.>"
  asking     | " <um?>"
  exclaiming | " <ah!>"
}

fn sentences_of(said: [(Start, Ending)]) -> Text {
  said.map(((start, ending)) => "{start.written} said no{ending.written}").join(" ")
}

test "sentences stay apart, whatever goes where they meet" (said: List<(Start, Ending)>) {
  braced = sentences_of(said).replace("> <", each("> <", " ")).replace("<", "\{").replace(">", "\}")
  expect printed(braced, each(Level.light, Level.fluent)) == said.map(_ => "One said no.").join(" ")
}

// The editor names each run of fillers with one decision. A ? or a ! at its end would be the
// sentence's, so these have full stops.
test "and so they do where decisions name the fillers" (said: List<(Start, Ending)>) {
  marked = sentences_of(said).replace("?", ".").replace("!", ".")
  var text = "", decided = ""
  for piece in marked.replace("> <", " ").replace(">. <", ". ").split('<') {
    (filler, rest) = piece.cut('>')
    if rest is not none { decided.add("filler 1:{text.size + 1} <<{filler}>>\n") }
    text.add(piece.replace(">", ""))
  }

  expect printed(text, :fluent, decided) == said.map(_ => "One said no.").join(" ")
}

test "notes alone get no stop, wherever their sentence begins" {
  start =
    each("", "B: ", "A: So\nB: ", "So\n\n", "I went. ", `"Go!" `, "In the U.S. ", "So [sighs]. ")
  notes = each("[nods]", "[nods] [coughs]", "[nods] \{Mm.\} [coughs]", "\{Um,\} [nods]")
  filler = each(` {Mm.}`, ` {Mm}.`, ` {Mm?}`, ` {Mm}!`, `, {Mm.}`, ` {Mm.} {Um.}`)
  (rest, shown) = each(("", ""), (" We left.", " We left."), (` {Er,} we left.`, " We left."))
  left = notes.replace(" \{Mm.\}", "").replace("\{Um,\} ", "")
  expect printed("{start}{notes}{filler}{rest}", :light) == "{start}{left}{shown}"
}

test "a filler's capital shows that an abbreviation ended the sentence before a note" {
  expect printed(`ANN: In the U.S. [nods] {Mm.} We left.`, :light)
    == "ANN: In the U.S. [nods] We left."
}

test "a note that follows speech in its sentence gets the stop" {
  start = each("It was far ", "It was, [coughs] ", "It was... ", "In the U.S. ")
  expect printed("{start}[sighs] \{um.\} We left.", :light) == "{start}[sighs]. We left."
  expect printed("A: We went\nB: \{Mm.\}\nA: [sighs] \{um.\}", :light) == "A: We went [sighs]."
}
