// Checks that tidying leaves each sentence ending just where the speaker ended it.
import ./helpers { fluent, light, printed }
import ./removal { Level }

test "a stop after a filler moves to the word before it" {
  expect fluent(`It was cold, {you know}. We left.`) == "It was cold. We left."
  expect fluent(`It was cold {you know.} We left.`) == "It was cold. We left."
  expect fluent(`Was it cold—{um}?`) == "Was it cold?"
  expect fluent(`It was cold, {um,} {like}; we left.`) == "It was cold; we left."
  expect fluent(`It was cold {you know;} we left.`) == "It was cold; we left."
  expect fluent(`It was "cold," {you know}.`) == `It was "cold."`
  expect fluent(`It was cold [laughs], {um}.`) == "It was cold [laughs]."
}

test "a stop is never doubled" {
  expect fluent(`It was cold. {Um}. We left! {Um.}`) == "It was cold. We left!"
  expect fluent(`In the U.S., {you know}.`) == "In the U.S."
  expect fluent(`In the U.S., {um}?`) == "In the U.S.?"
}

test "a filler's own question or exclamation isn't the sentence's" {
  expect fluent(`It was cold, {you know?} We left.`) == "It was cold. We left."
  expect fluent(`It was {oh!} huge and {oh!} I ran.`) == "It was huge and I ran."
  expect fluent(`It was {um...} huge.`) == "It was huge."
}

test "abandoned words take their punctuation with them" {
  expect fluent(`We left in [May. + {No, sorry.} June.]`) == "We left in June."
  expect fluent(`We left {um.} [It + It] rained.`) == "We left. It rained."
}

test "a stop between two fillers stays, if the second has a capital" {
  expect fluent(`I said no {um.} {Er,} one man signed.`) == "I said no. One man signed."
  expect fluent(`It was cold, {you know.} {Um,} we had no shoes.`)
    == "It was cold. We had no shoes."
  expect fluent(`We went to {um.} {er,} the shop.`) == "We went to the shop."
  expect fluent(`We went to the {um.} {Er,} shop.`) == "We went to the shop."
  expect fluent(`It was cold {um.} {er,} We left.`) == "It was cold. We left."
}

test "a stop inside a filler stays, if the next word has a capital" {
  expect printed(
    "ANN: We did not, you know. Like, many did.",
    :fluent,
    "filler 1:18 <<you know. Like>>",
  ) == "ANN: We did not. Many did."
}

// Each word that goes is between < and >.
table Start | written: Str {
  plain     | "One"
  filler    | "<Er,> one"
  fillers   | "<Er,> <um> one"
  answer    | "<Mm.> <Er,> one"
  restart   | "<Er,> [one + one]"
  abandoned | "[One + <um,> one]"
}

table Ending | written: Str {
  plain      | "."
  inside     | " <um.>"
  outside    | " <um>."
  set_off    | ", <um,> <er.>"
  asking     | " <um?>"
  exclaiming | " <ah!>"
}

fn sentences_of(said: [(Start, Ending)]) -> Text {
  said.map(((start, ending)) => "{start.written} said no{ending.written}").join(" ")
}

test "sentences stay apart, whatever goes where they meet" (said: List<(Start, Ending)>) {
  braced = sentences_of(said).replace("> <", each("> <", " ")).replace("<", "\{").replace(">", "\}")
  expect printed(braced, each(Level.light, Level.fluent)) == said.map(_ => "One said no.").join(" ")
}

// The editor names each run of fillers with one decision. A ? or a ! at its end would be the
// sentence's, so these have full stops.
test "and so they do where decisions name the fillers" (said: List<(Start, Ending)>) {
  marked = sentences_of(said).replace("?", ".").replace("!", ".")
  var text = "", decided = ""
  for piece in marked.replace("> <", " ").replace(">. <", ". ").split('<') {
    (filler, rest) = piece.cut('>')
    if rest is not none { decided.add("filler 1:{text.size + 1} <<{filler}>>\n") }
    text.add(piece.replace(">", ""))
  }

  expect printed(text, :fluent, decided) == said.map(_ => "One said no.").join(" ")
}

test "a filler's stop goes with it if only notes come before it in its sentence" {
  expect fluent(`BOB: [nods] {Mm.}`) == "BOB: [nods]"
  expect fluent(`I went. [laughs] {Um.} It was far [sighs] {um.} We walked.`)
    == "I went. [laughs] It was far [sighs]. We walked."
}

test "notes alone get no stop, wherever their sentence begins" {
  start =
    each("", "B: ", "A: So\nB: ", "So\n\n", "I went. ", `"Go!" `, "In the U.S. ", "So [sighs]. ")
  notes = each("[nods]", "[nods] [coughs]", "[nods] \{Mm.\} [coughs]", "\{Um,\} [nods]")
  filler = each(` {Mm.}`, ` {Mm}.`, ` {Mm?}`, ` {Mm}!`, `, {Mm.}`, ` {Mm.} {Um.}`)
  (rest, shown) = each(("", ""), (" We left.", " We left."), (` {Er,} we left.`, " We left."))
  left = notes.replace(" \{Mm.\}", "").replace("\{Um,\} ", "")
  expect printed("{start}{notes}{filler}{rest}", :light) == "{start}{left}{shown}"
}

test "a filler's capital shows that an abbreviation ended the sentence before a note" {
  expect printed(`ANN: In the U.S. [nods] {Mm.} We left.`, :light)
    == "ANN: In the U.S. [nods] We left."
}

test "a note that follows speech in its sentence gets the stop" {
  start = each("It was far ", "It was, [coughs] ", "It was... ", "In the U.S. ")
  expect printed("{start}[sighs] \{um.\} We left.", :light) == "{start}[sighs]. We left."
  expect printed("A: We went\nB: \{Mm.\}\nA: [sighs] \{um.\}", :light) == "A: We went [sighs]."
}

test "an escaped colon gains no comma" {
  expect fluent(`Mother said\: {um}, go.`) == "Mother said: go."
}

test "an escaped colon gains no stop" {
  expect light(`BOB: Mother said\: {um}. Go.`) == "BOB: Mother said: Go."
}

test "an escaped colon gains no other pause, whatever goes after it" {
  pause = each("", ",", ".", ";", ":", "—", " –", "...")
  gone = each("\{um\}{pause}", "\{um{pause}\}", "\{uh,\} \{um\}{pause}")
  rest = each("", " Tom left.", " [we + Tom] left.", "\nB: What?")
  expect fluent("A: She said\\: {gone}{rest}") == "A: She said:{rest.replace("[we + Tom]", "Tom")}"
}

test "nor does it where its sentence is interrupted, but a question stays one" {
  expect fluent("A: She said\\: [we\nB: Who?\nA: + Tom] left.")
    == "A: She said:\nB: Who?\nA: Tom left."
  expect fluent(`Did she say\: {um}?`) == "Did she say:?"
}
