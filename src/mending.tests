import ./edition
import ./marks

fn fluent(text: Str) -> Text {
  edition.make(marks.read(text), :fluent).text.trim_suffix("\n")
}

test "a stop after a filler moves to the word before it" {
  expect fluent(`It was cold, {you know}. We left.`) == "It was cold. We left."
  expect fluent(`It was cold {you know.} We left.`) == "It was cold. We left."
  expect fluent(`Was it cold—{um}?`) == "Was it cold?"
  expect fluent(`It was cold, {um,} {like}; we left.`) == "It was cold; we left."
  expect fluent(`It was "cold," {you know}.`) == `It was "cold."`
  expect fluent(`It was cold [laughs], {um}.`) == "It was cold [laughs]."
}

test "a stop is never doubled" {
  expect fluent(`It was cold. {Um}. We left! {Um.}`) == "It was cold. We left!"
  expect fluent(`In the U.S., {you know}.`) == "In the U.S."
  expect fluent(`In the U.S., {um}?`) == "In the U.S.?"
}

test "a filler's own question or exclamation isn't the sentence's" {
  expect fluent(`It was cold, {you know?} We left.`) == "It was cold. We left."
  expect fluent(`It was {oh!} huge and {oh!} I ran.`) == "It was huge and I ran."
  expect fluent(`It was {um...} huge.`) == "It was huge."
}

test "abandoned words take their punctuation with them" {
  expect fluent(`We left in [May. + {No, sorry.} June.]`) == "We left in June."
  expect fluent(`We left {um.} [It + It] rained.`) == "We left. It rained."
}

test "a sentence that's interrupted in a repair ends with a dash" {
  expect fluent("A: We left in [May\nB: When?\nA: + June].") == "A: We left in—\nB: When?\nA: June."
  expect fluent("A: Yes. [We +\nB: When?\nA: We] left.") == "A: Yes.\nB: When?\nA: We left."
}
