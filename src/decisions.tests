import ./doublings { Doublings }
import ./edition
import ./marks
import ./removal { Level }
import ./report

fn decided(text: Str, decisions: Str) -> Transcript { apply(marks.read(text), decisions) }

fn printed(text: Str, decisions: Str, level: Level = :fluent) -> Text {
  edition.make(decided(text, decisions), level).text.trim_suffix("\n")
}

fn problems(text: Str, decisions: Str) -> List<(Int, Problem)> {
  transcript = marks.read(text)
  _ = apply(transcript, decisions) catch e {
    return e.refusals.map(each => (each.line, each.problem))
  }

  []
}

test "a decision may be written in several ways" {
  line = each(
    "keep 1:2 <<um>>",
    "\u{feff}keep 1:2<<Um,>>\r\n",
    "# So\r\r  # and so\n \t\n\tkeep   1:2: the light edition drops an answer: <<Um,>> # yes",
    "keep 1:2 <<um>>\nkeep 1:2 <<um yes>>\nkeep 1:2 <<um>>",
  )
  expect printed(`{Um,} yes {uh}.`, line) == "Um, yes."
}

test "a malformed line is refused" {
  line = each(
    "keep",
    "keep 1:1",
    "keep 1:1 We",
    "keep 1:1 <<We",
    "keep 1:1 >>We<<",
    "keep 1 <<We>>",
    "keep 1: <<We>>",
    "keep -1:1 <<We>>",
    "keep <<We>> 1:1",
    "keep 99999999999999999999:1 <<We>>",
    "kept 1:1 <<We>>",
    "1:1 <<We>>",
  )
  expect problems("We left.", line) == [(1, :malformed)]
}

test "every decision that doesn't fit is refused" {
  decisions = "keep 1:5 <<e>>\n\nkeep 1:4 <<We>>\nkeep 1:7 <<went>>\nkeep 9:1 <<We>>\nkeep 1:4 <<>>"
  expect problems("A: We left.", decisions)
    == [(1, :no_word), (4, :other_words), (5, :no_word), (6, :other_words)]
}

expect printed("\{Um\} go (", "keep 1:2 <<um>>") == "Um go ("
expect printed("go \{um\} (", "keep 1:1 <<go um>>") == "go um ("

test "a keep changes neither which other words go, nor which repairs are complete" {
  level = each(Level.light, Level.fluent)
  expect printed("[we had + we had] six", "keep 1:2 <<we>>", level) == "we— we had six"
  expect printed("[[I + I] was + I was] six", "keep 1:3 <<I>>", level) == "I— I was six"
  expect printed(`we [went + {um}] out`, "keep 1:13 <<um>>", level) == "we went— um out"
  expect printed(`we [went + [ran + {um}]]`, "keep 1:13 <<ran>>", level) == "we went— ran—"
}

test "what's kept isn't listed, and the rest of its removal is judged afresh" {
  text = "A: Who?\nB: \{No, no,\} \{never two.\}"
  transcript = decided(text, "keep 2:15 <<never>>\nkeep 2:5 <<no no>>")
  expect report.removals(transcript, :fluent)
    == ["2:21: the fluent edition drops a number: No, no, never <<two.>>"]
  expect report.lost_answers(transcript, :fluent).is_empty()
}

fn suggested(text: Str, decisions: Str) -> List<Text> {
  report.suggestions(decided(text, decisions), Doublings())
}

test "a suggestion is listed until all of its words are kept" {
  expect suggested("the the end", "keep 1:5 <<the end>>").size == 1
  expect suggested("the the end", "keep 1:5 <<the end>>\nkeep 1:1 <<the>>").is_empty()
}

test "a keep neither makes a suggestion nor parts one" {
  expect suggested("[the + the] end", "keep 1:2 <<the>>").is_empty()
  expect suggested(`the {like} the end`, "keep 1:6 <<like>>").size == 1
}
