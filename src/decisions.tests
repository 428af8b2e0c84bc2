import ./doublings { Doublings }
import ./helpers { printed }
import ./marks
import ./removal { Level }
import ./report

fn decided(text: Str, decisions: Str) -> Transcript { apply(marks.read(text), decisions) }

fn problems(text: Str, decisions: Str) -> List<(Int, Problem)> {
  transcript = marks.read(text)
  _ = apply(transcript, decisions) catch e {
    return e.refusals.map(each => (each.line, each.problem))
  }

  []
}

test "a decision may be written in several ways" {
  line = each(
    "keep 1:2 <<um>>",
    "\u{feff}keep 1:2<<Um,>>\r\n",
    "# So\r\r  # and so\n \t\n\tkeep   1:2: the light edition drops an answer: <<Um,>> # yes",
    "keep 1:2 <<um>>\nkeep 1:2 <<um yes>>\nkeep 1:2 <<um>>",
  )
  expect printed(`{Um,} yes {uh}.`, :fluent, line) == "Um, yes."
}

test "a malformed line is refused" {
  line = each(
    "keep",
    "keep 1:1",
    "keep 1:1 We",
    "keep 1:1 <<We",
    "keep 1:1 >>We<<",
    "keep 1 <<We>>",
    "keep 1: <<We>>",
    "keep -1:1 <<We>>",
    "keep <<We>> 1:1",
    "keep 99999999999999999999:1 <<We>>",
    "keep 1:9223372036854775808 <<We>>",
    "kept 1:1 <<We>>",
    "1:1 <<We>>",
  )
  expect problems("We left.", line) == [(1, :malformed)]
}

test "every decision that doesn't fit is refused" {
  decisions = "keep 1:5 <<e>>\n\nkeep 1:4 <<We>>\nkeep 1:7 <<went>>\nkeep 9:1 <<We>>\nkeep 1:4 <<>>"
  expect problems("A: We left.", decisions)
    == [(1, :no_word), (4, :other_words), (5, :no_word), (6, :other_words)]
}

expect printed("\{Um\} go (", :fluent, "keep 1:2 <<um>>") == "Um go ("
expect printed("go \{um\} (", :fluent, "keep 1:1 <<go um>>") == "go um ("

test "a keep changes neither which other words go, nor which repairs are complete" {
  level = each(Level.light, Level.fluent)
  expect printed("[we had + we had] six", level, "keep 1:2 <<we>>") == "we— we had six"
  expect printed("[[I + I] was + I was] six", level, "keep 1:3 <<I>>") == "I— I was six"
  expect printed(`we [went + {um}] out`, level, "keep 1:13 <<um>>") == "we went— um out"
  expect printed(`we [went + [ran + {um}]]`, level, "keep 1:13 <<ran>>") == "we went— ran—"
}

test "what's kept isn't listed, and the rest of its removal is judged afresh" {
  text = "A: Who?\nB: \{No, no,\} \{never two.\}"
  transcript = decided(text, "keep 2:15 <<never>>\nkeep 2:5 <<no no>>")
  expect report.losses(transcript, :fluent).risky
    == ["2:21: the fluent edition drops a number: No, no, never <<two.>>"]
  expect report.losses(transcript, :fluent).answers.is_empty()
}

fn suggested(text: Str, decisions: Str) -> List<Text> {
  report.suggestions(decided(text, decisions), Doublings())
}

test "a suggestion is listed until all of its words are kept" {
  expect suggested("the the end", "keep 1:5 <<the end>>").size == 1
  expect suggested("the the end", "keep 1:5 <<the end>>\nkeep 1:1 <<the>>").is_empty()
}

test "a keep neither makes a suggestion nor parts one" {
  expect suggested("[the + the] end", "keep 1:2 <<the>>").is_empty()
  expect suggested(`the {like} the end`, "keep 1:6 <<like>>").size == 1
}

// Accepts every suggestion, by pasting its line of the review.
fn all_dropped(text: Str, level: Level) -> Text {
  printed(text, level, suggested(text, "").map(line => "drop {line}").join("\n"))
}

test "a dropped hesitation goes as it would in braces" {
  before = each("", "It was ", "It was cold, ", "It was cold. ", "We—", "A: Yes\nB: ", "He said \"")
  after =
    each("", ".", "? No.", ", we left.", " wet", "... wet", "—wet", ".\" So", "\nB: \{Mm.\}\nA: so")
  level = each(Level.light, Level.fluent)
  expect all_dropped("{before}um{after}", level) == printed("{before}\{um\}{after}", level)
}

test "a dropped cut-off word or first saying goes as it would in a repair" {
  (first, second) = each(("Wen-", "went"), ("The,", "the"), ("we had", "we had"), ("I- I-", "I"))
  before = each("", "So, ", "So. ", "He said \"")
  level = each(Level.light, Level.fluent)
  expect all_dropped("{before}{first} {second} more.", level)
    == printed("{before}[{first} + {second}] more.", level)
}

test "a hesitation that's said twice and dropped twice leaves its stop behind" {
  level = each(Level.light, Level.fluent)
  expect all_dropped("Was it cold, um, um, um? We left.", level) == "Was it cold? We left."
  expect printed("We um, um went.", level, "drop 1:4 <<um um>>") == "We um went."
}

test "the light edition leaves a repetition if it keeps something else inside it" {
  expect all_dropped(`We, {you know,} we left`, :light) == "We, you know, we left"
  expect all_dropped(`We, {you know,} we left`, :fluent) == "We left"
  expect all_dropped(`we {like} had we had it`, :light) == "we like had we had it"
  expect all_dropped(`We {um} [we + we] left`, :light) == "We left"
  expect all_dropped(`We [sighs] we left`, :light) == "[sighs] We left"
}

test "a drop removes no word that it doesn't quote" {
  expect printed("so [I + um I] left", :light, "drop 1:9 <<um>>") == "so I— I left"
}

test "a drop needs just the place and the words of a suggestion" {
  text = `So the {um} the cat had had [wen- + went] home`
  line = each(
    "drop 1:4 <<the>>",
    "drop 1:1 <<So the um the>>",
    "drop 1:4 <<the um the cat>>",
    "drop 1:9 <<um>>",
    "drop 1:21 <<had had>>",
    "drop 1:30 <<wen->>",
  )
  expect problems(text, line) == [(1, :not_suggested)]
  expect problems(text, "drop 1:4 <<the um the>>").is_empty()
}

test "a cut-off word is dropped only if a whole word stays after it in its sentence" {
  refused = each(
    ". We left.",
    "; we left",
    " dro-",
    " dro—",
    " um",
    " (inaudible)",
    " [coughs]",
    ` {you know}`,
    "\n\nwent",
    "\nB: went",
    " [went +\nB: Yes\nA: drove]",
  )
  expect problems("A: We wen-{refused}", "drop 1:7 <<wen->>") == [(1, :not_replaced)]

  accepted = each(" went)", " um dro- drove", " (I think) drove", " [ran + drove]", "\nwent")
  expect problems("A: We (wen-{accepted}", "drop 1:8 <<wen->>").is_empty()
}

test "neither a kept filler nor a dropped word replaces a cut-off one" {
  expect problems(`wen- {like}`, "drop 1:1 <<wen->>\nkeep 1:7 <<like>>") == [(1, :not_replaced)]
  expect problems("wen- dro dro—", "drop 1:1 <<wen->>\ndrop 1:6 <<dro dro>>")
    == [(1, :not_replaced)]
}

test "each keep and each drop that name one word is refused" {
  decisions = "keep 1:6 <<um>>\nkeep 1:14 <<end>>\ndrop 1:1 <<the um the>>\nkeep 1:6 <<um>>"
  expect problems(`the {um} the end`, decisions) == [1, 3, 4].map(line => (line, Problem.contested))
}

test "a drop settles only its own suggestion" {
  expect suggested("a a a", "drop 1:1 <<a a>>") == ["1:3: repetition: a <<a a>>"]
  expect suggested("a a a", "drop 1:3 <<a a>>") == ["1:1: repetition: <<a a>> a"]
}

test "an answer that's dropped is lost" {
  expect report.losses(decided("A: Why?\nB: Um.", "drop 2:4 <<um>>"), :light).answers
    == ["2:4: the light edition drops an answer: <<Um.>>"]
}

test "a filler goes as it would in braces" {
  before = each("", "It was ", "It was cold, ", "It was cold. ", "We—", "A: Yes\nB: ", "He said \"")
  said = each("like", "Um, you know", "right? Er", "you [sighs] see")
  after = each("", ".", "? No.", ", we left.", " wet", "—wet", ".\" So", "\nB: \{Mm.\}\nA: so")
  level = each(Level.light, Level.fluent)
  lines = before.split('\n').list()
  place = "{lines.size}:{lines[lines.size - 1].char_count() + 1}"
  expect printed("{before}{said}{after}", level, "filler {place} <<{said}>>")
    == printed("{before}\{{said}\}{after}", level)
}

test "naming a note or a word in braces as a filler changes no edition" {
  level = each(Level.all)
  text = `It was cold, {you know?} [sighs] We left.`
  expect printed(text, level, "filler 1:15 <<you know sighs>>") == printed(text, level)

  asked = `Was it far, like? {Um,} [sighs] I forget.`
  expect printed(asked, level, "filler 1:13 <<like um{each("", " sighs")}>>")
    == printed(asked, level, "filler 1:13 <<like>>")
}

test "the punctuation after each of two overlapping fillers is the sentence's" {
  (text, both) = ("It was far, right? You know. We left.", "filler 1:13 <<right you know>>")
  expect printed(text, :fluent, both) == "It was far. We left."
  expect printed(text, :fluent, "{both}\nfiller 1:13 <<right>>") == "It was far? We left."
  expect printed(text, :fluent, "filler 1:13 <<right>>\n{both}") == "It was far? We left."
}

test "a filler removes no word that it doesn't quote" {
  expect printed("so [I + um I] left", :light, "filler 1:9 <<um>>") == "so I— I left"
  expect printed("so [I + like I] left", :light, "filler 1:9 <<like>>") == "so I— like I left"
}

test "the light edition still tidies a repair whose abandoned words a filler names" {
  expect printed("so [like. + like] I said", :light, "filler 1:5 <<like>>") == "so like I said"
}

test "a suggestion isn't listed once a filler names any of its words" {
  text = `so we {um} we had had it`
  expect suggested(text, each("filler 1:1 <<so we>>", "filler 1:8 <<um>>", "filler 1:12 <<we>>"))
    .is_empty()
  expect suggested(text, "filler 1:1 <<so>>\nfiller 1:15 <<had>>") == suggested(text, "")
  expect suggested("the like the end", "filler 1:5 <<like>>").is_empty()
}

test "each filler, and each keep or drop that names one of its words, is refused" {
  other = each("keep 1:1 <<the um>>", "drop 1:1 <<the um the>>")
  decisions = "filler 1:6 <<um the>>\nfiller 1:14 <<end>>\n{other}\nfiller 1:6 <<um>>"
  expect problems(`the {um} the end`, decisions)
    == [1, 3, 4].map(line => (line, Problem.contested_filler))
}

test "a filler doesn't replace a cut-off word" {
  decisions = "drop 1:4 <<wen->>\nfiller 1:9 <<you know>>"
  expect problems("We wen- you know. So", decisions) == [(1, :not_replaced)]
  expect printed("We wen- you know went.", :fluent, decisions) == "We went."
}

fn unfinished(text: Str, decisions: Str) -> List<Text> {
  report.unfinished_repairs(decided(text, decisions))
}

test "a repair whose replacement is only a filler removes nothing, and is listed" {
  (text, filler) = ("We went to [Leeds + you know].", "filler 1:21 <<you know>>")
  expect printed(text, :fluent, filler) == "We went to Leeds—"
  expect printed(text, :light, filler) == "We went to Leeds— you know."
  expect unfinished(text, filler) == ["1:12: this repair has no replacement, so it removes nothing"]
  expect printed("[like + like] so", :light, "filler 1:9 <<like>>") == "like— like so"
  expect printed("[a + [b + like]] so", :fluent, "filler 1:11 <<like>>") == "a— b— so"
  expect printed("[a + like wen- um] so", :fluent, "filler 1:6 <<like>>") == "a— wen- um so"
  expect report.losses(decided("[two + like]", "filler 1:8 <<like>>"), :fluent).risky.is_empty()
}

test "a repair stays complete while it has a whole word that isn't a filler" {
  (text, filler) = ("We went to [Leeds + like York].", "filler 1:21 <<like>>")
  expect printed(text, :fluent, filler) == "We went to York."
  expect unfinished(text, filler).is_empty()
  expect printed("to [[Leeds + like] + York]", :fluent, "filler 1:14 <<like>>") == "to York"
}

test "each repair is judged by its own fillers" {
  text = "ANN: We went to [Leeds + you know]. It was [wet + like cold]."
  fillers = "filler 1:26 <<you know>>\nfiller 1:51 <<like>>"
  expect printed(text, :fluent, fillers) == "ANN: We went to Leeds— It was cold."
  expect unfinished(text, fillers)
    == ["1:17: this repair has no replacement, so it removes nothing"]
}

test "the light edition gets back just what an unfinished repair took" {
  expect printed("so [[a + b] + a b]", :light, "filler 1:15 <<a b>>") == "so a— b— a b"
  expect printed("so [[a + a] b + a b]", :light, "filler 1:17 <<a b>>") == "so a b— a b"
  expect printed("so [x a a b + x [a + a] b]", :light, "filler 1:22 <<a>>")
    == "so x a a b— x a— a b"
  expect printed("so [x a b + x [a + a] b]", :light, "filler 1:20 <<a>>") == "so x a— a b"
}

test "a word that a filler brings back replaces nothing, and parts a repetition" {
  expect problems("wen- [went + like]", "drop 1:1 <<wen->>\nfiller 1:14 <<like>>")
    == [(1, :not_replaced)]

  (text, decisions) = ("so a- [a- + a- alike]", "drop 1:4 <<a- a- a->>\nfiller 1:16 <<alike>>")
  expect printed(text, :light, decisions) == "so a- a- a- alike"
  expect printed(text, :fluent, decisions) == "so a- a-"
}
