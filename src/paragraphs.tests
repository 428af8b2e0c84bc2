fn speakers_of(text: Str) -> List<Size> { split(text).map(paragraph => paragraph.speaker) }

test "a turn runs over lines and paragraphs until the next label" {
  found = split("Tape one\nANN: We left\nin May.\n\nIt rained.\nBOB: Did it?\n")
  expect found.map(paragraph => copy paragraph.body)
    == ["Tape one", " We left\nin May.", "It rained.", " Did it?"]
  expect found.map(paragraph => paragraph.speaker) == [0, 1, 1, 2]
  expect found.map(paragraph => paragraph.follows_blank_line) == [false, false, true, false]
  expect found[1].label == "ANN:"
  expect found[1].start == Place { line: 2, column: 5 }
}

test "a speaker is the same whatever the capitals, timestamps and remarks" {
  expect speakers_of("ANN: a\nBob: b\nann: c\n[00:12:03] Ann: d\nAnn (0:15): e\nBOB [off]:")
    == [1, 2, 1, 1, 1, 2]
}

test "a time in a remark, or after the label's colon, is no part of the name" {
  expect speakers_of("ANN: a\n[0:12 - 0:15] Ann: b\nAnn (at 0:16 or so): c") == [1, 1, 1]
  expect split("0:12 ANN: 10:30 it was")[0].body == " 10:30 it was"
}

test "a remark before a name is set aside in either kind of brackets" {
  (open, close) = each(("[", "]"), ("(", ")"))
  remark =
    open + each("laughs", "Tape 2", "to Bob, who had just come in", "a (b) c", "why?", "") + close
  name = each("ANN", "q", "Dr. Mary Ann Smith")
  label = remark + each(" ", "") + name + each("", " [off]", " (softly)")
  expect speakers_of("{name}: a\nBOB: b\n{label}: c") == [1, 2, 1]
  expect find_label("{remark} {each("van Dyke", "he said", "")}: a") is none
}

test "a label is a short name" {
  name = each("Q", "Mrs. O'Neill", "Speaker 2", "Ann's husband", "Okafor, Ann", "Éva", "李")
  expect find_label("{name}: yes") == name
}

test "other colons don't make a label" {
  line = each(
    "At 10:30 we left",
    "At 10:30 he said: go",
    "10:30 or so",
    "10:30: we left",
    "(10:30): we left",
    "10:30am: we left",
    "10:30 and he said: go",
    "10:30 This is what he said: go",
    "10:30 Mother said\\: go",
    "and he said: go",
    "This is what he told me: go",
    "[He + She] said: go",
    "He said\\: go",
    "...: go",
    ": go",
  )
  expect find_label(line) is none
}

test "a byte-order mark and CR LF are ignored" {
  expect split("\u{feff}A: a\r\n\r\nb\r\n") == split("A: a\n\nb\n")
}

expect split("").is_empty()
