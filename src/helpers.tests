// Helpers that several files of tests share.
import ./decisions
import ./edition
import ./marks
import ./removal { Level }

// Returns the edition without its last line ending. `decided` is the text of a decisions file.
pub fn printed(text: Str, level: Level, decided: Str? = none) -> Text {
  marked = marks.read(text)
  transcript = if decided is some(lines) { decisions.apply(marked, lines) } else { marked }
  made = edition.make(transcript, level).text
  expect made.is_empty() or made.ends_with("\n")
  made.trim_suffix("\n")
}

pub fn verbatim_of(text: Str) -> Text { printed(text, :verbatim) }
pub fn light(text: Str) -> Text { printed(text, :light) }
pub fn fluent(text: Str) -> Text { printed(text, :fluent) }

// Returns the words that a line of the review has between << and >>.
pub fn quote_in(line: Str) -> Str { line.cut_text("<<").1?.cut_text(">>").0 else "" }

// Says whether `part` is what's left of `whole` once some of its items are taken out.
pub fn is_within(part: [Text], whole: [Text]) -> Bool {
  var matched = 0
  for word in whole {
    if part.get(matched) == word { matched += 1 }
  }

  matched == part.size
}
