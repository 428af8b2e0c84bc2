// Makes editions from text, for the other tests.
import ./decisions
import ./edition
import ./marks
import ./removal { Level }

// Returns the edition without its last line ending. `decided` is the text of a decisions file.
pub fn printed(text: Str, level: Level, decided: Str? = none) -> Text {
  marked = marks.read(text)
  transcript = if decided is some(lines) { decisions.apply(marked, lines) } else { marked }
  made = edition.make(transcript, level).text
  expect made.is_empty() or made.ends_with("\n")
  made.trim_suffix("\n")
}

pub fn verbatim_of(text: Str) -> Text { printed(text, :verbatim) }
pub fn light(text: Str) -> Text { printed(text, :light) }
pub fn fluent(text: Str) -> Text { printed(text, :fluent) }
