// Splits a transcript into paragraphs, and works out who is speaking in each.
import unicode
import ./timestamps

// Lines and columns count from 1, and a column counts characters.
pub data Place { line: Int, column: Int }

pub Place is Shown {
  fn text(self) -> Text { "{@line}:{@column}" }
}

// A paragraph begins at a speaker's label or after a blank line.
pub data Paragraph {
  label: Text?,   // As it was written, with its colon.
  speaker: Size,  // Speaker 0 has whatever comes before the first label.
  follows_blank_line: Bool,
  has_doubtful_label: Bool = false,  // It might be speech, such as "Mother said:".
  start: Place,
  body: Text,
}

const max_words_in_name = 4

// Removes a remark from either end, as in "[Tape 2] ANN" or "ANN (laughing)".
fn without_remarks(label: Str) -> Str {
  var name = label.trim()
  if name.starts_with("[") and name.cut(']') is (remark, some(rest)) and is_plain(remark[1..]) {
    name = rest.trim()
  }

  for (open, close) in [("(", ")"), ("[", "]")] {
    if name.strip_suffix(close) is some(inner)
        and inner.cut_text(open) is (before, some(remark))
        and is_plain(remark) {
      name = before.trim()
    }
  }

  name
}

// Returns what's left of a label without its timestamps and remarks. A time can't be cut out of the
// middle of a name, or "At 10:30 he said" would pass for one.
fn name_in(label: Str) -> Text {
  untimed = timestamps.strip(label)
  name = without_remarks(untimed)
  if label.contains(name) { name } else { without_remarks(label) }
}

fn is_plain(text: Str) -> Bool {
  not text.chars.any(c => c is '[' | ']' | '{' | '}' | '+' | '\\')
}

// This is generous, since a label that's missed would give one speaker's words to another.
fn is_name(name: Str) -> Bool {
  first = name.chars.first() else return false
  word_count = unicode.words(name).size
  is_plain(name)
    and not name.chars.any(c => c is ';' | ':' | '?' | '!' | '"' | '“' | '”')
    and name.chars.any(c => unicode.is_letter(c) or c.is_digit())
    and word_count <= max_words_in_name
    and (word_count == 1 or not unicode.is_lower(first))
}

// Returns the label that begins the line, without its colon.
fn find_label(line: Str) -> Str? {
  for at, byte in line.bytes {
    if byte != ':' { continue }
    if line[at + 1..].chars.first() is some(next) and not next.is_space() { continue }
    return if is_name(name_in(line[..at])) { line[..at] } else { none }
  }

  none
}

// A label is doubtful if it's used only once, and has a word in lower case.
fn find_doubtful_labels(edit paragraphs: [Paragraph]) {
  var turn_counts = Map<Size, Int>()
  for paragraph in paragraphs {
    if paragraph.label is not none { turn_counts.increment(paragraph.speaker) }
  }

  for edit paragraph in paragraphs {
    label = paragraph.label else continue
    name = name_in(label.trim_suffix(":"))
    paragraph.has_doubtful_label = turn_counts.get(paragraph.speaker) == 1
      and unicode.words(name).any(word => word.chars.first() is some(c) and unicode.is_lower(c))
  }
}

pub fn split(text: Str) -> List<Paragraph> {
  var paragraphs = List<Paragraph>(), speakers = Map<Text, Size>()
  var speaker: Size = 0, follows_blank_line = false
  for index, line in text.trim_prefix("\u{feff}").lines() {
    if unicode.trim(line).is_empty() {
      follows_blank_line = true
      continue
    }

    if find_label(line) is some(label) {
      next_speaker = speakers.size + 1
      speaker = speakers.get_or_insert(unicode.name_key(name_in(label)), next_speaker)
      paragraphs.push(Paragraph {
        label: "{label.trim()}:",
        speaker,
        follows_blank_line,
        start: Place { line: index + 1, column: label.char_count() + 2 },
        body: line[label.size + 1..],
      })
    } else if not follows_blank_line and edit paragraphs.last() is some(current) {
      current.body.add("\n{line}")
    } else {
      start = Place { line: index + 1, column: 1 }
      paragraphs.push(Paragraph { label: none, speaker, follows_blank_line, start, body: line })
    }

    follows_blank_line = false
  }

  find_doubtful_labels(edit paragraphs)
  paragraphs
}
