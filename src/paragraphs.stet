// Splits a transcript into paragraphs, and works out who is speaking in each.
import unicode
import ./letters
import ./line_endings
import ./timestamps
import ./vocabulary

// Lines and columns count from 1, and a column counts characters.
pub data Place { line: Int, column: Int }

pub Place is Ordered

pub Place is Shown {
  fn text(self) -> Text { "{@line}:{@column}" }
}

// A paragraph begins at a speaker's label or after a blank line.
pub data Paragraph {
  label: Text?,   // As it was written, with its colon.
  speaker: Size,  // Speaker 0 has whatever comes before the first label.
  follows_blank_line: Bool,
  keeps_label: Bool = false,  // Every edition prints it, whatever becomes of its turn.
  start: Place,
  body: Text,
} where label is not none or not keeps_label

// Says whether each paragraph with no label has the speaker of the one before.
pub spec fn follow_labels(paragraphs: [Paragraph]) -> Bool {
  every at, paragraph in paragraphs {
    paragraph.label is not none
      or paragraph.speaker == if at == 0 { 0 } else { paragraphs[at - 1].speaker }
  }
}

const max_words_in_name = 4

// Returns what follows the remark that begins the label. One in round brackets may hold more of
// them.
fn after_first_remark(label: Str) -> Str? {
  (open, close): (u8, u8) = match try label.get(0) {
    '[' => ('[', ']')
    '(' => ('(', ')')
    else => return none
  }

  var depth = 0
  for at, byte in label.bytes {
    if byte == open { depth += 1 }
    if byte == close { depth -= 1 }
    if depth == 0 {
      return if is_plain(label[1..at]) { label[at + 1..] } else { none }
    }
  }

  none
}

// Removes a remark from either end, as in "[Tape 2] ANN" or "ANN (laughing)".
fn without_remarks(label: Str) -> Str {
  var name = label.trim()
  if after_first_remark(name) is some(rest) { name = rest.trim() }
  for (open, close) in [("(", ")"), ("[", "]")] {
    if name.strip_suffix(close) is some(inner)
        and inner.cut_text(open) is (before, some(remark))
        and is_plain(remark) {
      name = before.trim()
    }
  }

  name
}

// Returns what's left of a label without its timestamps and remarks. A time can't be cut out of the
// middle of a name, or "At 10:30 he said" would pass for one.
fn name_in(written: Str) -> Text {
  label = vocabulary.visible(written)
  untimed = timestamps.strip(label)
  name = without_remarks(untimed)
  if label.contains(name) { name } else { without_remarks(label) }
}

fn is_plain(text: Str) -> Bool {
  not text.chars.any(c => c is '[' | ']' | '{' | '}' | '+' | '\\')
}

// This is generous, since a label that's missed would give one speaker's words to another.
fn is_name(name: Str) -> Bool {
  first = name.chars.first() else return false
  word_count = unicode.words(name).size
  is_plain(name)
    and not name.chars.any(c => c is ';' | ':' | '?' | '!' | '"' | '“' | '”')
    and name.chars.any(c => unicode.is_letter(c) or c.is_digit())
    and word_count <= max_words_in_name
    and (word_count == 1 or not unicode.is_lower(first))
}

// Returns the label that begins the line, without its colon.
fn find_label(line: Str) -> Str? {
  claim if result is some(label) {
    label.size < line.size and label == line[..label.size] and line[label.size] == ':'
  }

  for at, byte in line.bytes {
    if byte != ':' { continue }
    next = line[at + 1..].chars.first_where(c => not unicode.is_default_ignorable(c)) else ' '
    if not next.is_space() { continue }
    return if is_name(name_in(line[..at])) { line[..at] } else { none }
  }

  none
}

// Returns the line's label as it's printed.
fn label_of(line: Str) -> Text? { "{(try find_label(line)).trim()}:" }

// Labels are the same speaker's if their keys are equal.
fn key_of(label: Str) -> Text { unicode.name_key(name_in(label.trim_suffix(":"))) }

// Says whether the label has anything but its name and timestamps.
fn has_remark(label: Str) -> Bool {
  written = label.trim_suffix(":")
  name_in(written) != timestamps.strip(vocabulary.visible(written)).trim()
}

// A label is kept if it has a remark, or if it might be speech, such as "Mother said:". That's one
// that's used only once, and has a word in lower case.
fn find_labels_to_keep(edit paragraphs: [Paragraph]) {
  claim every paragraph in paragraphs {
    if paragraph.label is some(label) and has_remark(label) { paragraph.keeps_label }
  }

  claim paragraphs.size == old paragraphs.size
  claim letters_in(paragraphs) == letters_in(old paragraphs)
  claim every at, paragraph in paragraphs {
    paragraph == Paragraph { ..(old paragraphs)[at], keeps_label: paragraph.keeps_label }
  }

  var turn_counts = Map<Size, Int>()
  for paragraph in paragraphs {
    if paragraph.label is not none { turn_counts.increment(paragraph.speaker) }
  }

  for edit paragraph in paragraphs {
    label = paragraph.label else continue
    is_doubtful = turn_counts.get(paragraph.speaker) == 1
      and unicode.words(name_in(label.trim_suffix(":")))
        .any(word => word.chars.first() is some(c) and unicode.is_lower(c))
    paragraph.keeps_label = is_doubtful or has_remark(label)
  }
}

fn is_blank(line: Str) -> Bool {
  claim if result { letters.of(line) == [] and not line.has(':') }

  spec chars = line.char_list()
  prove chars == line.chars.remaining() and chars.map(c => Int(u32(c))) == utf8_chars(line)
  line.chars.all(c => c.is_space())
}

spec fn letters_in(paragraphs: [Paragraph]) -> [Int] {
  paragraphs.flat_map(paragraph => letters.of(paragraph.label else "") + letters.of(paragraph.body))
}

spec fn labels_in(paragraphs: [Paragraph]) -> [Text] {
  paragraphs.filter_map(paragraph => paragraph.label)
}

// Says whether each label has the number that's kept under its key, and no two keys share one.
spec fn are_numbered(paragraphs: [Paragraph], speakers: Map<Text, Size>) -> Bool {
  (every paragraph in paragraphs {
    if paragraph.label is some(label) { speakers.get(key_of(label)) == paragraph.speaker }
  })
    and every key, id in speakers {
      0 < id <= speakers.size
        and every other_key, other in speakers { key == other_key or id != other }
    }
}

pub fn split(text: Str) -> List<Paragraph> {
  // The labels and bodies have the text's letters, each once and in order.
  claim letters_in(result) == letters.of(text)

  // Each line that's recognized as having a label begins a paragraph with that label.
  claim labels_in(result)
    == line_endings.unify(text).trim_prefix("\u{feff}").lines().filter_map(label_of)

  // Each label with a remark is one to keep.
  claim every paragraph in result {
    if paragraph.label is some(label) and has_remark(label) { paragraph.keeps_label }
  }

  // The speaker changes only at a label, and two labels have the same one just if their keys match.
  claim follow_labels(result)
  claim every one in result {
    if one.label is some(label) {
      one.speaker > 0 and every other in result {
        if other.label is some(other_label) {
          (one.speaker == other.speaker) == (key_of(label) == key_of(other_label))
        }
      }
    }
  }

  var paragraphs = List<Paragraph>(), speakers = Map<Text, Size>()
  var speaker: Size = 0, follows_blank_line = false
  unified = line_endings.unify(text)
  lines = unified.trim_prefix("\u{feff}").lines()
  proof letters.of_lines(unified)
  for index, line in lines {
    invariant letters_in(paragraphs) == lines[..index].flat_map(each => letters.of(each))
    invariant labels_in(paragraphs) == lines[..index].filter_map(label_of)
    invariant follow_labels(paragraphs) and speaker == (paragraphs.last()?.speaker else 0)
    invariant are_numbered(paragraphs, speakers)

    if is_blank(line) {
      follows_blank_line = true
      continue
    }

    spec before = paragraphs
    if find_label(line) is some(label) {
      printed = "{label.trim()}:"
      proof letters.of_label(line, label.size)
      next_speaker = speakers.size + 1
      speaker = speakers.get_or_insert(key_of(printed), next_speaker)
      paragraphs.push(Paragraph {
        label: printed,
        speaker,
        follows_blank_line,
        start: Place { line: index + 1, column: label.char_count() + 2 },
        body: line[label.size + 1..],
      })

      prove letters_in(paragraphs) == letters_in(before) + letters.of(line)
    } else if not follows_blank_line and edit paragraphs.last() is some(current) {
      proof letters.of_next_line(current.body, line)
      current.body.add("\n{line}")
      prove paragraphs[..paragraphs.size - 1] == before[..before.size - 1]
      prove letters_in(paragraphs) == letters_in(before) + letters.of(line)
    } else {
      start = Place { line: index + 1, column: 1 }
      paragraphs.push(Paragraph { label: none, speaker, follows_blank_line, start, body: line })
      prove letters_in(paragraphs) == letters_in(before) + letters.of(line)
    }

    follows_blank_line = false
  }

  find_labels_to_keep(edit paragraphs)
  paragraphs
}
