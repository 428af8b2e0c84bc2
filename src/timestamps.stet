// Finds the timestamps in a speaker's label.
import unicode

const time_bytes = ascii_set("0123456789:.")

fn is_digits(text: Str) -> Bool { not text.is_empty() and text.chars.all(c => c.is_digit()) }

// A time is two or three groups of digits joined by colons, and may end in a dot and more digits.
fn is_time(text: Str) -> Bool {
  (clock, fraction) = text.cut('.')
  clock.split(':').count() is 2 | 3
    and clock.split(':').all(group => is_digits(group))
    and (fraction is not some(digits) or is_digits(digits))
}

// Returns where the timestamp begins and ends, if start..end is the time of one. It has to be in
// brackets or stand apart, so "10:30am" has none.
fn timestamp_around(label: Str, start: Size, end: Size) -> (Size, Size)? {
  if not is_time(label[start..end]) { return none }

  // chars.last() reads all of its text, so it's given only as much as one character can take up.
  before = label[..start].last_bytes(4).chars.last() else ' '
  after = label[end..].chars.first() else ' '
  match (before, after) {
    ('(', ')') | ('[', ']') => (start - 1, end + 1)
    _ if before.is_space() and after.is_space() => (start, end)
    else => none
  }
}

// Returns the label as it would have been written with no timestamps.
pub fn strip(label: Str) -> Text {
  var pieces = List<Str>(), piece_start: Size = 0, at: Size = 0
  while at < label.size {
    end = label.bytes.skip(at, time_bytes)
    if end > at and timestamp_around(label, at, end) is some((from, to)) {
      pieces.push(label[piece_start..from])
      piece_start = to
    }

    at = end + 1
  }

  pieces.push(label[piece_start..])
  if pieces.size == 1 { label } else { pieces.map(piece => unicode.trim(piece)).join(" ").trim() }
}

test strip {
  "12:04 ANN"                 => "ANN"
  "ANN 0:12:04"               => "ANN"
  "(00:12:04.5)ANN"           => "ANN"
  "ANN[12:04](laughing)"      => "ANN (laughing)"
  "12:04 Speaker 2 (0:12:09)" => "Speaker 2"
  "12:04"                     => ""
}

test "what only looks like a timestamp stays" {
  text =
    each("12", "1.5", "1:2:3:4", "12:", ":12", "1::2", "1:2.", "1:2.3.4", "1.2:3", "1:2am", "(1:2]")
  expect strip("{text} ANN") == "{text} ANN"
  expect strip("ANN {text}") == "ANN {text}"
}
