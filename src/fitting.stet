// Finds which of the transcript's words a decision quotes.
import unicode
import ./report
import ./review { Span }
import ./tokens
import ./transcript { Word }
import ./vocabulary

// The review closes up white space and replaces control characters, and its quotes have to fit.
fn comparable(text: Str) -> Text {
  vocabulary.key(report.one_line(text)).replace("\u{fffd}", "")
}

fn without_punctuation(word: Word) -> Text {
  unicode.trim_where(comparable(word.text), c => c.is_space() or tokens.is_punctuation(c))
}

// Returns what follows `word`, if it's the quote's next word.
fn after_word(quote: Str, word: Str) -> Str? {
  from quote

  var rest = quote
  loop {
    if rest.strip_prefix(word) is some(after) {
      goes_on = after.chars.first() is some(c) and tokens.is_word_char(c)
      if not goes_on or after.starts_with(">>") { return after }
    }

    skipped = try rest.chars.first()
    if tokens.is_word_char(skipped) { return none }
    rest = rest[skipped.utf8_size()..]
  }
}

// `quote` is all that follows a <<. It's matched against the words, and not cut into words itself,
// since only the marks may have parted them, as in "[Tom + John]'s".
fn fit(words: [Word], start: Size, quote: Str) -> Span? {
  claim if result is some(span) { span.start == start < span.end <= words.size }

  var rest = quote, found: Span? = none
  for at in start..words.size {
    if words[at].paragraph != words[start].paragraph { break }
    word = without_punctuation(words[at])
    if word.is_empty() { continue }
    rest = after_word(rest, word) else break

    // An earlier >> was a word of the transcript's if the quote also ends here as the review's do,
    // with no space.
    (gap, after) = unicode.split_prefix_where(rest, c => not tokens.is_word_char(c))
    if after.starts_with(">>") and (found is none or not gap.ends_with(" ")) {
      found = Span { start, end: at + 1 }
    }
  }

  found
}

// Returns the words from `start` on that the text has between << and >>. A line of the review may
// have other such marks, where the transcript's own words do, so each << is tried.
pub fn find_quoted(words: [Word], start: Size, text: Str) -> Span? {
  claim if result is some(span) { span.start == start < span.end <= words.size }

  line = comparable(text)
  for at in 0..line.size {
    if line.bytes[at..].starts_with("<<") and fit(words, start, line[at + 2..]) is some(span) {
      return span
    }
  }

  none
}
