// Finds what an editor should look at before trusting a tidied edition.
import ./removal { Level }
import ./sensitive
import ./transcript { Repair, Transcript, Word }

// The words in start..end, which are all in one paragraph.
pub data Span { start: Size, end: Size }

pub fn is_sensitive(word: Word) -> Bool {
  sensitive.may_be_negative(word) or sensitive.may_be_number(word)
}

// Returns the whole run of removed words around the one at `at`.
fn removal_around(words: [Word], removed: [Bool], at: Size) -> Span {
  require removed.size == words.size, at < words.size, removed[at]
  claim result.start <= at < result.end <= words.size
  claim every inside in result.start..result.end { removed[inside] }

  paragraph = words[at].paragraph
  var start = at, end = at + 1
  while start > 0 and removed[start - 1] and words[start - 1].paragraph == paragraph { start -= 1 }
  while end < words.size and removed[end] and words[end].paragraph == paragraph { end += 1 }
  Span { start, end }
}

// Returns each of the edition's removals that contains a negative or a number.
pub fn risky_removals(transcript: Transcript, level: Level) -> List<Span> {
  claim every at, word in transcript.words {
    if removal.find_removed(transcript, level)[at] and is_sensitive(word) {
      any span in result { span.start <= at < span.end }
    }
  }

  // Nothing that's listed as removed is still there.
  claim every span in result {
    span.start < span.end <= transcript.words.size
      and every at in span.start..span.end { removal.find_removed(transcript, level)[at] }
  }

  removed = removal.find_removed(transcript, level)
  var spans = List<Span>()
  for at, word in transcript.words {
    if spans.last() is some(latest) and latest.start <= at < latest.end { continue }
    if removed[at] and is_sensitive(word) {
      spans.push(removal_around(transcript.words, removed, at))
    }
  }

  spans
}

pub fn unfinished_repairs(transcript: Transcript) -> List<Repair> {
  var unfinished =
    transcript.repairs.filter(repair => not removal.is_complete(repair, transcript.words))
  unfinished.sort_by(repair => (repair.place.line, repair.place.column))
  unfinished
}
