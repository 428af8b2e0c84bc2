// Finds what an editor should look at before trusting a tidied edition.
import ./answers
import ./removal
import ./sensitive
import ./transcript { Repair, Transcript, Word }

// The words in start..end, which are all in one paragraph.
pub data Span { start: Size, end: Size }

pub fn is_sensitive(word: Word) -> Bool {
  sensitive.is_negative_for_review(word) or sensitive.is_number_for_review(word)
}

// Returns the whole run of removed words around the one at `at`.
fn removal_around(words: [Word], removed: [Bool], at: Size) -> Span {
  require removed.size == words.size, at < words.size, removed[at]
  claim result.start <= at < result.end <= words.size
  claim every inside in result.start..result.end { removed[inside] }

  paragraph = words[at].paragraph
  var start = at, end = at + 1
  while start > 0 and removed[start - 1] and words[start - 1].paragraph == paragraph { start -= 1 }
  while end < words.size and removed[end] and words[end].paragraph == paragraph { end += 1 }
  Span { start, end }
}

// Returns each removal that has a word to list.
fn removals_with(words: [Word], removed: [Bool], is_listed: fn(Word) -> Bool) -> List<Span> {
  require removed.size == words.size
  claim every at, word in words {
    if removed[at] and is_listed(word) {
      any span in result { span.start <= at < span.end }
    }
  }

  claim every span in result {
    span.start < span.end <= words.size and every at in span.start..span.end { removed[at] }
  }

  var spans = List<Span>()
  for at, word in words {
    if spans.last() is some(latest) and latest.start <= at < latest.end { continue }
    if removed[at] and is_listed(word) { spans.push(removal_around(words, removed, at)) }
  }

  spans
}

// Returns each removal that contains a negative or a number.
pub fn risky_removals(transcript: Transcript, removed: [Bool]) -> List<Span> {
  require removed.size == transcript.words.size
  claim every at, word in transcript.words {
    if removed[at] and is_sensitive(word) {
      any span in result { span.start <= at < span.end }
    }
  }

  // Nothing that's listed as removed is still there.
  claim every span in result {
    span.start < span.end <= transcript.words.size
      and every at in span.start..span.end { removed[at] }
  }

  removals_with(transcript.words, removed, is_sensitive)
}

// Returns each removal in an answer that has nothing left but notes.
pub fn lost_answers(transcript: Transcript, removed: [Bool]) -> List<Span> {
  require removed.size == transcript.words.size
  spec answer_in = answers.find(transcript.paragraphs)
  claim every at, word in transcript.words {
    is_lost = answer_in[word.paragraph] is not none and every other, each in transcript.words {
      answer_in[each.paragraph] != answer_in[word.paragraph] or removed[other] or each.role == :note
    }

    if removed[at] and is_lost {
      any span in result { span.start <= at < span.end }
    }
  }

  claim every span in result {
    span.start < span.end <= transcript.words.size
      and every at in span.start..span.end { removed[at] }
  }

  answer_of = answers.find(transcript.paragraphs)
  var surviving = Set<Size>()
  for at, word in transcript.words {
    invariant every answer in surviving {
      any other in 0..at {
        each = transcript.words[other]
        answer_of[each.paragraph] == answer and not removed[other] and each.role != :note
      }
    }

    if not removed[at] and word.role != :note and answer_of[word.paragraph] is some(answer) {
      surviving.add(answer)
    }
  }

  removals_with(transcript.words, removed, word => {
    answer_of[word.paragraph] is some(answer) and not surviving.has(answer)
  })
}

pub fn unfinished_repairs(transcript: Transcript) -> List<Repair> {
  var unfinished = transcript.repairs.filter(
    repair => not removal.is_complete_despite_named_fillers(repair, transcript)
  )
  unfinished.sort_by(repair => (repair.place.line, repair.place.column))
  unfinished
}
