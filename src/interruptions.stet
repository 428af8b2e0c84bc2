// Puts a sentence back together when all that interrupted it has been removed.
import unicode
import ./paragraphs { Paragraph }
import ./tokens
import ./transcript { Style, Word }

// `previous` and `next` both stay, and `between` is all that was removed between them. A label that
// stays might be speech, so no word may be moved past it.
fn is_one_sentence(previous: Word, between: [Word], next: Word, paragraphs: [Paragraph]) -> Bool {
  has_stop = ([previous] + between.filter(word => word.role == :filler)).any(word => {
    word.speaker == next.speaker and word.style.closing.chars.any(c => c is '.' | '?' | '!')
  })

  previous.speaker == next.speaker
    and not has_stop
    and between.any(word => word.speaker != next.speaker)
    and not between.any(word => paragraphs[word.paragraph].has_doubtful_label)
}

// The dash that took the sentence up again isn't needed, and nor is a space after the first dash.
fn close_up(edit next: Style, previous: Style) {
  next.opening = unicode.split_prefix_where(next.opening, tokens.is_dash).1
  next.spacing = if previous.ends_with_dash() and not previous.closing.contains(" ") {
    :joined
  } else {
    :space
  }
}

// Returns the words, with the rest of each such sentence's paragraph moved into the one where it
// began.
pub fn rejoin(paragraphs: [Paragraph], words: [Word], removed: [Bool]) -> List<Word> {
  claim result.size == words.size
  claim every at, word in words {
    result[at].text == word.text and result[at].speaker == word.speaker
  }

  var joined = copy words, latest_kept: Size? = none
  for at, word in words {
    if removed[at] { continue }
    if latest_kept is some(previous)
        and is_one_sentence(words[previous], words[previous + 1..at], word, paragraphs) {
      var later = previous + 1
      while later < words.size and words[later].paragraph <= word.paragraph {
        if words[later].speaker == word.speaker {
          joined[later].paragraph = joined[previous].paragraph
        }

        later += 1
      }

      close_up(edit joined[at].style, words[previous].style)
    }

    latest_kept = at
  }

  joined
}
