// Puts a sentence back together when all that interrupted it has been removed.
import unicode
import ./paragraphs { Paragraph }
import ./tokens
import ./transcript { Style, Word, are_in_place, is_in_own_paragraph }

// `previous` and `next` both stay, and `between` is all that was removed between them. No word may
// be moved past a label that stays, even its own.
fn is_one_sentence(previous: Word, between: [Word], next: Word, paragraphs: [Paragraph]) -> Bool {
  has_stop = ([previous] + between.filter(word => word.role == :filler)).any(word => {
    word.speaker == next.speaker and word.style.closing.chars.any(c => c is '.' | '?' | '!')
  })

  previous.speaker == next.speaker
    and not has_stop
    and between.any(word => word.speaker != next.speaker)
    and not paragraphs[previous.paragraph + 1..next.paragraph + 1].any(each => each.keeps_label)
}

// The dash that took the sentence up again isn't needed, and nor is a space after the first dash.
fn close_up(edit next: Style, previous: Style) {
  next.opening = unicode.split_prefix_where(next.opening, tokens.is_dash).1
  next.spacing = if previous.ends_with_dash() and not previous.closing.contains(" ") {
    :joined
  } else {
    :space
  }
}

// Gives the paragraph of `previous` to the later words of the speaker of `next`, as far as the end
// of the paragraph that `next` was written in.
fn move_up(edit joined: [Word], words: [Word], previous: Size, next: Size) {
  require previous < next < words.size, joined.size == words.size
  proved require every at, word in words {
    every earlier in 0..at { words[earlier].paragraph <= word.paragraph }
  }

  claim every at, word in joined {
    word
      == if at > previous
          and words[at].paragraph <= words[next].paragraph
          and words[at].speaker == words[next].speaker {
            Word { ..(old joined)[at], paragraph: (old joined)[previous].paragraph }
          } else {
            (old joined)[at]
          }
  }

  for later in previous + 1..words.size {
    if words[later].paragraph > words[next].paragraph { return }
    if words[later].speaker == words[next].speaker {
      joined[later].paragraph = joined[previous].paragraph
    }
  }
}

// Says whether the words that stay are in paragraphs that never go backward.
pub spec fn stay_in_order(words: [Word], removed: [Bool]) -> Bool {
  every at in 0..min(words.size, removed.size) {
    every earlier in 0..at {
      removed[at] or removed[earlier] or words[earlier].paragraph <= words[at].paragraph
    }
  }
}

// Returns the words, with the rest of each such sentence's paragraph moved into the one where it
// began.
pub fn rejoin(paragraphs: [Paragraph], words: [Word], removed: [Bool]) -> List<Word> {
  proved require are_in_place(words, paragraphs) and removed.size == words.size
  claim result.size == words.size
  claim every at, word in words {
    result[at].text == word.text and result[at].speaker == word.speaker
  }

  claim stay_in_order(result, removed)
    and every word in result { is_in_own_paragraph(word, paragraphs) }

  var joined = copy words, latest_kept: Size? = none
  for at, word in words {
    invariant if latest_kept is some(previous) {
      previous < at and not removed[previous] and every i in previous + 1..at { removed[i] }
    }

    if removed[at] { continue }
    if latest_kept is some(previous)
        and is_one_sentence(words[previous], words[previous + 1..at], word, paragraphs) {
      move_up(edit joined, words, previous, at)
      close_up(edit joined[at].style, words[previous].style)
    }

    latest_kept = at
  }

  joined
}
