// Keeps quotation marks and parentheses in pairs when the word that held one is removed.
import unicode
import ./gaps { Gap }
import ./pairs { End, kind_of }
import ./tokens
import ./transcript { Word }

type Opener { mark: Char, is_needed: Bool }
pub data Closer { mark: Char, is_before_pause: Bool, is_abandoned: Bool }

// The marks that a gap passes to the word before it, and to the word after.
pub data Moved { closers: List<Closer>, openers: Text }

fn is_opener(c: Char) -> Bool { tokens.is_quote(c) or c == '(' }

// Adds it to a word's punctuation, on the side of the pause where its removed word had it.
pub fn Closer.added_to(self, closing: Str) -> Text {
  if not @is_before_pause { return "{closing}{@mark}" }
  (start, pause) = unicode.split_suffix_where(closing, c => not tokens.is_closer(c))
  "{start}{@mark}{pause}"
}

// A pair that's all inside the gap goes with it. A mark among abandoned words goes too, unless it's
// one of the `paired` ones, or the one in front of them all.
pub fn find_moved(gap: Gap, words: [Word], paired: Set<End>) -> Moved {
  var openers = List<Opener>(), closers = List<Closer>(), is_past_speech = false
  for at in gap.removed {
    word = words[at]
    for mark in word.style.opening.chars {
      if not is_opener(mark) { continue }
      is_paired = paired.has(End { at, kind: kind_of(mark), opens: true })

      // A quotation that ends and begins again among abandoned words just goes on.
      resumes =
        closers.last() is some(last) and last.is_abandoned and kind_of(last.mark) == kind_of(mark)
      if resumes and is_paired and openers.is_empty() {
        _ = closers.pop()
      } else {
        is_needed = is_paired or word.role == :filler or not is_past_speech
        openers.push(Opener { mark, is_needed })
      }
    }

    if word.role == :speech { is_past_speech = true }
    for mark in word.style.closing.chars {
      if not tokens.is_closer(mark) or openers.pop() is not none { continue }
      if not is_past_speech or paired.has(End { at, kind: kind_of(mark), opens: false }) {
        is_before_pause = word.style.closing.chars.first() == mark and word.style.has_pause()
        closers.push(Closer { mark, is_before_pause, is_abandoned: is_past_speech })
      }
    }
  }

  var carried = ""
  for opener in openers {
    is_reopened = is_past_speech
      and gap.next is some(next)
      and words[next].style.opening.chars.any(c => c == opener.mark)
    if opener.is_needed and not is_reopened { carried.push_char(opener.mark) }
  }

  Moved { closers, openers: carried }
}
