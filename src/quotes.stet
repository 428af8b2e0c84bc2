// Keeps quotation marks and parentheses in pairs when the word that held one is removed.
import unicode
import ./gaps { Gap }
import ./pairs { End, kind_of }
import ./tokens
import ./transcript { Style, Word }

type Opener { mark: Char, is_needed: Bool }
type Closer { mark: Char, at: Size, is_abandoned: Bool }

fn is_opener(c: Char) -> Bool { tokens.is_quote(c) or c == '(' }

// Adds a closer to a word's punctuation, on the side of its pause where `removed` had it.
fn with_closer(closing: Str, closer: Char, removed: Word) -> Text {
  is_before_pause = removed.style.closing.chars.first() == closer and removed.style.has_pause()
  if not is_before_pause { return "{closing}{closer}" }
  (start, pause) = unicode.split_suffix_where(closing, c => not tokens.is_closer(c))
  "{start}{closer}{pause}"
}

// A pair that's all inside the gap goes with it. A mark among abandoned words goes too, unless it's
// one of the `paired` ones, or the one in front of them all.
pub fn mend(gap: Gap, words: [Word], paired: Set<End>, edit styles: [Style]) {
  var openers = List<Opener>(), closers = List<Closer>(), is_past_speech = false
  for at in gap.removed {
    word = words[at]
    for mark in word.style.opening.chars {
      if not is_opener(mark) { continue }
      is_paired = paired.has(End { at, kind: kind_of(mark), opens: true })

      // A quotation that ends and begins again among abandoned words just goes on.
      resumes =
        closers.last() is some(last) and last.is_abandoned and kind_of(last.mark) == kind_of(mark)
      if resumes and is_paired and openers.is_empty() {
        _ = closers.pop()
      } else {
        is_needed = is_paired or word.role == :filler or not is_past_speech
        openers.push(Opener { mark, is_needed })
      }
    }

    if word.role == :speech { is_past_speech = true }
    for mark in word.style.closing.chars {
      if not tokens.is_closer(mark) or openers.pop() is not none { continue }
      if not is_past_speech or paired.has(End { at, kind: kind_of(mark), opens: false }) {
        closers.push(Closer { mark, at, is_abandoned: is_past_speech })
      }
    }
  }

  if gap.previous is some(previous) {
    for closer in closers {
      styles[previous].closing =
        with_closer(styles[previous].closing, closer.mark, words[closer.at])
    }
  }

  next = gap.next else return
  var carried = ""
  for opener in openers {
    is_reopened = is_past_speech and styles[next].opening.chars.any(c => c == opener.mark)
    if opener.is_needed and not is_reopened { carried.push_char(opener.mark) }
  }

  styles[next].opening.insert(0, carried)
}
