// Keeps quotation marks and parentheses in pairs when the word that held one is removed.
import unicode
import ./gaps { Gap }
import ./tokens
import ./transcript { Style, Word }

type Opener { mark: Char, is_needed: Bool }

fn is_opener(c: Char) -> Bool { tokens.is_quote(c) or c == '(' }

// Adds a closer to a word's punctuation, on the side of its pause where the filler had it.
fn with_closer(closing: Str, closer: Char, filler: Word) -> Text {
  is_before_pause = filler.style.closing.chars.first() == closer and filler.style.has_pause()
  if not is_before_pause { return "{closing}{closer}" }
  (start, pause) = unicode.split_suffix_where(closing, c => not tokens.is_closer(c))
  "{start}{closer}{pause}"
}

// A pair that's all inside the gap goes with it. So does a lone mark from among abandoned words,
// since the replacement has its own, unless it's the one in front of them all.
pub fn mend(gap: Gap, words: [Word], edit styles: [Style]) {
  var openers = List<Opener>(), is_past_speech = false
  for at in gap.removed {
    word = words[at]
    for mark in word.style.opening.chars {
      is_needed = word.role == :filler or not is_past_speech
      if is_opener(mark) { openers.push(Opener { mark, is_needed }) }
    }

    if word.role == :speech { is_past_speech = true }
    for mark in word.style.closing.chars {
      if not tokens.is_closer(mark) or openers.pop() is not none or is_past_speech { continue }
      if gap.previous is some(previous) {
        styles[previous].closing = with_closer(styles[previous].closing, mark, word)
      }
    }
  }

  next = gap.next else return
  var carried = ""
  for opener in openers {
    is_reopened = is_past_speech and styles[next].opening.chars.any(c => c == opener.mark)
    if opener.is_needed and not is_reopened { carried.push_char(opener.mark) }
  }

  styles[next].opening.insert(0, carried)
}
