// Decides whether the word after a gap needs its first letter changed.
import unicode
import ./endings { Endings }
import ./gaps { Gap }
import ./sentences
import ./transcript { Initial, Word }
import ./vocabulary

// These have a capital only when they begin a sentence. Any other word might be a name.
const common_words = vocabulary.word_set("""
  a an the this that these those my our your his her its their we you he she it they there and but
  or so then when what where who why how if because in on at to for with from by after before
  """)

fn is_common(word: Str) -> Bool { common_words.has(vocabulary.key(word).cut('\'').0) }
fn is_pronoun_i(word: Str) -> Bool { vocabulary.key(word).cut('\'').0 is "i" | "i-" }

// Says whether the first removed word's capital shows that it began a sentence.
fn began_sentence(first: Word, previous: Word, closing: Str) -> Bool {
  if not vocabulary.has_capital(first.text) { return false }
  if first.paragraph != previous.paragraph { return true }
  if first.style.opening.chars.any(c => c != '(') { return true }
  may_follow_sentence = closing.chars.any(c => c is '.' | '?' | '!' | '…' | ':' | '—' | '-')
  may_follow_sentence
    and not closing.ends_with(",")
    and not is_pronoun_i(first.text)
    and (first.role == :filler or is_common(first.text))
}

// Says whether the word only has a capital because the speaker started again in mid-sentence.
// If what it replaces looks like a name, as in [Leeds + The Hague], it's taken for one too.
fn has_restart_capital(word: Word, removed: [Word]) -> Bool {
  replaced = removed.first_where(each => each.role == :speech) else return false
  is_common(word.text)
    and [word, replaced].all(each => each.style.opening.is_empty())
    and (not vocabulary.has_capital(replaced.text) or is_pronoun_i(replaced.text))
}

pub fn initial_after(gap: Gap, next: Word, words: [Word], mended: Endings) -> Initial {
  at = gap.previous else return :upper
  (previous, closing) = (words[at], endings.as_spoken(mended, words, at))
  removed = gap.removed.map(each => copy words[each])
  if sentences.ends_sentence(previous.text, closing)
      or began_sentence(removed[0], previous, closing) {
    return :upper
  }

  is_mid_sentence = previous.paragraph == next.paragraph and closing is "" | ","
  if is_mid_sentence and has_restart_capital(next, removed) { :lower } else { :as_written }
}

spec fn replaced(word: [u8], at: Int, was: Char, now: Char) -> [u8] {
  end = at + "{was}".size
  if 0 <= at and end <= word.size { word[..at] + "{now}" + word[end..] } else { word }
}

// Changes the case of the word's first letter. A word such as "eBay", "WHO" or "1950s" is left
// alone.
pub fn apply(initial: Initial, word: Str) -> Text {
  // It changes nothing but the case of one character.
  claim result == word or any at in 0..word.size {
    any c: Char {
      appears_at(word, "{c}", at)
        and (result == replaced(word, at, c, unicode.title_char(c))
          or result == replaced(word, at, c, unicode.lower_char(c)))
    }
  }

  if initial == :as_written { return word }
  (apostrophe, letters) = unicode.split_prefix_where(word, c => c is '\'' | '’')
  first = letters.chars.first() else return word
  rest = letters[first.utf8_size()..]
  if rest.cut('-').0.chars.any(c => unicode.is_upper(c)) { return word }
  changed = if initial == :upper { unicode.title_char(first) } else { unicode.lower_char(first) }
  prove "{apostrophe}{changed}{rest}" == replaced(word, apostrophe.size, first, changed)
  "{apostrophe}{changed}{rest}"
}
