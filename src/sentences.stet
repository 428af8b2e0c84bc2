// Says where a sentence ends.
import unicode
import ./tokens
import ./vocabulary

const abbreviations = vocabulary.word_set("""
  mr mrs ms dr st prof rev fr sr jr capt col gen lt sgt mt etc vs co ltd inc
  """)

fn is_abbreviation(word: Str) -> Bool {
  is_initial = word != "I" and word.char_count() == 1 and word.chars.all(c => unicode.is_upper(c))
  is_dotted = word.contains(".") and not word.chars.any(c => c.is_digit())
  is_initial or is_dotted or abbreviations.has(vocabulary.key(word))
}

pub fn has_full_stop(punctuation: Str) -> Bool {
  punctuation.contains(".") and not punctuation.contains("..")
}

pub fn asks_or_exclaims(punctuation: Str) -> Bool { punctuation.has('?') or punctuation.has('!') }

// Says whether a sentence surely ends with this word, when it's followed by `closing`.
pub fn ends_sentence(word: Str, closing: Str) -> Bool {
  if unicode.trim_where(closing, tokens.is_closer).ends_with(".") {
    has_full_stop(closing) and not is_abbreviation(word)
  } else {
    closing.ends_with("?") or closing.ends_with("!")
  }
}

// Says whether the word needs no more punctuation to end its sentence, as "go!" in quotes doesn't.
pub fn has_stop(word: Str, closing: Str) -> Bool {
  asks_or_exclaims(closing) or ends_sentence(word, closing)
}
