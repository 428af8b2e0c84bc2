// Mends the full stop, or whatever else ends a clause, on the word before a gap.
import unicode
import ./tokens
import ./transcript { Word }
import ./vocabulary

const abbreviations = vocabulary.word_set("""
  mr mrs ms dr st prof rev fr sr jr capt col gen lt sgt mt etc vs co ltd inc
  """)

// No sentence ends with one of these.
const connectives = vocabulary.word_set("a an the my our your their and but or because if")

fn is_abbreviation(word: Str) -> Bool {
  is_initial = word != "I" and word.char_count() == 1 and word.chars.all(c => unicode.is_upper(c))
  is_dotted = word.contains(".") and not word.chars.any(c => c.is_digit())
  is_initial or is_dotted or abbreviations.has(vocabulary.key(word))
}

fn has_full_stop(punctuation: Str) -> Bool {
  punctuation.contains(".") and not punctuation.contains("..")
}

// Says whether a sentence surely ends with this word, when it's followed by `closing`.
pub fn ends_sentence(word: Str, closing: Str) -> Bool {
  if unicode.trim_where(closing, tokens.is_closer).ends_with(".") {
    has_full_stop(closing) and not is_abbreviation(word)
  } else {
    closing.ends_with("?") or closing.ends_with("!")
  }
}

// Returns the stop that a removed filler leaves behind. What follows its brace is the sentence's
// own, but "{you know?}" doesn't make a statement into a question, and "{oh!}" needn't end one.
fn stop_after(filler: Word, may_end_sentence: Bool) -> Text? {
  outside = filler.after_brace
  inside = filler.style.closing.trim_suffix(outside)
  for stop in ["?!", "?", "!", ";", ":"] {
    if outside.contains(stop) { return stop }
  }

  if has_full_stop(outside) { return "." }
  if may_end_sentence and (has_full_stop(inside) or inside.contains("?") or inside.contains("!")) {
    return "."
  }

  for pause in [";", ":"] {
    if inside.contains(pause) { return pause }
  }

  none
}

// Says whether the word needs no more punctuation to end its sentence, as "go!" in quotes doesn't.
pub fn has_stop(word: Str, closing: Str) -> Bool {
  closing.contains("?") or closing.contains("!") or ends_sentence(word, closing)
}

fn with_stop(word: Str, closing: Str, stop: Str) -> Text {
  if has_stop(word, closing) { return closing }

  // An abbreviation's dot, or an ellipsis, does for a full stop too.
  added = if stop == "." and (closing.contains(".") or closing.contains("…")) { "" } else { stop }
  if closing.cut(',') is (before, some(after)) { return "{before}{added}{after}" }
  rest = unicode.split_suffix_where(closing, c => tokens.is_dash(c) or c is ' ' | ';' | ':').0
  "{rest}{added}"
}

// If one of the fillers after `previous` ended a clause, returns which, and the closing punctuation
// for `previous`. `next` is the word after them in the paragraph, whether it stays or not.
pub fn moved_stop(previous: Word, fillers: [Word], next: Word?) -> (Size, Text)? {
  goes_on = next is some(word) and word.text.chars.first() is some(c) and unicode.is_lower(c)
  may_be_last = not connectives.has(vocabulary.key(previous.text))
  for at, filler in fillers {
    is_before_capital = fillers.get(at + 1) is some(after) and vocabulary.has_capital(after.text)
    if stop_after(filler, may_be_last and (is_before_capital or not goes_on)) is some(stop) {
      return (at, with_stop(previous.text, previous.style.closing, stop))
    }
  }

  none
}

// Returns the closing punctuation for a word whose sentence goes on in a later paragraph.
pub fn interrupted(word: Word) -> Text {
  closing = word.style.closing
  if closing.ends_with(",") or not word.style.has_pause() {
    "{closing.trim_suffix(",")}—"
  } else {
    closing
  }
}
