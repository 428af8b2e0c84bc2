// What the program knows about English words.
import unicode

pub fn word_set(words: Str) -> Set<Text> {
  var set = Set<Text>()
  for word in words.words() { set.add(word) }
  set
}

pub fn is_apostrophe(c: Char) -> Bool { c is '\'' | '’' | '‘' | 'ʼ' | '´' | '`' }

// Leaves out what nobody can see, such as a byte-order mark or a zero-width space.
pub fn visible(text: Str) -> Text {
  unicode.split_where(text, unicode.is_default_ignorable).join("")
}

// Returns the form by which words are compared: in lower case, with plain apostrophes, and without
// the brackets of an editor's insertion or the apostrophes at either end.
pub fn key(word: Str) -> Text {
  var plain = ""
  for c in visible(word).chars {
    match c {
      '[' | ']' => {}
      _ if is_apostrophe(c) => plain.push('\'')
      '‐' | '‑' => plain.push('-')
      else => plain.push_char(c)
    }
  }

  unicode.lower(unicode.nfc(plain.trim_chars("'")))
}

pub spec fn was_cut_off(word: [u8]) -> Bool {
  word.ends_with("-") or word.ends_with("\u{2010}") or word.ends_with("\u{2011}")
}

// A fragment is a word that was cut off, such as "wen-". A word processor may have changed the
// hyphen to a Unicode one, which `key` also takes for a plain one.
pub fn is_fragment(word: Str) -> Bool {
  claim result == was_cut_off(word)

  word.ends_with("-") or word.ends_with("\u{2010}") or word.ends_with("\u{2011}")
}

pub fn has_capital(word: Str) -> Bool {
  word.chars.first_where(c => unicode.is_letter(c)) is some(c) and unicode.is_upper(c)
}

pub fn is_figure(c: Char) -> Bool { unicode.category(c).label.starts_with("N") }

fn is_unspoken(c: Char) -> Bool { not (unicode.is_letter(c) or is_figure(c)) }

fn without_notes(word: Str) -> Text {
  "]{word}".split('[').filter_map(piece => piece.cut(']').1).join("")
}

// Apart from its notes, a whole word has a letter or a figure, and no hyphen after the last of
// them, and isn't a hesitation. So none of "dro-[coughs]", "*" and "um[sighs]" is one.
pub fn is_whole(word: Str) -> Bool {
  claim if result { not was_cut_off(word) }

  if is_fragment(word) { return false }
  spoken = key(without_notes(word))
  (said, rest) = unicode.split_suffix_where(spoken, is_unspoken)
  not said.is_empty()
    and not rest.has('-')
    and not is_hesitation(unicode.trim_where(said, is_unspoken))
}

// A hesitation is a sound that means nothing, however long it's drawn out. "Uh-huh" is an answer.
pub fn is_hesitation(word: Str) -> Bool {
  var letters = key(word).char_list()
  letters.dedup()
  var sound = ""
  for letter in letters { sound.push_char(letter) }
  sound[..] is "um" | "uh" | "uhm" | "er" | "erm" | "ah" | "hm" or (sound == "m" and word.size > 1)
}

expect key("Didn’t") == "didn't"
expect key("’Cause") == "cause"
expect key("walk[ed]") == "walked"

test "hesitations" {
  expect is_hesitation(each("um", "Ummm", "UH", "er", "erm", "hmm", "mm", "ah"))
  expect not is_hesitation(each("uh-huh", "mm-hm", "like", "well", "M", "umbrella", ""))
}
