// A transcript whose marks have been read. Its words lie in one list, in the order they were said,
// and each repair points into that list, so that it can reach across another speaker's turn.
import ./letters
import ./paragraphs { Paragraph, Place, follow_labels }
import ./tokens { Spacing }

pub type Role = speech | filler | note

pub type Initial = as_written | upper | lower

// How a word is printed. This is all that tidying may change about a word that it keeps.
pub data Style {
  spacing: Spacing,
  opening: Text = "",
  closing: Text = "",
  initial: Initial = :as_written,
}

pub fn Style.ends_with_dash(self) -> Bool { tokens.ends_with_dash(@closing) }
pub fn Style.has_pause(self) -> Bool { tokens.has_pause(@closing) }

fn is_letterless(text: Str) -> Bool {
  claim if result { letters.of(text) == [] }

  spec chars = text.char_list()
  prove chars == text.chars.remaining() and chars.map(c => Int(u32(c))) == utf8_chars(text)
  text.chars.all(c => c == ' ' or tokens.is_punctuation(c))
}

pub fn Style.is_only_punctuation(self) -> Bool {
  is_letterless(@opening) and is_letterless(@closing)
}

// Where a pair of marks or of round brackets was written.
pub data Extent { from: Place, to: Place }

pub fn Extent.holds(self, inner: Extent) -> Bool { @from < inner.from and inner.to < @to }

pub data Word {
  text: Text,
  role: Role,
  style: Style,
  after_brace: Text = "",  // The part of a filler's closing punctuation that's outside its braces.
  has_dash: Bool = false,  // A dash follows it directly, with no space or mark between them.
  // The innermost pair of its speaker's round brackets around it.
  brackets: Frozen<Extent>? = none,
  speaker: Size,
  paragraph: Size,
  place: Place,
  depth: Size,  // How many repairs have this word before their +.
}

// The speaker's words in start..break_at are abandoned, and those in break_at..end replace them.
// A repair that was never closed has no replacement, and one that has no + abandons nothing.
pub data Repair {
  speaker: Size,
  place: Place,
  depth: Size,  // How many other repairs have this one before their +.
  start: Size,
  break_at: Size,
  end: Size,
  replacement: Extent?,  // From its + to its ], if it was closed.
} where start <= break_at <= end

pub fn Repair.is_closed(self) -> Bool { @replacement is not none }

pub spec fn is_in_own_paragraph(word: Word, paragraphs: [Paragraph]) -> Bool {
  word.paragraph < paragraphs.size and paragraphs[word.paragraph].speaker == word.speaker
}

// Says whether each word is in a paragraph of its own speaker's, and those never go backward.
pub spec fn are_in_place(words: [Word], paragraphs: [Paragraph]) -> Bool {
  every at, word in words {
    is_in_own_paragraph(word, paragraphs)
      and every earlier in 0..at { words[earlier].paragraph <= word.paragraph }
  }
}

// A dropped word goes as a filler does, or else as an abandoned word does.
pub data Drop { goes_as_if_braced: Bool = false, stays_in_light: Bool = false }

// What the editor has decided about a word.
pub type Ruling =
  | undecided
  | kept
  | dropped(Drop)
  // A filler decision names it. Its braces would close after the last word.
  | filler(is_last: Bool)

// Besides the words that a filler decision names, this takes in a dropped hesitation.
pub fn Ruling.goes_as_if_braced(self) -> Bool {
  self is :filler(_) or (self is :dropped(drop) and drop.goes_as_if_braced)
}

pub type Transcript {
  pub readonly paragraphs: List<Paragraph>,
  pub readonly words: List<Word>,
  pub readonly repairs: List<Repair>,  // An inner repair comes before the one that holds it.
  pub readonly rulings: List<Ruling>,  // There's one for each word.
} where repairs.all(repair => repair.end <= words.size) and rulings.size == words.size
  claim follow_labels(@paragraphs) and are_in_place(@words, @paragraphs)

pub fn Transcript.new(
  take paragraphs: List<Paragraph>,
  take words: List<Word>,
  take repairs: List<Repair>,
) -> Transcript {
  proved require follow_labels(paragraphs) and are_in_place(words, paragraphs)

  rulings = List.filled(words.size, Ruling.undecided)
  Transcript { paragraphs, words, repairs, rulings }
}

pub fn Transcript.with_rulings(take self, take rulings: List<Ruling>) -> Transcript {
  Transcript { ..self, rulings }
}
