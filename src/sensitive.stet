// Recognizes negatives and numbers, whose loss could change what a speaker is taken to have said.
//
// The review lists their removals. A false alarm only costs a reviewer a moment, so there every
// doubt is settled by saying yes. But the lists of numbers also change editions: a comma stays
// beside a number, and a dash that's left between two numbers gets a space after it.
import unicode
import ./transcript { Word }
import ./vocabulary

const negative_words = vocabulary.word_set("""
  no not never none nothing nobody noone nowhere neither nor non cannot without hardly scarcely
  barely seldom rarely nope nah naw nay nae naebody naething nowt nothin nuthin nuffink ne'er dunno
  uh-uh nuh-uh huh-uh mm-mm unh-unh unh-uh
  aint arent cant couldnt didnt doesnt dont hadnt hasnt havent isnt mightnt mustnt neednt shant
  shouldnt wasnt werent wont wouldnt
  cannae couldnae didnae dinnae disnae doesnae hadnae hasnae havenae isnae shouldnae wasnae werenae
  willnae winnae wisnae wouldnae
  canna couldna didna dinna disna doesna hadna hasna havena isna shouldna wasna werena willna winna
  wisna wouldna
  """)

const plain_numbers = vocabulary.word_set("""
  zero nought naught nil one two three four five six seven eight nine ten eleven twelve thirteen
  fourteen fifteen sixteen seventeen eighteen nineteen twenty thirty forty fifty sixty seventy
  eighty ninety hundred thousand million billion trillion lakh crore
  first second third fifth eighth ninth twelfth
  once twice thrice half halves quarter dozen couple pair score both single double triple
  fortnight tuppence thruppence fiver tenner
  """)

// Returns the words with each ending, and with none. A final y may turn into an i before an ending,
// as in "fifties" and "thirtieth".
fn with_endings(words: Set<Text>, endings: Str) -> Set<Text> {
  var forms = copy words
  for word in words {
    for ending in endings.words() {
      forms.add(word + ending)
      if word.strip_suffix("y") is some(root) { forms.add("{root}i{ending}") }
    }
  }

  forms
}

// A sum such as "sixpence" takes the endings that any other number does.
const sums = with_endings(plain_numbers, "pence penny score")
const number_endings = "s es th ths eth eths ish fold something"
const counts = with_endings(sums, number_endings)

// These only have a number in them.
const coins_and_wars = vocabulary.word_set("tuppenny thruppenny wwi wwii")

const irregular_adverbs =
  vocabulary.word_set("firstly secondly thirdly fifthly eighthly ninthly twelfthly")

const derived_words = with_endings(coins_and_wars, number_endings)
  .union(with_endings(plain_numbers, "thly ethly"))
  .union(irregular_adverbs)

type WordList {
  words: Set<Text>,
  // These count anywhere in a word. They can't be among `words`, since an apostrophe parts them.
  pieces: List<Text>,
  starts: Set<Text>,  // Each beginning that's long enough to suggest one of those, as "nev" is.
}

fn WordList.new(take words: Set<Text>, take pieces: List<Text> = []) -> WordList {
  var starts = Set<Text>()
  for word in words.keys() + pieces {
    for size in 3..=word.size { starts.add(word[..size]) }
  }

  WordList { words, pieces, starts }
}

const negatives = WordList(negative_words, pieces: ["n't"])
const bare_numbers = WordList(counts)
const all_numbers = WordList(counts.union(derived_words), pieces: ["ha'penn"])

// Cuts each run of three or more of a character down to `size`.
fn shortened(word: Str, size: Size) -> Text {
  var text = ""
  for run in word.char_list().chunks_by(c => c) {
    for c in run.first_items(if run.size < 3 { run.size } else { size }) { text.push_char(c) }
  }

  text
}

// Returns the keys of all that the word might stand for. A bracket in it may hold more of the word,
// as in "did[n't]", or a remark, as in "not[laughs]". It may be drawn out, as "nooo" is, or have an
// apostrophe for the rest of it, as "didn'" does.
fn readings(word: Str) -> Set<Text> {
  var keys = Set<Text>()
  for piece in Set.of([word] + unicode.split_where(word, c => c is '[' | ']')) {
    key = vocabulary.key(piece)
    keys.extend([key, shortened(key, 1), shortened(key, 2)])
    if piece.chars.last() is some(c) and vocabulary.is_apostrophe(c) { keys.add("{key}-") }
  }

  keys
}

// Says whether the word, or a part such as the "five" of "forty-five's", passes the test.
fn has_part(key: Str, is_match: fn(Str) -> Bool) -> Bool {
  is_match(key)
    or unicode.split_where(key, c => not unicode.is_letter(c)).any(part => is_match(part))
}

// The review takes more for a cut-off word than mending does.
type Purpose = mending | review

// Returns what was said of the word, if this reading of it is cut off. For the review a dash cuts
// it off too, and its last part counts by itself, as the "fif" of "f-fif-" does.
fn cut_off_starts(word: Word, key: Str, purpose: Purpose) -> List<Text> {
  var starts = List<Text>()
  if key.strip_suffix("-") is some(start) { starts.push(start.trim_suffix("'")) }
  if purpose == :mending { return starts }

  // An apostrophe at its end is enough only in a word with a hyphen, such as "f-fif'".
  if word.has_dash or (key.ends_with("-") and word.text.chars.any(c => c is '-' | '‐' | '‑')) {
    said = unicode.trim_where(key, c => c is '-' | '\'')
    starts.push(said)
    starts.push(unicode.split_suffix_where(said, c => unicode.is_letter(c) or c == '\'').1)
  }

  starts
}

fn WordList.has(self, word: Word, purpose: Purpose) -> Bool {
  readings(word.text).any(key => {
    has_part(key, part => @words.has(part))
      or @pieces.any(piece => key.contains(piece))
      or cut_off_starts(word, key, purpose).any(start => @starts.has(start))
  })
}

// "I" and the other single letters are left out, or nearly every restart would be listed.
fn is_roman_numeral(part: Str) -> Bool {
  part.size >= 2 and part.chars.all(c => c is 'I' | 'V' | 'X' | 'L' | 'C' | 'D' | 'M')
}

fn has_numeral(word: Word) -> Bool {
  word.text.chars.any(vocabulary.is_figure) or has_part(word.text, is_roman_numeral)
}

// This leaves out words such as "tuppenny" and "thirdly", which are no sign that a comma is needed.
pub fn is_number_for_commas(word: Word) -> Bool {
  has_numeral(word) or bare_numbers.has(word, :mending)
}

pub fn is_number_for_ranges(word: Word) -> Bool {
  word.role != :note and (has_numeral(word) or all_numbers.has(word, :mending))
}

pub fn is_number_for_review(word: Word) -> Bool {
  has_numeral(word) or all_numbers.has(word, :review)
}

pub fn is_negative_for_review(word: Word) -> Bool { negatives.has(word, :review) }
