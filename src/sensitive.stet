// Recognizes negatives and numbers, whose loss could change what a speaker is taken to have said.
// A false alarm only costs a reviewer a moment, so every doubt is settled by saying yes.
import unicode
import ./transcript { Word }
import ./vocabulary

const negatives = vocabulary.word_set("""
  no not never none nothing nobody noone nowhere neither nor non cannot without hardly scarcely
  barely seldom rarely nope nah naw nay nae naebody naething nowt nothin nuthin nuffink ne'er dunno
  uh-uh nuh-uh huh-uh mm-mm unh-unh unh-uh
  aint arent cant couldnt didnt doesnt dont hadnt hasnt havent isnt mightnt mustnt neednt shant
  shouldnt wasnt werent wont wouldnt
  cannae couldnae didnae dinnae disnae doesnae hadnae hasnae havenae isnae shouldnae wasnae werenae
  willnae winnae wisnae wouldnae
  canna couldna didna dinna disna doesna hadna hasna havena isna shouldna wasna werena willna winna
  wisna wouldna
  """)

const plain_numbers = vocabulary.word_set("""
  zero nought naught nil one two three four five six seven eight nine ten eleven twelve thirteen
  fourteen fifteen sixteen seventeen eighteen nineteen twenty thirty forty fifty sixty seventy
  eighty ninety hundred thousand million billion trillion lakh crore
  first second third fifth eighth ninth twelfth
  once twice thrice half halves quarter dozen couple pair score both single double triple
  fortnight tuppence thruppence fiver tenner
  """)

// Returns the words with each ending, and with none. A final y may turn into an i before an ending,
// as in "fifties" and "thirtieth".
fn with_endings(words: Set<Text>, endings: Str) -> Set<Text> {
  var forms = copy words
  for word in words {
    for ending in endings.words() {
      forms.add(word + ending)
      if word.strip_suffix("y") is some(root) { forms.add("{root}i{ending}") }
    }
  }

  forms
}

// A sum such as "sixpence" takes the endings that any other number does.
const sums = with_endings(plain_numbers, "pence penny score")
const number_endings = "s es th ths eth eths ish fold something"
const bare_numbers = with_endings(sums, number_endings)

// These only have a number in them.
const coins_and_wars = vocabulary.word_set("tuppenny thruppenny ha'penny wwi wwii")

const irregular_adverbs =
  vocabulary.word_set("firstly secondly thirdly fifthly eighthly ninthly twelfthly")

const numbers = bare_numbers
  .union(with_endings(coins_and_wars, number_endings))
  .union(with_endings(plain_numbers, "thly ethly"))
  .union(irregular_adverbs)

// Returns each beginning that's long enough to suggest one of the words, as "nev" is.
fn starts_of(words: Set<Text>) -> Set<Text> {
  var starts = Set<Text>()
  for word in words {
    for size in 3..=word.size { starts.add(word[..size]) }
  }

  starts
}

const negative_starts = starts_of(negatives)
const bare_number_starts = starts_of(bare_numbers)
const number_starts = starts_of(numbers)

// Cuts each run of three or more of a character down to `size`.
fn shortened(word: Str, size: Size) -> Text {
  var text = ""
  for run in word.char_list().chunks_by(c => c) {
    for c in run.first_items(if run.size < 3 { run.size } else { size }) { text.push_char(c) }
  }

  text
}

// Returns the keys of all that the word might stand for. A bracket in it may hold more of the word,
// as in "did[n't]", or a remark, as in "not[laughs]". It may be drawn out, as "nooo" is, or have an
// apostrophe for the rest of it, as "didn'" does.
fn readings(word: Str) -> Set<Text> {
  var keys = Set<Text>()
  for piece in Set.of([word] + unicode.split_where(word, c => c is '[' | ']')) {
    key = vocabulary.key(piece)
    keys.extend([key, shortened(key, 1), shortened(key, 2)])
    if piece.chars.last() is some(c) and vocabulary.is_apostrophe(c) { keys.add("{key}-") }
  }

  keys
}

// Says whether the word, or a part such as the "five" of "forty-five's", passes the test.
fn has_part(key: Str, is_match: fn(Str) -> Bool) -> Bool {
  is_match(key)
    or unicode.split_where(key, c => not unicode.is_letter(c)).any(part => is_match(part))
}

// Says whether the word is one of `starts`, and was cut off there.
fn is_cut_off_at(key: Str, starts: Set<Text>) -> Bool {
  key.strip_suffix("-") is some(start) and starts.has(start.trim_suffix("'"))
}

pub fn is_negative(word: Str) -> Bool {
  readings(word).any(key => {
    key.contains("n't")
      or has_part(key, part => negatives.has(part))
      or is_cut_off_at(key, negative_starts)
  })
}

// "I" and the other single letters are left out, or nearly every restart would be listed.
fn is_roman_numeral(part: Str) -> Bool {
  part.size >= 2 and part.chars.all(c => c is 'I' | 'V' | 'X' | 'L' | 'C' | 'D' | 'M')
}

fn has_number(word: Str, is_known: fn(Str) -> Bool, starts: Set<Text>) -> Bool {
  word.chars.any(vocabulary.is_figure)
    or has_part(word, is_roman_numeral)
    or readings(word).any(key => has_part(key, is_known) or is_cut_off_at(key, starts))
}

// The apostrophe of "ha'penny" would part it in two in a longer word, such as "ha'penny-bit".
pub fn is_number(word: Str) -> Bool {
  has_number(word, part => numbers.has(part) or part.contains("ha'penn"), number_starts)
}

// This leaves out words such as "tuppenny" and "thirdly", which are no sign that a comma is needed.
pub fn is_bare_number(word: Str) -> Bool {
  has_number(word, part => bare_numbers.has(part), bare_number_starts)
}

// Returns what was said of a word that's cut off by a hyphen or a dash, and of its last part, such
// as the "fif" of "f-fif-".
fn unfinished_parts(word: Word) -> List<Text> {
  var parts = List<Text>()
  if not word.has_dash and not word.text.chars.any(c => c is '-' | '‐' | '‑') { return parts }
  for key in readings(word.text) {
    if not word.has_dash and not key.ends_with("-") { continue }
    said = unicode.trim_where(key, c => c is '-' | '\'')
    parts.push(said)
    parts.push(unicode.split_suffix_where(said, c => unicode.is_letter(c) or c == '\'').1)
  }

  parts
}

// These two are for listing, and say yes to more than the tests that mending goes by.
pub fn may_be_negative(word: Word) -> Bool {
  is_negative(word.text) or unfinished_parts(word).any(part => negative_starts.has(part))
}

pub fn may_be_number(word: Word) -> Bool {
  is_number(word.text) or unfinished_parts(word).any(part => number_starts.has(part))
}
