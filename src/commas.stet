// Decides whether a comma belongs where fillers were. It can't parse a sentence, so it goes by the
// words on either side.
import unicode
import ./sensitive
import ./transcript { Word }
import ./vocabulary

// These lead straight on to the next word, whatever it is.
const leading_words = vocabulary.word_set("""
  a an the my our your their its and but or because if when than whose
  """)

// These lead on to the next word, unless that begins a new clause.
const verbs_and_prepositions = vocabulary.word_set("""
  i we he she they am is are was were be been have has had do does did will would can could
  should it's i'm i'd we'd got went made took bought met saw called named of to in at on for with
  from by into about
  """)

const clause_starters = vocabulary.word_set("""
  i we he she they it there's it's i'm i'd i've i'll we'd we've we're he'd he's she'd she's they'd
  they're and but so or because which who though although then
  isn't wasn't weren't didn't aren't don't
  """)

// These are set off by a comma, filler or no filler.
const asides = vocabulary.word_set("""
  well yes yeah no oh ah okay ok now anyway however actually please sorry right sure course
  thanks said
  """)

fn is_name_or_number(word: Word) -> Bool {
  word.text.chars.first() is some(c) and unicode.is_upper(c) or sensitive.is_number_for_commas(word)
}

fn leads_on(previous: Word, next: Word) -> Bool {
  key = vocabulary.key(previous.text)
  is_clause_next = clause_starters.has(vocabulary.key(next.text))
  (leading_words.has(key) and previous.text != "A")
    or (verbs_and_prepositions.has(key) and not is_clause_next)
}

// Says whether there's a sign that a comma would be here even without the fillers.
fn needs_comma(previous: Word, next: Word) -> Bool {
  is_in_list = next.style.closing.starts_with(",")
  is_in_list
    or not next.style.opening.is_empty()
    or clause_starters.has(vocabulary.key(next.text))
    or [previous, next].any(
      word => asides.has(vocabulary.key(word.text)) or is_name_or_number(word)
    )
    or vocabulary.key(previous.text) == vocabulary.key(next.text)
}

// A comma outside the braces is the sentence's own.
fn has_own_comma(fillers: [Word]) -> Bool { fillers.any(filler => filler.after_brace.has(',')) }

fn gains_comma(previous: Word, fillers: [Word]) -> Bool {
  has_own_comma(fillers) and not previous.style.has_pause() and previous.role != :note
}

// Returns the closing punctuation for `previous`, once the fillers between it and `next` are gone.
pub fn mended_closing(previous: Word, fillers: [Word], next: Word) -> Text {
  closing = previous.style.closing
  last = fillers.last() else return closing
  if closing.ends_with(",") {
    is_paired = last.style.closing.contains(",")
    is_spare = leads_on(previous, next) or (is_paired and not needs_comma(previous, next))
    return if is_spare { closing.trim_suffix(",") } else { closing }
  }

  if gains_comma(previous, fillers) and not leads_on(previous, next) {
    "{closing},"
  } else {
    closing
  }
}

// The same, where the fillers ended the paragraph.
pub fn final_closing(previous: Word, fillers: [Word]) -> Text {
  closing = previous.style.closing
  if gains_comma(previous, fillers) { return "{closing}," }
  is_wanted = has_own_comma(fillers) or fillers[fillers.size - 1].style.has_pause()
  if is_wanted { closing } else { closing.trim_suffix(",") }
}
