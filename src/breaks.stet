// Shows where a speaker broke off, since the marks themselves are never printed.
import unicode
import ./sensitive
import ./sentences
import ./tokens
import ./transcript { Repair, Style, Word }
import ./vocabulary

fn last_abandoned_word(repair: Repair, words: [Word], removed: [Bool]) -> Size? {
  for at in reverse repair.start..repair.break_at {
    if words[at].speaker == repair.speaker and words[at].role != :note and not removed[at] {
      return at
    }
  }

  none
}

// For the last abandoned word that's left of each repair, where the first + after it is.
pub type BreakOffs = Map<Size, Size>

pub fn find(words: [Word], repairs: [Repair], removed: [Bool]) -> BreakOffs {
  var found = BreakOffs()
  for repair in repairs {
    at = last_abandoned_word(repair, words, removed) else continue
    if not found.has(at) { found[at] = repair.break_at }
  }

  found
}

// The dot of "Mr." shows no break, but a cut-off word does.
fn shows_break(word: Str, style: Style) -> Bool {
  if style.closing == "." { return sentences.ends_sentence(word, ".") }
  style.has_pause() or vocabulary.is_fragment(word)
}

// Returns the closing punctuation for `previous`, if there's a dash or an ellipsis after one of the
// fillers' braces, and nothing shows that break yet. It takes the place of a comma.
pub fn moved_break(previous: Word, fillers: [Word]) -> Text? {
  filler = try fillers.first_where(each => {
    each.after_brace.contains("..")
      or each.after_brace.chars.any(c => c == '…' or tokens.is_dash(c))
  })

  style = Style { ..previous.style, closing: previous.style.closing.trim_suffix(",") }
  if shows_break(previous.text, style) { return none }
  style.closing + unicode.split_where(filler.after_brace, tokens.is_closer).join("")
}

fn closers_in(closing: Str) -> Text {
  unicode.split_where(closing, c => not tokens.is_closer(c)).join("")
}

// Returns the word's own closing punctuation, with `pause` in place of any comma, semicolon or
// colon, and then the quotes and parentheses that mending has moved to it.
pub fn closed_by(pause: Str, word: Word, mended: Style) -> Text {
  moved_closers = closers_in(mended.closing).trim_prefix(closers_in(word.style.closing))
  own = unicode.split_where(word.style.closing, c => c is ',' | ';' | ':').join("")
  "{own}{pause}{moved_closers}"
}

// Puts a dash after any abandoned words that stay, unless the transcriber's own punctuation still
// shows the break. The dash replaces whatever a filler left behind, so that an unfinished
// "[it was {um}. +]" doesn't read as "it was."
pub fn add_dashes(words: [Word], break_offs: BreakOffs, edit styles: [Style]) {
  for at, _ in break_offs {
    word = words[at]
    if shows_break(word.text, word.style) and shows_break(word.text, styles[at]) { continue }
    styles[at].closing = closed_by("—", word, styles[at])
  }
}

fn is_only_dash(punctuation: Str) -> Bool {
  not punctuation.is_blank() and punctuation.chars.all(c => c == ' ' or tokens.is_dash(c))
}

fn is_number(word: Word) -> Bool { word.role != :note and sensitive.is_number(word.text) }

// Puts a space after a dash that's all that's left between two numbers, if a removed word or a +
// was there too. Otherwise they'd read as a range.
pub fn part_numbers(words: [Word], removed: [Bool], break_offs: BreakOffs, edit styles: [Style]) {
  var latest_kept: Size? = none
  for at, word in words {
    if removed[at] { continue }
    if latest_kept is some(previous)
        and words[previous].paragraph == word.paragraph
        and styles[at].spacing == :joined
        and (previous + 1 < at or break_offs.has(previous))
        and is_only_dash(styles[previous].closing)
        and styles[at].opening.is_empty()
        and is_number(words[previous])
        and is_number(word) {
      styles[at].spacing = :space
    }

    latest_kept = at
  }
}
