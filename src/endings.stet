// Decides what punctuation a word that stays ends with. `before_gap` works out what a removal
// leaves on it, `hold_back_stops` finds the stops that mustn't be printed, and `Ending.printed`
// gives the answer.
import unicode
import ./breaks { BreakOffs }
import ./commas
import ./gaps { Gap }
import ./quotes { Closer }
import ./sentences
import ./tokens
import ./transcript { Style, Word }
import ./vocabulary

// No sentence ends with one of these.
const connectives = vocabulary.word_set("a an the my our your their and but or because if")

// The end of a clause, at the removed filler whose position is `at`. Four dots are an ellipsis and
// a stop. They move as any ellipsis does, so they have no `mark` to add.
data Stop { at: Size, mark: Text? }

pub type Ending {
  // The word's own punctuation with all that the gap leaves, even a stop that's held back.
  spoken: Text,
  moved_closers: Text = "",  // The quotes and parentheses in it that came from removed words.
  stop_at: Size? = none,     // Where the filler is whose stop it has.
  holds_back: Bool = false,  // A stop on it, or on a note after it, mustn't be printed.
}

fn Ending.as_written(word: Word) -> Ending { Ending { spoken: word.style.closing } }

// The endings of the words before a gap or a break, by position. Any other word keeps its own.
pub type Endings = Map<Size, Ending>

// Returns the mark that a removed filler leaves behind. What follows its brace is the sentence's
// own, but "{you know?}" doesn't make a statement into a question, and "{oh!}" needn't end one.
fn stop_after(filler: Word, may_end_sentence: Bool) -> Text? {
  outside = filler.after_brace
  inside = filler.style.closing.trim_suffix(outside)
  for stop in ["?!", "?", "!", ";", ":"] {
    if outside.contains(stop) { return stop }
  }

  if sentences.has_full_stop(outside) { return "." }
  if may_end_sentence and (sentences.has_full_stop(inside) or sentences.asks_or_exclaims(inside)) {
    return "."
  }

  for pause in [";", ":"] {
    if inside.contains(pause) { return pause }
  }

  none
}

// `next` is the word after the gap's first `fillers` in the paragraph, whether it stays or not.
fn find_stop(gap: Gap, previous: Word, fillers: [Word], next: Word?) -> Stop? {
  if fillers.is_empty() { return none }
  goes_on = next is some(word) and word.text.chars.first() is some(c) and unicode.is_lower(c)
  may_be_last = not connectives.has(vocabulary.key(previous.text))
  for index, filler in fillers {
    is_before_capital = fillers.get(index + 1) is some(after) and vocabulary.has_capital(after.text)
    if stop_after(filler, may_be_last and (is_before_capital or not goes_on)) is some(mark) {
      return Stop { at: gap.removed[index], mark }
    }
  }

  four_dots = try fillers.find_where(filler => filler.after_brace.contains("...."))
  Stop { at: gap.removed[four_dots], mark: none }
}

fn with_stop(word: Word, stop: Str) -> Text {
  closing = word.style.closing
  if sentences.has_stop(word.text, closing) { return closing }

  // An abbreviation's dot, or an ellipsis, does for a full stop too.
  added = if stop == "." and (closing.contains(".") or closing.contains("…")) { "" } else { stop }
  if closing.cut(',') is (before, some(after)) { return "{before}{added}{after}" }
  rest = unicode.split_suffix_where(closing, c => tokens.is_dash(c) or c is ' ' | ';' | ':').0
  "{rest}{added}"
}

// The dot of "Mr." shows no break, but a cut-off word does.
fn shows_break(word: Str, closing: Str) -> Bool {
  if closing == "." { return sentences.ends_sentence(word, ".") }
  tokens.has_pause(closing) or vocabulary.is_fragment(word)
}

// Returns none unless there's a dash or an ellipsis after one of the fillers' braces, and nothing
// shows that break yet. It takes the place of a comma.
fn with_moved_break(word: Word, fillers: [Word]) -> Text? {
  filler = try fillers.first_where(each => {
    each.after_brace.contains("..")
      or each.after_brace.chars.any(c => c == '…' or tokens.is_dash(c))
  })

  closing = word.style.closing.trim_suffix(",")
  if shows_break(word.text, closing) { return none }
  closing + unicode.split_where(filler.after_brace, tokens.is_closer).join("")
}

// The word's sentence goes on in a later paragraph.
fn interrupted(word: Word) -> Text {
  closing = word.style.closing
  if closing.ends_with(",") or not word.style.has_pause() {
    "{closing.trim_suffix(",")}—"
  } else {
    closing
  }
}

// An escaped colon is part of its word, and needs no other pause. A ? or a ! is more than one.
fn is_colon_enough(word: Word, stop: Stop?) -> Bool {
  word.text.ends_with(":")
    and not word.style.has_pause()
    and not (stop?.mark is some(mark) and sentences.asks_or_exclaims(mark))
}

// Returns the ending of the word at `at`, which the gap follows. Abandoned words take their own
// punctuation with them, so only the fillers that come before any of those can leave some behind.
pub fn before_gap(gap: Gap, at: Size, words: [Word], closers: [Closer]) -> Ending {
  word = words[at]
  removed = gap.removed_beside(words, at).map(each => copy words[each])
  fillers = removed[..removed.find_where(each => each.role != :filler) else removed.size]
  next = if gap.next is some(each) and words[each].paragraph == word.paragraph {
    words.get(each)
  } else {
    none
  }

  stop = find_stop(gap, word, fillers, removed.get(fillers.size) else next)
  closing = if removed.is_empty() or is_colon_enough(word, stop) {
    copy word.style.closing
  } else if stop?.mark is some(mark) {
    with_stop(word, mark)
  } else if (word.role != :note or next is none)
      and with_moved_break(word, fillers) is some(moved) {
    moved
  } else if next is some(following) {
    commas.mended_closing(word, fillers, following)
  } else if fillers.size < removed.size {
    interrupted(word)
  } else {
    commas.final_closing(word, fillers)
  }

  var ending = Ending { spoken: closing, stop_at: stop?.at }
  for closer in closers {
    ending.spoken = closer.added_to(ending.spoken)
    ending.moved_closers.push_char(closer.mark)
  }

  ending
}

// Capitals and spaces go by this, since a sentence still begins after a stop that's held back.
pub fn as_spoken(endings: Endings, words: [Word], at: Size) -> Str {
  if endings.get(at) is some(ending) { ending.spoken } else { words[at].style.closing }
}

// Returns the word's own punctuation, with `pause` in place of any comma, semicolon or colon.
fn Ending.own_with(self, pause: Str, word: Word) -> Text {
  own = unicode.split_where(word.style.closing, c => c is ',' | ';' | ':').join("")
  "{own}{pause}{@moved_closers}"
}

// Returns what the word ends with if the speaker didn't break off there.
fn Ending.unbroken(self, word: Word) -> Text {
  if @holds_back { @own_with("", word) } else { @spoken }
}

// Abandoned words end with a dash, unless the transcriber's own punctuation still shows the break.
// The dash replaces whatever a filler left behind, so that an unfinished "[it was {um}. +]" doesn't
// read as "it was."
fn Ending.printed(self, word: Word, is_broken_off: Bool) -> Text {
  closing = @unbroken(word)
  if not is_broken_off { return closing }
  is_shown = shows_break(word.text, word.style.closing) and shows_break(word.text, closing)
  if is_shown { closing } else { @own_with("—", word) }
}

// Says whether the word at `previous` and the next that stays are in one sentence.
fn runs_on(endings: Endings, words: [Word], previous: Size, next: Word) -> Bool {
  word = words[previous]
  if word.paragraph != next.paragraph { return false }
  closing = endings.get(previous)?.unbroken(word) else word.style.closing
  not sentences.has_stop(word.text, closing)
}

// `latest_said` is the word before the notes, if it might be in their sentence. The filler's
// capital shows that it isn't, where all that's in doubt is an abbreviation's dot.
fn follows_only_notes(endings: Endings, words: [Word], filler: Size, latest_said: Size?) -> Bool {
  last = latest_said else return true
  as_spoken(endings, words, last) == "." and vocabulary.has_capital(words[filler].text)
}

// A filler's stop mustn't finish a sentence that has only notes, or abandoned words from after
// their +.
fn hold_back_stops(edit endings: Endings, words: [Word], removed: [Bool], break_offs: BreakOffs) {
  // The latest word that stays, and the latest in its sentence that isn't a note.
  var latest_kept: Size? = none, latest_said: Size? = none
  for at, word in words {
    if removed[at] { continue }
    if word.role != :note {
      latest_said = at
    } else if latest_kept is some(previous) and not runs_on(endings, words, previous, word) {
      latest_said = none
    }

    latest_kept = at
    filler = endings.get(at)?.stop_at else continue
    if latest_said is some(last) and break_offs.get(last) is some(plus) and plus <= filler {
      endings.get_or_insert(last, Ending.as_written(words[last])).holds_back = true
      endings[at].holds_back = true
    } else if word.role == :note and follows_only_notes(endings, words, filler, latest_said) {
      endings[at].holds_back = true
    }
  }
}

// Gives each word before a gap or a break its closing punctuation. Nothing else in mending does.
pub fn apply(
  take endings: Endings,
  words: [Word],
  removed: [Bool],
  break_offs: BreakOffs,
  edit styles: [Style],
) {
  hold_back_stops(edit endings, words, removed, break_offs)
  for at, _ in break_offs { _ = endings.get_or_insert(at, Ending.as_written(words[at])) }
  for at, ending in endings {
    styles[at].closing = ending.printed(words[at], break_offs.has(at))
  }
}
