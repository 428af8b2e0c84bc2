// Works out the punctuation, capitals and spacing of an edition. It returns only styles, so no rule
// here can add, drop or move a word.
import ./breaks { BreakOffs }
import ./capitals
import ./commas
import ./gaps { Gap }
import ./pairs
import ./quotes
import ./sentences
import ./transcript { Repair, Style, Word }
import ./vocabulary

// For each word that a filler's stop has moved to, where that filler is.
type MovedStops = Map<Size, Size>

// Mends the punctuation of the word before the gap. Abandoned words take their own punctuation with
// them, so only the fillers that come before any of those can leave some behind.
fn mend_closing(gap: Gap, words: [Word], edit styles: [Style], edit moved: MovedStops) {
  at = gap.previous else return
  previous = words[at]
  removed = gap.removed_beside(words, at)
  if removed.is_empty() { return }

  next = if gap.next is some(each) and words[each].paragraph == previous.paragraph {
    words.get(each)
  } else {
    none
  }

  fillers = removed[..removed.find_where(word => word.role != :filler) else removed.size]
  stop = sentences.moved_stop(previous, fillers, removed.get(fillers.size) else next)

  // Four dots are an ellipsis and a stop.
  stopped_by = stop?.0 else fillers.find_where(each => each.after_brace.contains("...."))
  if stopped_by is some(filler) { moved[at] = gap.removed[filler] }

  if stop is some((_, closing)) {
    styles[at].closing = closing
  } else if (previous.role != :note or next is none)
      and breaks.moved_break(previous, fillers) is some(closing) {
    styles[at].closing = closing
  } else if next is some(word) {
    styles[at].closing = commas.mended_closing(previous, fillers, word)
  } else if fillers.size < removed.size {
    styles[at].closing = sentences.interrupted(previous)
  } else {
    styles[at].closing = commas.final_closing(previous, fillers)
  }

  // An escaped colon is part of its word, and needs no other pause. A ? or a ! is more than one.
  has_colon = previous.text.ends_with(":") and not previous.style.has_pause()
  if has_colon and not styles[at].closing.chars.any(c => c is '?' | '!') {
    styles[at].closing = previous.style.closing
  }
}

// Closes up the gap, but keeps a line break that was in it.
fn mend_spacing(gap: Gap, words: [Word], edit styles: [Style]) {
  next = gap.next else return
  removed = gap.removed_beside(words, next)
  first = removed.first() else return
  spacings = removed.map(word => word.style.spacing) + [styles[next].spacing]
  styles[next].spacing = match gap.previous {
    some(previous) if words[previous].paragraph == words[next].paragraph => {
      is_tight = styles[previous].ends_with_dash()
        and (first.style.spacing == :joined or styles[next].spacing == :joined)
      if spacings.has(:new_line) { :new_line } else if is_tight { :joined } else { :space }
    }
    else => first.style.spacing
  }
}

// A capital passes over a note such as [laughs], unless a sentence ends there.
fn mend_capitals(words: [Word], removed: [Bool], edit styles: [Style]) {
  found = gaps.find(words, removed, at => {
    words[at].role == :note and not sentences.ends_sentence("", styles[at].closing)
  })

  for gap in found {
    next = gap.next else continue
    styles[next].initial = capitals.initial_after(gap, words[next], words, styles)
  }
}

fn take_back(word: Word, edit style: Style) { style.closing = breaks.closed_by("", word, style) }

// A stop mustn't finish a sentence that has only notes, or abandoned words from after their +. It's
// taken back only once the capitals are mended, since the word after it still begins a sentence.
fn take_back_stops(
  words: [Word],
  removed: [Bool],
  moved: MovedStops,
  break_offs: BreakOffs,
  edit styles: [Style],
) {
  // The latest word that stays, and the latest in its sentence that isn't a note.
  var latest_kept: Size? = none, spoken: Size? = none
  for at, word in words {
    if removed[at] { continue }
    if word.role != :note {
      spoken = at
    } else if latest_kept is some(previous)
        and (words[previous].paragraph != word.paragraph
          or sentences.has_stop(words[previous].text, styles[previous].closing)) {
      spoken = none
    }

    latest_kept = at
    filler = moved.get(at) else continue
    last = spoken else {
      take_back(word, edit styles[at])
      continue
    }

    if break_offs.get(last) is some(plus) and plus <= filler {
      take_back(words[last], edit styles[last])
      take_back(word, edit styles[at])
    } else if last != at
        and styles[last].closing == "."
        and vocabulary.has_capital(words[filler].text) {
      // The filler's capital shows that an abbreviation's dot ended the sentence.
      take_back(word, edit styles[at])
    }
  }
}

pub fn mend(words: [Word], repairs: [Repair], removed: [Bool]) -> List<Style> {
  var styles = words.map(word => copy word.style), moved = MovedStops()
  paired = pairs.find(words, removed)
  for gap in gaps.find(words, removed, _ => false) {
    mend_closing(gap, words, edit styles, edit moved)
    quotes.mend(gap, words, paired, edit styles)
    mend_spacing(gap, words, edit styles)
  }

  mend_capitals(words, removed, edit styles)
  break_offs = breaks.find(words, repairs, removed)
  take_back_stops(words, removed, moved, break_offs, edit styles)
  breaks.add_dashes(words, break_offs, edit styles)
  breaks.part_numbers(words, removed, break_offs, edit styles)
  styles
}
