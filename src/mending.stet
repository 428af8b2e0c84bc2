// Works out the punctuation, capitals and spacing of an edition. It returns only styles, so no rule
// here can add, drop or move a word.
import ./breaks
import ./capitals
import ./commas
import ./gaps { Gap }
import ./pairs
import ./quotes
import ./sentences
import ./transcript { Repair, Style, Word }

// Mends the punctuation of the word before the gap. Abandoned words take their own punctuation with
// them, so only the fillers that come before any of those can leave some behind.
fn mend_closing(gap: Gap, words: [Word], edit styles: [Style]) {
  at = gap.previous else return
  previous = words[at]
  removed = gap.removed_beside(words, at)
  if removed.is_empty() { return }

  next = if gap.next is some(each) and words[each].paragraph == previous.paragraph {
    words.get(each)
  } else {
    none
  }

  fillers = removed[..removed.find_where(word => word.role != :filler) else removed.size]
  if sentences.moved_stop(previous, fillers, removed.get(fillers.size) else next) is some(closing) {
    styles[at].closing = closing
  } else if (previous.role != :note or next is none)
      and breaks.moved_break(previous, fillers) is some(closing) {
    styles[at].closing = closing
  } else if next is some(word) {
    styles[at].closing = commas.mended_closing(previous, fillers, word)
  } else if fillers.size < removed.size {
    styles[at].closing = sentences.interrupted(previous)
  } else {
    styles[at].closing = commas.final_closing(previous, fillers)
  }
}

// Closes up the gap, but keeps a line break that was in it.
fn mend_spacing(gap: Gap, words: [Word], edit styles: [Style]) {
  next = gap.next else return
  removed = gap.removed_beside(words, next)
  first = removed.first() else return
  spacings = removed.map(word => word.style.spacing) + [styles[next].spacing]
  styles[next].spacing = match gap.previous {
    some(previous) if words[previous].paragraph == words[next].paragraph => {
      is_tight = styles[previous].ends_with_dash()
        and (first.style.spacing == :joined or styles[next].spacing == :joined)
      if spacings.has(:new_line) { :new_line } else if is_tight { :joined } else { :space }
    }
    else => first.style.spacing
  }
}

// A capital passes over a note such as [laughs], unless a sentence ends there.
fn mend_capitals(words: [Word], removed: [Bool], edit styles: [Style]) {
  found = gaps.find(words, removed, at => {
    words[at].role == :note and not sentences.ends_sentence("", styles[at].closing)
  })

  for gap in found {
    next = gap.next else continue
    styles[next].initial = capitals.initial_after(gap, words[next], words, styles)
  }
}

pub fn mend(words: [Word], repairs: [Repair], removed: [Bool]) -> List<Style> {
  var styles = words.map(word => copy word.style)
  paired = pairs.find(words, removed)
  for gap in gaps.find(words, removed, _ => false) {
    mend_closing(gap, words, edit styles)
    quotes.mend(gap, words, paired, edit styles)
    mend_spacing(gap, words, edit styles)
  }

  mend_capitals(words, removed, edit styles)
  breaks.add_dashes(words, repairs, removed, edit styles)
  styles
}
