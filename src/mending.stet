// Works out the punctuation, capitals and spacing of an edition. It returns only styles, so no rule
// here can add, drop or move a word.
import ./breaks
import ./capitals
import ./endings { Endings }
import ./gaps { Gap }
import ./pairs
import ./quotes
import ./sentences
import ./tokens
import ./transcript { Repair, Style, Word }

// Closes up the gap, but keeps a line break that was in it.
fn mend_spacing(gap: Gap, words: [Word], mended: Endings, edit styles: [Style]) {
  next = gap.next else return
  var spacings = gap.removed_beside(words, next).map(at => words[at].style.spacing)
  first = spacings.first() else return
  spacings.push(styles[next].spacing)
  styles[next].spacing = match gap.previous {
    some(previous) if words[previous].paragraph == words[next].paragraph => {
      is_tight = tokens.ends_with_dash(endings.as_spoken(mended, words, previous))
        and (first == :joined or styles[next].spacing == :joined)
      if spacings.has(:new_line) { :new_line } else if is_tight { :joined } else { :space }
    }
    else => first
  }
}

// A capital passes over a note such as [laughs], unless a sentence ends there.
fn mend_capitals(words: [Word], removed: [Bool], mended: Endings, edit styles: [Style]) {
  found = gaps.find(words, removed, at => {
    words[at].role == :note
      and not sentences.ends_sentence("", endings.as_spoken(mended, words, at))
  })

  for gap in found {
    next = gap.next else continue
    styles[next].initial = capitals.initial_after(gap, words[next], words, mended)
  }
}

pub fn mend(words: [Word], repairs: [Repair], removed: [Bool]) -> List<Style> {
  var styles = words.map(word => copy word.style), mended = Endings()
  paired = pairs.find(words, removed)

  // No gap depends on another, but its spacing depends on the ending before it.
  for gap in gaps.find(words, removed, _ => false) {
    moved = quotes.find_moved(gap, words, paired)
    if gap.previous is some(at) {
      mended[at] = endings.before_gap(gap, at, words, moved.closers)
    }

    if gap.next is some(at) { styles[at].opening.insert(0, moved.openers) }
    mend_spacing(gap, words, mended, edit styles)
  }

  // The capitals and the closing punctuation each need every gap's ending, but not each other.
  mend_capitals(words, removed, mended, edit styles)
  break_offs = breaks.find(words, repairs, removed)
  endings.apply(mended, words, removed, break_offs, edit styles)

  // This has to come last, since it goes by the punctuation and the spacing as they'd be printed.
  breaks.part_numbers(words, removed, break_offs, edit styles)
  styles
}
