// Works out the punctuation and spacing of an edition. It returns only styles, so no rule here can
// add, drop or move a word.
import ./breaks
import ./gaps { Gap }
import ./transcript { Style, Transcript, Word }

// Closes up the gap, but keeps a line break that was in it.
fn mend_spacing(gap: Gap, words: [Word], edit styles: [Style]) {
  next = gap.next else return
  removed = gap.removed_beside(words, next)
  first = removed.first() else return
  spacings = removed.map(word => word.style.spacing) + [styles[next].spacing]
  styles[next].spacing = match gap.previous {
    some(previous) if words[previous].paragraph == words[next].paragraph => {
      is_tight = styles[previous].ends_with_dash()
        and (first.style.spacing == :joined or styles[next].spacing == :joined)
      if spacings.has(:new_line) { :new_line } else if is_tight { :joined } else { :space }
    }
    else => first.style.spacing
  }
}

pub fn mend(transcript: Transcript, removed: [Bool]) -> List<Style> {
  words = transcript.words
  var styles = words.map(word => copy word.style)
  for gap in gaps.find(words, removed) { mend_spacing(gap, words, edit styles) }
  breaks.add_dashes(transcript, removed, edit styles)
  styles
}
