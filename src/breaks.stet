// Shows where a speaker broke off, since the marks themselves are never printed.
import ./transcript { Repair, Style, Word }
import ./vocabulary

fn last_abandoned_word(repair: Repair, words: [Word], removed: [Bool]) -> Size? {
  for at in reverse repair.start..repair.break_at {
    if words[at].speaker == repair.speaker and words[at].role != :note and not removed[at] {
      return at
    }
  }

  none
}

// Puts a dash after any abandoned words that stay, unless the transcriber has already shown the
// break, with punctuation or with a cut-off word.
pub fn add_dashes(words: [Word], repairs: [Repair], removed: [Bool], edit styles: [Style]) {
  for repair in repairs {
    at = last_abandoned_word(repair, words, removed) else continue
    if not styles[at].has_pause() and not vocabulary.is_fragment(words[at].text) {
      styles[at].closing.add("—")
    }
  }
}
