// Finds the holes that tidying leaves in each speaker's words.
import ./transcript { Word }

// One speaker's removed words, between two of theirs that stay. It may reach across other turns.
pub data Gap { previous: Size?, removed: List<Size>, next: Size? }

// A gap reaches past the words that `is_skipped` picks by their positions.
pub fn find(words: [Word], removed: [Bool], is_skipped: fn(Size) -> Bool) -> List<Gap> {
  var gaps = List<Gap>(), open_gaps = Map<Size, Gap>()
  for at, word in words {
    edit open =
      open_gaps.get_or_insert(word.speaker, Gap { previous: none, removed: [], next: none })
    if removed[at] {
      open.removed.push(at)
    } else if not is_skipped(at) {
      if not open.removed.is_empty() { gaps.push(Gap { ..open, next: at }) }
      open = Gap { previous: at, removed: [], next: none }
    }
  }

  gaps + open_gaps.values().filter(gap => not gap.removed.is_empty())
}

// Returns the positions of the removed words that share a paragraph with the word at `at`.
pub fn Gap.removed_beside(self, words: [Word], at: Size) -> List<Size> {
  @removed.filter(each => words[each].paragraph == words[at].paragraph)
}
