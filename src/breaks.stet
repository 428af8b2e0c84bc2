// Finds where a speaker broke off, and keeps a break between two numbers from reading as a range.
import ./sensitive
import ./tokens
import ./transcript { Repair, Style, Word }

fn last_abandoned_word(repair: Repair, words: [Word], removed: [Bool]) -> Size? {
  for at in reverse repair.start..repair.break_at {
    if words[at].speaker == repair.speaker and words[at].role != :note and not removed[at] {
      return at
    }
  }

  none
}

// For the last abandoned word that's left of each repair, where the first + after it is.
pub type BreakOffs = Map<Size, Size>

pub fn find(words: [Word], repairs: [Repair], removed: [Bool]) -> BreakOffs {
  var found = BreakOffs()
  for repair in repairs {
    at = last_abandoned_word(repair, words, removed) else continue
    if not found.has(at) { found[at] = repair.break_at }
  }

  found
}

fn is_only_dash(punctuation: Str) -> Bool {
  not punctuation.is_blank() and punctuation.chars.all(c => c == ' ' or tokens.is_dash(c))
}

// Puts a space after a dash that's all that's left between two numbers, if a removed word or a +
// was there too. Otherwise they'd read as a range.
pub fn part_numbers(words: [Word], removed: [Bool], break_offs: BreakOffs, edit styles: [Style]) {
  var latest_kept: Size? = none
  for at, word in words {
    if removed[at] { continue }
    if latest_kept is some(previous)
        and words[previous].paragraph == word.paragraph
        and styles[at].spacing == :joined
        and (previous + 1 < at or break_offs.has(previous))
        and is_only_dash(styles[previous].closing)
        and styles[at].opening.is_empty()
        and sensitive.is_number_for_ranges(words[previous])
        and sensitive.is_number_for_ranges(word) {
      styles[at].spacing = :space
    }

    latest_kept = at
  }
}
