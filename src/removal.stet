// Decides which words each edition leaves out. A named filler is a word that one of the editor's
// `filler` decisions quotes. It can't replace anything, so a repair that's complete by the marks
// may not be so despite the named fillers.
import ./repetitions { key_at, tries }
import ./transcript { Repair, Transcript, Word }
import ./vocabulary

pub type Level = verbatim | light | fluent

// Says whether the word at `at` is one of those that the repair's own speaker gave up on.
pub spec fn abandons(repair: Repair, words: [Word], at: Int) -> Bool {
  repair.start <= at < repair.break_at and at < words.size and words[at].speaker == repair.speaker
}

// Says whether the word at `at` is a whole word of the repair's speaker that isn't a filler, and
// that they didn't give up on too. Nor is it broken off by a dash, or in round brackets that are
// within the replacement, as "(inaudible)" is.
pub spec fn replaces(repair: Repair, words: [Word], at: Int) -> Bool {
  replacement = repair.replacement else return false
  repair.break_at <= at < repair.end <= words.size
    and words[at].speaker == repair.speaker
    and words[at].role == :speech
    and words[at].depth == repair.depth
    and not vocabulary.was_cut_off(words[at].text)
    and vocabulary.is_whole(words[at].text)
    and not words[at].has_dash
    and not (words[at].brackets is some(pair) and replacement.holds(pair))
}

// Says whether the repair was closed, and its speaker replaced what they gave up on.
pub spec fn was_completed_by_marks(repair: Repair, words: [Word]) -> Bool {
  any at in repair.break_at..repair.end { replaces(repair, words, at) }
}

// The same, with a word that isn't a named filler.
pub spec fn was_completed_despite_named_fillers(repair: Repair, transcript: Transcript) -> Bool {
  any at, ruling in transcript.rulings {
    replaces(repair, transcript.words, at) and ruling is not :filler(_)
  }
}

pub spec fn was_replaced_by_marks(transcript: Transcript, at: Int) -> Bool {
  any repair in transcript.repairs {
    abandons(repair, transcript.words, at) and was_completed_by_marks(repair, transcript.words)
  }
}

spec fn was_replaced_despite_named_fillers(transcript: Transcript, at: Int) -> Bool {
  any repair in transcript.repairs {
    abandons(repair, transcript.words, at)
      and was_completed_despite_named_fillers(repair, transcript)
  }
}

spec fn was_undone_by_named_fillers(transcript: Transcript, at: Int) -> Bool {
  any repair in transcript.repairs {
    abandons(repair, transcript.words, at)
      and was_completed_by_marks(repair, transcript.words)
      and not was_completed_despite_named_fillers(repair, transcript)
  }
}

// Says whether the word at `at` is abandoned speech in one of the repairs that `tidied` picks.
pub spec fn was_tidied_away(transcript: Transcript, tidied: [Bool], at: Int) -> Bool {
  any index, repair in transcript.repairs {
    index < tidied.size
      and tidied[index]
      and abandons(repair, transcript.words, at)
      and transcript.words[at].role == :speech
  }
}

// The light edition loses the hesitations, and then, from the innermost repair out, the abandoned
// speech of each complete repair whose replacement says again what's left of it.
spec fn lightly_removed(words: [Word], repairs: [Repair]) -> [Bool] {
  claim result.size == words.size

  last = repairs.last()
    else return words.map(word => word.role == :filler and vocabulary.is_hesitation(word.text))

  before = lightly_removed(words, repairs[..repairs.size - 1])
  if not (was_completed_by_marks(last, words) and repetitions.repeats(last, words, before)) {
    return before
  }

  range_list(0, words.size)
    .map(at => before[at] or (abandons(last, words, at) and words[at].role == :speech))
}

// Says whether the word at `at` is a try at one that the same speaker says at `later`.
spec fn says_again(words: [Word], at: Int, later: Int) -> Bool {
  0 <= at < later < words.size
    and words[later].speaker == words[at].speaker
    and words[later].role == :speech
    and tries(key_at(words, at), key_at(words, later))
}

spec fn is_said_later(words: [Word], at: Int) -> Bool {
  any later in 0..words.size { says_again(words, at, later) }
}

// Says whether the word at `at` stays, or its speaker says the same word later, and that stays.
spec fn stays_from(words: [Word], removed: [Bool], at: Int) -> Bool {
  0 <= at and any kept in at..words.size {
    repetitions.is_left(words, removed, words[at].speaker, kept)
      and key_at(words, kept) == key_at(words, at)
  }
}

// Only the words that `counts` picks by their positions can complete the repair.
fn has_replacement(repair: Repair, words: [Word], counts: fn(Size) -> Bool) -> Bool {
  require repair.end <= words.size
  claim result
    == any at in repair.break_at..repair.end { replaces(repair, words, at) and counts(at) }

  replacement = repair.replacement else return false
  for at in repair.break_at..repair.end {
    word = words[at]
    is_own_speech = word.speaker == repair.speaker and word.role == :speech
    if not is_own_speech or word.depth != repair.depth or word.has_dash { continue }
    if word.brackets is some(pair) and replacement.holds(pair) { continue }
    if counts(at) and vocabulary.is_whole(word.text) { return true }
  }

  false
}

fn is_complete_by_marks(repair: Repair, words: [Word]) -> Bool {
  require repair.end <= words.size
  claim result == was_completed_by_marks(repair, words)

  has_replacement(repair, words, _ => true)
}

pub fn is_complete_despite_named_fillers(repair: Repair, transcript: Transcript) -> Bool {
  require repair.end <= transcript.words.size
  claim result == was_completed_despite_named_fillers(repair, transcript)

  has_replacement(repair, transcript.words, at => transcript.rulings[at] is not :filler(_))
}

// Says whether the edition leaves this word out if it's a filler.
pub fn goes_as_filler(word: Word, level: Level) -> Bool {
  word.role != :note and match level {
    :verbatim => false
    :light => vocabulary.is_hesitation(word.text)
    :fluent => true
  }
}

fn is_braced_and_goes(word: Word, level: Level) -> Bool {
  word.role == :filler and goes_as_filler(word, level)
}

fn is_tidied(repair: Repair, words: [Word], removed: [Bool], level: Level) -> Bool {
  level != :verbatim
    and is_complete_by_marks(repair, words)
    and (level != :light or repetitions.is_repetition(repair, words, removed))
}

fn remove_abandoned(edit removed: [Bool], repair: Repair, words: [Word]) {
  require removed.size == words.size, repair.end <= words.size
  claim every at, word in words {
    removed[at] == ((old removed)[at] or (abandons(repair, words, at) and word.role == :speech))
  }

  for at in repair.start..repair.break_at {
    if words[at].speaker == repair.speaker and words[at].role == :speech { removed[at] = true }
  }
}

// What an edition would leave out by the marks alone.
pub data Marked {
  removed: List<Bool>,  // There's one for each word.
  tidied: List<Bool>,   // There's one for each repair, which is true if its abandoned speech goes.
}

pub fn find_marked(transcript: Transcript, level: Level) -> Marked {
  claim result.removed.size == transcript.words.size
  claim result.tidied.size == transcript.repairs.size

  // A word goes only if it's a filler, or its own speaker abandoned it and completed the repair.
  claim every at, word in transcript.words {
    if result.removed[at] {
      word.role == :filler or (word.role == :speech and was_replaced_by_marks(transcript, at))
    }
  }

  // The verbatim edition loses nothing, and the fluent one keeps nothing that may go.
  claim if level == :verbatim {
    every is_removed in result.removed { not is_removed }
  }

  claim if level == :fluent {
    every at, word in transcript.words {
      if word.role == :filler or (word.role == :speech and was_replaced_by_marks(transcript, at)) {
        result.removed[at]
      }
    }
  }

  claim if level == :light {
    result.removed == lightly_removed(transcript.words, transcript.repairs)
  }

  // The light edition loses no filler but a hesitation, and no speech that isn't said again.
  claim if level == :light {
    every at, word in transcript.words {
      if word.role == :filler {
        result.removed[at] == vocabulary.is_hesitation(word.text)
      } else if result.removed[at] {
        is_said_later(transcript.words, at)
      }
    }
  }

  // Only complete repairs are tidied, and they account for all that goes but the fillers.
  claim every index, repair in transcript.repairs {
    if result.tidied[index] { was_completed_by_marks(repair, transcript.words) }
  }

  claim every at, word in transcript.words {
    result.removed[at]
      == (is_braced_and_goes(word, level) or was_tidied_away(transcript, result.tidied, at))
  }

  words = transcript.words
  var removed = words.map(word => is_braced_and_goes(word, level)), tidied = List<Bool>()
  for index, repair in transcript.repairs {
    invariant if level == :light {
      removed == lightly_removed(words, transcript.repairs[..index])
    }

    tidied.push(is_tidied(repair, words, removed, level))
    if tidied[index] { remove_abandoned(edit removed, repair, words) }
  }

  Marked { removed, tidied }
}

// Returns a flag for each word, as `find_marked` does, but a repair removes nothing if only named
// fillers replace it.
fn find_marked_despite_named_fillers(transcript: Transcript, level: Level) -> List<Bool> {
  claim result.size == transcript.words.size
  claim find_marked(transcript, level) returns _
  claim every at, word in transcript.words {
    if result[at] {
      find_marked(transcript, level).removed[at]
        and (word.role == :filler or was_replaced_despite_named_fillers(transcript, at))
    }
  }

  // A word comes back only from a repair that the marks complete and the editor leaves unfinished.
  claim every at in 0..transcript.words.size {
    if find_marked(transcript, level).removed[at] and not result[at] {
      was_undone_by_named_fillers(transcript, at)
    }
  }

  by_marks = find_marked(transcript, level)
  if not transcript.rulings.any(ruling => ruling is :filler(_)) { return by_marks.removed }

  // Repetitions aren't judged again, or a word that comes back could make a new one.
  var removed = transcript.words.map(word => is_braced_and_goes(word, level))
  for index, repair in transcript.repairs {
    invariant every at, word in transcript.words {
      if not removed[at] {
        not is_braced_and_goes(word, level)
          and if was_tidied_away(transcript, by_marks.tidied[..index], at) {
            was_undone_by_named_fillers(transcript, at)
          }
      }
    }

    if by_marks.tidied[index] and is_complete_despite_named_fillers(repair, transcript) {
      remove_abandoned(edit removed, repair, transcript.words)
    }
  }

  removed
}

// Returns a flag for each word, which is true if the edition leaves it out.
pub fn find_removed(transcript: Transcript, level: Level) -> List<Bool> {
  claim result.size == transcript.words.size
  claim find_marked_despite_named_fillers(transcript, level) returns _

  // A kept word is in every edition, and a word that nobody decided on goes by the marks that
  // still count.
  claim every at, ruling in transcript.rulings {
    match ruling {
      :undecided => result[at] == find_marked_despite_named_fillers(transcript, level)[at]
      :kept => not result[at]
      :dropped(drop) => {
        if level == :fluent or (level == :light and not drop.stays_in_light) {
          result[at]
        } else {
          result[at] == find_marked_despite_named_fillers(transcript, level)[at]
        }
      }
      :filler(_) => result[at]
        == (find_marked_despite_named_fillers(transcript, level)[at]
          or goes_as_filler(transcript.words[at], level))
    }
  }

  // Whatever is decided, a word that nobody decided on goes only if the marks alone remove it, and
  // it's in braces, or its speaker replaced it with a word that isn't called a filler.
  claim find_marked(transcript, level) returns _
  claim every at, word in transcript.words {
    if transcript.rulings[at] == :undecided and result[at] {
      find_marked(transcript, level).removed[at]
        and (word.role == :filler or was_replaced_despite_named_fillers(transcript, at))
    }
  }

  // It goes whenever they remove it, unless its repair is left with only fillers.
  claim every at, ruling in transcript.rulings {
    if ruling != :kept and find_marked(transcript, level).removed[at] {
      result[at] or was_undone_by_named_fillers(transcript, at)
    }
  }

  // Of a filler, the fluent edition loses all but the notes, and the light one the hesitations.
  claim every at, word in transcript.words {
    if transcript.rulings[at] is :filler(_) {
      if word.role == :note {
        not result[at]
      } else if level == :fluent or (level == :light and vocabulary.is_hesitation(word.text)) {
        result[at]
      } else {
        find_marked(transcript, level).removed[at] or not result[at]
      }
    }
  }

  // The verbatim edition loses nothing, whatever is decided.
  claim if level == :verbatim {
    every is_removed in result { not is_removed }
  }

  var removed = find_marked_despite_named_fillers(transcript, level)
  for at, ruling in transcript.rulings {
    match ruling {
      :undecided => {}
      :kept => removed[at] = false
      :dropped(drop) => if level == :fluent or (level == :light and not drop.stays_in_light) {
        removed[at] = true
      }
      :filler(_) => if goes_as_filler(transcript.words[at], level) { removed[at] = true }
    }
  }

  removed
}

// Whatever the marks say, nobody is silenced: if something that a speaker said is removed, other
// than a filler, then they said something after it. So the last thing that they said always stays,
// unless the editor drops it. What the editor calls a filler doesn't count as something said.
pub proof fn last_word_stays(transcript: Transcript, level: Level, at: Size) {
  require at < transcript.words.size, transcript.words[at].role == :speech
  require transcript.rulings[at] is :undecided | :kept
  require every later in at + 1..transcript.words.size {
    transcript.words[later].speaker != transcript.words[at].speaker
      or transcript.words[later].role != :speech
      or transcript.rulings[later] is :filler(_)
  }

  claim not find_removed(transcript, level)[at]
}

// The light edition still has every whole word that each speaker said, there or later on, unless
// the editor drops some, or calls a hesitation a filler.
pub proof fn light_keeps_every_word(transcript: Transcript, at: Size) {
  require at < transcript.words.size, transcript.words[at].role == :speech
  require every word in transcript.words { vocabulary.key(word.text) returns _ }  // Memory lasts.
  require every ruling in transcript.rulings { ruling is not :dropped(_) }
  require every each, word in transcript.words {
    not (transcript.rulings[each] is :filler(_) and vocabulary.is_hesitation(word.text))
  }

  require not key_at(transcript.words, at).ends_with("-")
  decreases transcript.words.size - at
  claim stays_from(transcript.words, find_removed(transcript, :light), at)

  words = transcript.words
  removed = find_removed(transcript, :light)
  if removed[at] {
    prove is_said_later(words, at)
    later = range_list(0, words.size).find_where(each => says_again(words, at, each)) else return
    light_keeps_every_word(transcript, later)
  }
}
