// Decides which words each edition leaves out.
import ./transcript { Repair, Transcript, Word }
import ./vocabulary

pub type Level = verbatim | light | fluent

// Says whether the word at `at` is one of those that the repair's own speaker gave up on.
pub spec fn abandons(repair: Repair, words: [Word], at: Int) -> Bool {
  repair.start <= at < repair.break_at and at < words.size and words[at].speaker == repair.speaker
}

spec fn was_cut_off(word: [u8]) -> Bool {
  word.ends_with("-") or word.ends_with("\u{2010}") or word.ends_with("\u{2011}")
}

// Says whether the repair was closed, and its speaker replaced what they gave up on with a whole
// word that isn't a filler, and that they didn't give up on too.
pub spec fn was_completed(repair: Repair, words: [Word]) -> Bool {
  repair.is_closed and repair.end <= words.size and any at in repair.break_at..repair.end {
    words[at].speaker == repair.speaker
      and words[at].role == :speech
      and words[at].depth == repair.depth
      and not was_cut_off(words[at].text)
  }
}

pub spec fn was_replaced(transcript: Transcript, at: Int) -> Bool {
  any repair in transcript.repairs {
    abandons(repair, transcript.words, at) and was_completed(repair, transcript.words)
  }
}

pub fn is_complete(repair: Repair, words: [Word]) -> Bool {
  require repair.end <= words.size
  claim result == was_completed(repair, words)

  if not repair.is_closed { return false }
  for at in repair.break_at..repair.end {
    word = words[at]
    is_own_speech = word.speaker == repair.speaker and word.role == :speech
    if is_own_speech and word.depth == repair.depth and not vocabulary.is_fragment(word.text) {
      return true
    }
  }

  false
}

// Says whether `abandoned` is only one or more tries at the beginning of `replacement`.
fn is_said_again(abandoned: [Text], replacement: [Text]) -> Bool {
  var matched: Size = 0
  for word in abandoned {
    if not is_try_at(word, replacement.get(matched) else "") { matched = 0 }
    if not is_try_at(word, replacement.get(matched) else "") { return false }
    if not vocabulary.is_fragment(word) { matched += 1 }
  }

  not abandoned.is_empty()
}

fn is_try_at(attempt: Str, word: Str) -> Bool {
  if attempt.strip_suffix("-") is some(start) { word.starts_with(start) } else { attempt == word }
}

fn remaining_speech(words: [Word], removed: [Bool], speaker: Size) -> List<Text> {
  var keys = List<Text>()
  for at, word in words {
    if word.speaker == speaker and word.role == :speech and not removed[at] {
      keys.push(vocabulary.key(word.text))
    }
  }

  keys
}

// `removed` has to reflect the repairs inside this one, so that [[I + I] was + I was] counts.
fn is_repetition(repair: Repair, words: [Word], removed: [Bool]) -> Bool {
  Repair { start, break_at, end, speaker, .. } = repair
  is_said_again(
    remaining_speech(words[start..break_at], removed[start..break_at], speaker),
    remaining_speech(words[break_at..end], removed[break_at..end], speaker),
  )
}

fn is_unwanted_filler(word: Word, level: Level) -> Bool {
  word.role == :filler and match level {
    :verbatim => false
    :light => vocabulary.is_hesitation(word.text)
    :fluent => true
  }
}

// Returns a flag for each word, which is true if the edition leaves it out.
pub fn find_removed(transcript: Transcript, level: Level) -> List<Bool> {
  claim result.size == transcript.words.size

  // A word goes only if it's a filler, or its own speaker abandoned it and completed the repair.
  claim every at, word in transcript.words {
    if result[at] {
      word.role == :filler or (word.role == :speech and was_replaced(transcript, at))
    }
  }

  // The verbatim edition loses nothing, and the fluent one keeps nothing that may go.
  claim if level == :verbatim {
    every is_removed in result { not is_removed }
  }

  claim if level == :fluent {
    every at, word in transcript.words {
      if word.role == :filler or (word.role == :speech and was_replaced(transcript, at)) {
        result[at]
      }
    }
  }

  words = transcript.words
  var removed = words.map(word => is_unwanted_filler(word, level))
  if level == :verbatim { return removed }

  for repair in transcript.repairs {
    if not is_complete(repair, words) { continue }
    if level == :light and not is_repetition(repair, words, removed) { continue }
    for at in repair.start..repair.break_at {
      if words[at].speaker == repair.speaker and words[at].role == :speech { removed[at] = true }
    }
  }

  removed
}

// Whatever the marks say, nobody is silenced: if something that a speaker said is removed, other
// than a filler, then they said something after it. So the last thing that they said always stays.
pub proof fn last_word_stays(transcript: Transcript, level: Level, at: Size) {
  require at < transcript.words.size, transcript.words[at].role == :speech
  require every later in at + 1..transcript.words.size {
    transcript.words[later].speaker != transcript.words[at].speaker
      or transcript.words[later].role != :speech
  }

  claim not find_removed(transcript, level)[at]
}
