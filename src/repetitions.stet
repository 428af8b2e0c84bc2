// Decides whether a repair's replacement only says its abandoned words again. Words are compared by
// their keys.
import ./transcript { Repair, Word }
import ./vocabulary

// Says whether `attempt` is the word itself, or its beginning and a hyphen.
pub spec fn tries(attempt: [u8], word: [u8]) -> Bool {
  if attempt.ends_with("-") {
    word.starts_with(attempt[..attempt.size - 1])
  } else {
    attempt == word
  }
}

// Returns how many of the replacement's words the latest try has got through, or -1 if some word
// neither goes on with a try nor begins a new one. A cut-off word gets no further.
spec fn progress(abandoned: [Text], replacement: [Text]) -> Int {
  last = abandoned.last() else return 0
  reached = progress(abandoned[..abandoned.size - 1], replacement)
  step = if vocabulary.was_cut_off(last) { 0 } else { 1 }
  if reached < 0 { return -1 }
  if reached < replacement.size and tries(last, replacement[reached]) { return reached + step }
  if replacement.size > 0 and tries(last, replacement[0]) { step } else { -1 }
}

spec fn speech_left(words: [Word], removed: [Bool], speaker: Int, from: Int, to: Int) -> [Text] {
  range_list(from, to)
    .filter(at => is_left(words, removed, speaker, at))
    .map(at => key_at(words, at))
}

pub spec fn is_left(words: [Word], removed: [Bool], speaker: Int, at: Int) -> Bool {
  0 <= at < min(words.size, removed.size)
    and words[at].speaker == speaker
    and words[at].role == :speech
    and not removed[at]
}

pub spec fn key_at(words: [Word], at: Int) -> Text {
  if 0 <= at < words.size { vocabulary.key(words[at].text) } else { "" }
}

pub spec fn repeats(repair: Repair, words: [Word], removed: [Bool]) -> Bool {
  abandoned = speech_left(words, removed, repair.speaker, repair.start, repair.break_at)
  replacement = speech_left(words, removed, repair.speaker, repair.break_at, repair.end)
  abandoned.size > 0 and progress(abandoned, replacement) >= 0
}

fn is_try_at(attempt: Str, replacement: [Text], at: Size) -> Bool {
  claim result == (at < replacement.size and tries(attempt, replacement[at]))

  word = replacement.get(at) else return false
  if attempt.strip_suffix("-") is some(start) { word.starts_with(start) } else { attempt == word }
}

// Says whether `abandoned` is only one or more tries at the beginning of `replacement`.
fn is_said_again(abandoned: [Text], replacement: [Text]) -> Bool {
  claim result == (abandoned.size > 0 and progress(abandoned, replacement) >= 0)
  claim if result {
    every attempt in abandoned {
      any word in replacement { tries(attempt, word) }
    }
  }

  var matched: Size = 0
  for at, word in abandoned {
    invariant matched == progress(abandoned[..at], replacement)

    if not is_try_at(word, replacement, matched) { matched = 0 }
    if not is_try_at(word, replacement, matched) { return false }

    if not vocabulary.is_fragment(word) { matched += 1 }
  }

  not abandoned.is_empty()
}

fn remaining_speech(
  words: [Word],
  removed: [Bool],
  speaker: Size,
  from: Size,
  to: Size,
) -> List<Text> {
  claim result == speech_left(words, removed, speaker, from, to)
  claim every at in from..to {
    if is_left(words, removed, speaker, at) { result.has(key_at(words, at)) }
  }

  claim every key in result {
    any at in from..to {
      is_left(words, removed, speaker, at) and key == key_at(words, at)
    }
  }

  var keys = List<Text>()
  for at in from..to {
    word = words[at]
    if word.speaker == speaker and word.role == :speech and not removed[at] {
      keys.push(vocabulary.key(word.text))
    }
  }

  keys
}

// `removed` has to reflect the repairs inside this one, so that [[I + I] was + I was] counts.
pub fn is_repetition(repair: Repair, words: [Word], removed: [Bool]) -> Bool {
  claim result == repeats(repair, words, removed)
  claim if result {
    every at in repair.start..repair.break_at {
      if is_left(words, removed, repair.speaker, at) {
        any later in repair.break_at..repair.end {
          is_left(words, removed, repair.speaker, later)
            and tries(key_at(words, at), key_at(words, later))
        }
      }
    }
  }

  Repair { start, break_at, end, speaker, .. } = repair
  is_said_again(
    remaining_speech(words, removed, speaker, start, break_at),
    remaining_speech(words, removed, speaker, break_at, end),
  )
}
