// Finds what looks like a stumble but has no marks. These are only ever suggested.
import unicode
import ./doublings { Doublings }
import ./removal
import ./review { Span }
import ./sentences
import ./tokens
import ./transcript { Transcript, Word }
import ./vocabulary

pub table Kind | description: Str {
  repetition   | "repetition"
  hesitation   | "hesitation"
  fragment     | "cut-off word"
}

// A drop removes the speech from the span's start to `drop_end`, such as a repetition's first
// saying.
pub data Stumble { kind: Kind, span: Span, drop_end: Size, sentence_end: Size }
  where span.start < drop_end <= span.end

// A longer phrase that's said twice is more likely a refrain than a stumble.
const max_repeated_words = 6

// The words of one sentence, as their positions in the transcript and their keys.
type Sentence { positions: List<Size> = [], keys: List<Text> = [] }

fn ends_clause(word: Word) -> Bool {
  closing = unicode.trim_where(word.style.closing, tokens.is_closer)
  sentences.ends_sentence(word.text, closing) or closing is ";" | ":"
}

// Leaves out notes, and whatever the marks already remove.
fn sentences_of(transcript: Transcript) -> List<Sentence> {
  removed = removal.find_marked(transcript, :fluent).removed
  var found = List<Sentence>(), current = Sentence {}
  for at, word in transcript.words {
    if not removed[at] and word.role == :speech {
      current.positions.push(at)
      current.keys.push(vocabulary.key(word.text))
    }

    is_last = transcript.words.get(at + 1)?.paragraph != word.paragraph
    is_abandoned = removed[at] and word.role == :speech
    if is_last or (not is_abandoned and ends_clause(word)) {
      found.push(replace(edit current, Sentence {}))
    }
  }

  found
}

// Returns the size of the shortest phrase that `keys` begins by saying twice.
fn repeated_size(keys: [Text]) -> Size? {
  for size in 1..=min(max_repeated_words, keys.size / 2) {
    if keys[..size] == keys[size..2 * size] { return size }
  }

  none
}

fn kind_of_word(keys: [Text]) -> Kind? {
  // Neither "pre- and post-war" nor "35 mm" is a stumble.
  is_suspended = keys.get(1) is some(next) and next[..] is "and" | "or" | "to"
  if vocabulary.is_fragment(keys[0]) and not is_suspended { return :fragment }
  if vocabulary.is_hesitation(keys[0]) and keys[0] != "mm" { :hesitation } else { none }
}

// The editor's decisions play no part in this.
pub fn find(transcript: Transcript, doublings: Doublings) -> List<Stumble> {
  var stumbles = List<Stumble>()
  for sentence in sentences_of(transcript) {
    Sentence { positions, keys } = sentence
    var at: Size = 0
    while at < keys.size {
      sentence_end = positions[positions.size - 1] + 1
      if repeated_size(keys[at..]) is some(size) {
        span = Span { start: positions[at], end: positions[at + 2 * size - 1] + 1 }
        if not doublings.spares(keys[at..at + size]) {
          drop_end = positions[at + size - 1] + 1
          stumbles.push(Stumble { kind: :repetition, span, drop_end, sentence_end })
        }

        at += size
      } else {
        span = Span { start: positions[at], end: positions[at] + 1 }
        if kind_of_word(keys[at..]) is some(kind) {
          stumbles.push(Stumble { kind, span, drop_end: span.end, sentence_end })
        }

        at += 1
      }
    }
  }

  stumbles
}

// Says whether it was accepted, all of its words are kept, or a filler decision names any of them.
// No other drop can take its first word.
pub fn Stumble.is_settled(self, transcript: Transcript) -> Bool {
  rulings = transcript.rulings[@span.start..@span.end]
  rulings[0] is :dropped(_)
    or rulings.all(ruling => ruling == :kept)
    or rulings.any(ruling => ruling is :filler(_))
}
