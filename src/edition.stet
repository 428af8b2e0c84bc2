// Makes an edition from a transcript.
import ./interruptions
import ./layout
import ./mending
import ./paragraphs { Paragraph }
import ./removal { Level }
import ./report
import ./stumbles
import ./transcript { Repair, Transcript, Word, are_in_place }

// An edition can't be had without the lists of its risky removals and its lost answers.
pub type Edition {
  pub readonly text: Text,
  pub readonly risky_removals: List<Text>,
  pub readonly lost_answers: List<Text>,
}

spec fn kept_positions(removed: [Bool], count: Int) -> [Int] {
  range_list(0, count).filter(at => not removed[at])
}

// Returns the words as if each filler that the editor removes had braces, inside the punctuation
// that ends it.
fn with_braces(transcript: Transcript, level: Level, removed: [Bool]) -> List<Word> {
  var words = copy transcript.words
  for at, edit word in words {
    if not removed[at] or word.role != :speech { continue }
    is_last = match transcript.rulings[at] {
      :dropped(drop) if drop.goes_as_if_braced => true
      :filler(ends) if removal.goes_as_filler(word, level) => ends
      else => continue
    }

    word.role = :filler
    if is_last { word.after_brace = word.style.closing }
  }

  words
}

fn mended(paragraphs: [Paragraph], said: [Word], repairs: [Repair], removed: [Bool]) -> List<Word> {
  proved require are_in_place(said, paragraphs) and removed.size == said.size
  spec kept = kept_positions(removed, said.size)
  claim result.size == kept.size
  claim every index, at in kept {
    result[index].text == said[at].text and result[index].speaker == said[at].speaker
  }

  claim are_in_place(result, paragraphs)

  joined = interruptions.rejoin(paragraphs, said, removed)
  styles = mending.mend(joined, repairs, removed)
  var words = List<Word>()
  for at, word in joined {
    invariant every each in words {
      every later in at..joined.size { removed[later] or each.paragraph <= joined[later].paragraph }
    }

    if not removed[at] { words.push(Word { ..word, style: styles[at] }) }
  }

  words
}

// Returns the words to print, each in its mended style.
fn remaining_words(transcript: Transcript, level: Level) -> List<Word> {
  // These are exactly the words that weren't removed, in their order, and with their own speakers.
  spec kept = kept_positions(removal.find_removed(transcript, level), transcript.words.size)
  claim result.size == kept.size
  claim every index, at in kept {
    result[index].text == transcript.words[at].text
      and result[index].speaker == transcript.words[at].speaker
  }

  claim are_in_place(result, transcript.paragraphs)
  claim if level == :verbatim {
    identical(
      result,
      mended(
        transcript.paragraphs,
        transcript.words,
        transcript.repairs,
        transcript.words.map(_ => false),
      ),
    )
  }

  removed = removal.find_removed(transcript, level)
  if level != :verbatim and transcript.rulings.any(ruling => ruling.goes_as_if_braced()) {
    braced = with_braces(transcript, level, removed)
    mended(transcript.paragraphs, braced, transcript.repairs, removed)
  } else {
    mended(transcript.paragraphs, transcript.words, transcript.repairs, removed)
  }
}

pub fn make(transcript: Transcript, level: Level) -> Edition {
  claim never uses stumbles.find  // So only a ruling can make a suggestion count.
  claim result.text == layout.print(transcript.paragraphs, remaining_words(transcript, level))
  claim result.risky_removals == report.losses(transcript, level).risky
  claim result.lost_answers == report.losses(transcript, level).answers

  losses = report.losses(transcript, level)
  Edition {
    text: layout.print(transcript.paragraphs, remaining_words(transcript, level)),
    risky_removals: losses.risky,
    lost_answers: losses.answers,
  }
}

pub proof fn verbatim_ignores_rulings(one: Transcript, other: Transcript) {
  require identical(one.paragraphs, other.paragraphs), identical(one.words, other.words)
  require identical(one.repairs, other.repairs)
  claim if make(one, :verbatim) returns first and make(other, :verbatim) returns second {
    first.text == second.text
  }
}
