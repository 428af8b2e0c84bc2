// Works out which words go when an editor accepts suggestions.
import ./removal
import ./review { Span }
import ./stumbles { Stumble }
import ./transcript { Drop, Ruling, Transcript, Word }
import ./vocabulary

// Says whether `word` could replace the cut-off word before it, as it would complete a repair.
fn is_replacement(word: Word, cut_off: Word) -> Bool {
  is_bracketed = word.brackets is some(pair) and cut_off.place < pair.from
  vocabulary.is_whole(word.text) and not word.has_dash and not is_bracketed
}

fn any_in(from: Size, to: Size, is_match: fn(Size) -> Bool) -> Bool {
  for at in from..to {
    if is_match(at) { return true }
  }

  false
}

pub data Outcome {
  rulings: List<Ruling>,  // The transcript's own, with the drops added.
  // The cut-off words that aren't dropped, since no whole word stays later in their sentence.
  unreplaced: Set<Span>,
}

// `accepted` is in the transcript's order.
pub fn accept(transcript: Transcript, accepted: [Stumble]) -> Outcome {
  claim result.rulings.size == transcript.words.size
  claim every at, ruling in result.rulings {
    ruling == transcript.rulings[at]
      or (ruling is :dropped(_)
        and transcript.words[at].role == :speech
        and any stumble in accepted { stumble.span.start <= at < stumble.drop_end })
  }

  words = transcript.words
  in_light = removal.find_removed(transcript, :light).map(is_removed => not is_removed)
  in_fluent = removal.find_marked(transcript, :fluent).removed.map(is_removed => not is_removed)
  is_said = List.filled_by(words.size, at => in_fluent[at] and words[at].role == :speech)

  // The last comes first, since each depends on what's left after it.
  var rulings = copy transcript.rulings, unreplaced = Set<Span>()
  for stumble in reverse accepted {
    span = stumble.span
    drop = match stumble.kind {
      :hesitation => Drop { goes_as_if_braced: true }
      :fragment => {
        is_replaced = any_in(span.end, stumble.sentence_end, at => {
          is_said[at] and rulings[at] == :undecided and is_replacement(words[at], words[span.start])
        })

        if not is_replaced {
          unreplaced.add(span)
          continue
        }

        Drop {}
      }
      :repetition => {
        // If both words of "um, um." go, the first has to be a filler too, or the stop is lost.
        is_replaced = any_in(
          stumble.drop_end,
          span.end,
          at => is_said[at] and not rulings[at].goes_as_if_braced(),
        )
        stays_in_light = any_in(span.start, span.end, at => in_light[at] and not in_fluent[at])
        Drop { goes_as_if_braced: not is_replaced, stays_in_light }
      }
    }

    for at in span.start..stumble.drop_end {
      if is_said[at] { rulings[at] = :dropped(drop) }
    }
  }

  Outcome { rulings, unreplaced }
}
