// Extends the model to an editor's decisions, and checks generated ones against it.
import ./conversations { Conversation, TurnSize, written }
import ./decisions
import ./doublings { Doublings }
import ./edition
import ./helpers { is_within, quote_in }
import ./marks
import ./model { Atom, Passage, plain_words, words_of }
import ./model_checks { expect_model_review, words_in }
import ./removal { Level }
import ./report
import ./transcript { Transcript, Word }

// Where one of the transcript's words is among the passages.
data Spot { passage: Size, atom: Size, word: Word }

fn spots_of(passages: [Passage], transcript: Transcript) -> List<Spot> {
  words = transcript.words.filter(word => word.text != "")
  var spots = List<Spot>()
  for passage, each in passages {
    for atom, said in each.atoms {
      if said.word is not none { spots.push(Spot { passage, atom, word: words[spots.size] }) }
    }
  }

  spots
}

fn Spot.atom_in(self, passages: [Passage]) -> Atom { passages[@passage].atoms[@atom] }

// Returns the words of the suggestion on this line of the review.
fn quoted_by(line: Str, spots: [Spot]) -> List<Spot> {
  start = spots.find_where(spot => line.starts_with("{spot.word.place}:")) else panic("it's there")
  copy spots[start..start + plain_words(quote_in(line)).size]
}

// Takes the words of the suggestion on this line of the review out of the model's editions, and
// returns all the spots that it names.
fn accept(
  edit passages: List<Passage>,
  spots: [Spot],
  line: Str,
  unedited: [Passage],
) -> List<Spot> {
  named = quoted_by(line, spots)
  said = named.filter(
    spot => spot.atom_in(unedited).is_speech and spot.atom_in(unedited).editions.has(:fluent)
  )
  has_more_in_light = named.any(spot => {
    atom = spot.atom_in(passages)
    not said.has(spot) and atom.word != "laughs" and atom.editions.has(:light)
  })

  for spot in if line.contains(": repetition: ") { said[..said.size / 2] } else { said[..] } {
    passages[spot.passage].atoms[spot.atom].editions.retain(
      level => level == :verbatim or (level == :light and has_more_in_light)
    )
  }

  named
}

// Returns a few words from the one that's picked, as far as a paragraph's end or one that's taken.
fn pick_spots(spots: [Spot], pick: u8, size: TurnSize, taken: [Spot]) -> List<Spot> {
  from = spots[Int(pick) % (spots.size + 1)..].first_items(size)
  end = from.find_where(spot => taken.has(spot) or spot.word.paragraph != from[0].word.paragraph)
  copy from[..end else from.size]
}

fn decision_on(named: [Spot], verb: Str) -> Text {
  "{verb} {named[0].word.place} <<{named.map(spot => copy spot.word.text).join(" ")}>>"
}

// The fillers go from the fluent edition, and from the light one if they're hesitations. A repair
// removes nothing if they're all that replaces it.
fn with_fillers(unedited: [Passage], fillers: [Spot]) -> List<Passage> {
  var passages = copy unedited, scripts = Map<Text, List<(Size, Size)>>()
  for passage, each in unedited {
    for atom in 0..each.atoms.size { scripts.get_or_insert(each.name, []).push((passage, atom)) }
  }

  named = Set.of(fillers.map(spot => (spot.passage, spot.atom)))
  for _, script in scripts {
    for at, where_said in script {
      edit atom = passages[where_said.0].atoms[where_said.1]
      if not atom.is_speech { continue }
      complete = atom.replacements.filter(
        each => each.distances.any(distance => not named.has(script[at + distance]))
      )
      is_filler = named.has(where_said)
      atom.editions = Level.all.filter(level => match level {
        :verbatim => true
        :light => not (complete.any(each => each.is_repeated) or (is_filler and atom.word == "um"))
        :fluent => complete.is_empty() and not is_filler
      })
    }
  }

  passages
}

// Which cut-off words can't be dropped is left to the examples in decisions.tests.
fn may_be_dropped(transcript: Transcript, lines: [Text], fillers: [Text]) -> List<Text> {
  _ = decisions.apply(transcript, (lines.map(line => "drop {line}") + fillers).join("\n")) catch e {
    refused = e.refusals.map(refusal => copy lines[refusal.line - 1])
    expect e.refusals.all(refusal => refusal.problem == :not_replaced)
    expect refused.all(line => line.contains(": cut-off word: "))
    return lines.filter(line => not refused.has(line))
  }

  lines
}

// The editor calls a few words from each of `missed` on a filler, pastes in each suggestion that's
// left and isn't `declined`, and keeps a few words from each of `kept` on.
test "the editions and the review follow any decisions, in any order" (
  talk: Conversation,
  missed: List<(u8, TurnSize)>,
  declined: List<Bool>,
  kept: List<(u8, TurnSize)>,
) {
  set_time_limit(120s)
  unedited = talk.passages()
  undecided = marks.read(written(unedited))
  spots = spots_of(unedited, undecided)
  var lines = List<Text>(), taken = List<Spot>()
  for (pick, size) in missed.first_items(each(0, missed.size)) {
    named = pick_spots(spots, pick, size, [])
    if not named.is_empty() { lines.push(decision_on(named, "filler")) }
    taken.extend(named)
  }

  var passages = with_fillers(unedited, taken)
  suggestions = report.suggestions(undecided, Doublings())
    .filter(line => not quoted_by(line, spots).any(spot => taken.has(spot)))
  expect report.suggestions(decisions.apply(undecided, lines.join("\n")), Doublings())
    == suggestions

  var wanted = List<Text>()
  for at, line in suggestions {
    if declined.get(at) != true { wanted.push(line) }
  }

  accepted = may_be_dropped(undecided, wanted, lines)
  for line in accepted {
    taken.append(accept(edit passages, spots, line, unedited))
    lines.push("drop {line}")
  }

  for (pick, size) in kept {
    named = pick_spots(spots, pick, size, taken)
    if not named.is_empty() { lines.push(decision_on(named, "keep")) }
    for spot in named { passages[spot.passage].atoms[spot.atom].editions = Level.all }
  }

  transcript = decisions.apply(undecided, lines.join("\n"))
  expect transcript.rulings
    == decisions.apply(undecided, (lines.reversed() + lines).join("\n")).rulings
  for level in Level.all {
    expect words_in(edition.make(transcript, level).text) == words_of(passages, level)
  }

  expect edition.make(transcript, :verbatim).text == edition.make(undecided, :verbatim).text
  expect_model_review(transcript, passages)
  left = report.suggestions(transcript, Doublings())
  expect is_within(left, suggestions.filter(line => not accepted.has(line)))
}

test "fillers give the fluent edition and the unfinished repairs that braces would" (
  talk: Conversation,
  picks: List<u8>,
) {
  set_time_limit(120s)
  unedited = talk.passages()
  undecided = marks.read(written(unedited))
  spots = spots_of(unedited, undecided)
  var braced = copy unedited, lines = List<Text>()
  for spot in picks.flat_map(pick => pick_spots(spots, pick, 1, [])) {
    lines.push(decision_on([spot], "filler"))
    atom = spot.atom_in(unedited)
    if not atom.is_speech { continue }
    braced[spot.passage].atoms[spot.atom].written =
      atom.written.replace(spot.word.text, "\{{spot.word.text}\}")
  }

  (decided, marked) = (decisions.apply(undecided, lines.join("\n")), marks.read(written(braced)))
  expect edition.make(decided, :fluent).text == edition.make(marked, :fluent).text
  expect report.unfinished_repairs(decided).size == report.unfinished_repairs(marked).size
}
