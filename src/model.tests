// Checks whole editions against a model, which works on each speaker's tree of marks and not on
// its text. The speakers may cut in on each other anywhere, so all can have repairs open at once.
import unicode
import ./decisions
import ./doublings { Doublings }
import ./edition
import ./marks
import ./removal { Level }
import ./report
import ./transcript { Transcript, Word }

type Person = ann | bob | cy

table Said | text: Str {
  we       | "we"
  went     | "went"
  capital  | "The"
  article  | "the"
  fragment | "wen-"
  negative | "never"
  number   | "1952"
  unmarked | "um"
}

table Filler | text: Str {
  hesitation | "um"
  phrase     | "like"
  negative   | "no"
}

table Pause  | text: Str {
  comma      | ","
  stop       | "."
  question   | "?"
  dash       | "—"
  lone_dash  | " —"
  open_round | " ("
  end_round  | ")"
  quote      | "\""
  line_break | "\n"
}

type Piece =
  | word(Said)
  | filler(Filler)
  | pause(Pause)
  | note
  | repair(Said, List<Piece>, List<Piece>)  // It abandons at least that one word.
  | restart(Said, List<Piece>)              // The same, with a replacement that begins alike.

// A repair that's never closed holds all that its speaker says later.
type Part = piece(Piece) | unclosed(Said, has_plus: Bool)

// A complete repair that abandons a word. The real words that replace it come this many atoms later
// in its speaker's script.
data Replacement { distances: List<Int>, is_repeated: Bool }

// One word, mark or pause as it's written. A word also has its letters, and the editions that
// keep it.
data Atom {
  written: Text,
  word: Text? = none,
  is_speech: Bool = false,
  is_real: Bool = false,  // It's a word that was said to its end, and not given up on.
  editions: List<Level> = [:verbatim, :light, :fluent],
  replacements: List<Replacement> = [],
}

fn spoken(said: Said) -> Atom {
  is_real = said is not :fragment | :unmarked
  Atom { written: " {said.text}", word: said.text.lower_ascii(), is_speech: true, is_real }
}

fn speech_in(atoms: [Atom], level: Level) -> List<Text> {
  atoms
    .filter(atom => atom.is_speech and atom.editions.has(level))
    .filter_map(atom => copy atom.word)
}

// Returns where the real words are that are left once each pair of round brackets has gone, with
// all that it holds.
fn find_replacing(atoms: [Atom]) -> List<Int> {
  var left = List<Int>()
  for at, atom in atoms {
    if atom.written == ")"
        and left.find_last_where(each => atoms[each].written == " (") is some(open) {
      left.truncate(open)
    } else {
      left.push(at)
    }
  }

  left.filter(at => atoms[at].is_real)
}

// Says whether these are the replacement's first words, with any number of cut-off tries at each.
fn is_one_try(tried: [Text], replacement: [Text]) -> Bool {
  first = tried.first() else return true
  wanted = replacement.first() else return false
  if first == "wen-" {
    return wanted.starts_with("wen") and is_one_try(tried[1..], replacement)
  }

  first == wanted and is_one_try(tried[1..], replacement[1..])
}

// Each try goes on for as long as it can.
fn is_only_tries(abandoned: [Text], replacement: [Text]) -> Bool {
  for size in reverse 1..abandoned.size + 1 {
    if is_one_try(abandoned[..size], replacement) {
      return is_only_tries(abandoned[size..], replacement)
    }
  }

  abandoned.is_empty()
}

fn repaired(first: Said, rest: [Piece], replacement: [Piece]) -> List<Atom> {
  var before = [spoken(first)] + atoms_of(rest)
  after = atoms_of(replacement)
  is_repeated = is_only_tries(speech_in(before, :light), speech_in(after, :light))
  (replacing, plus) = (find_replacing(after), before.size)
  for at, edit atom in before {
    atom.is_real = false
    if atom.is_speech and not replacing.is_empty() {
      distances = replacing.map(each => plus - at + 1 + each)
      atom.replacements.push(Replacement { distances, is_repeated })
      atom.editions.retain(level => level == :verbatim or (level == :light and not is_repeated))
    }
  }

  [Atom { written: " [" }] + before + [Atom { written: " +" }] + after + [Atom { written: "]" }]
}

// A dash that directly follows a word is joined to it, so that no turn can come between them.
fn with_dashes_joined(atoms: [Atom]) -> List<Atom> {
  var joined = List<Atom>()
  for atom in atoms {
    if atom.written == "—" and edit joined.last() is some(last) and last.is_speech {
      last.written.add("—")
      last.is_real = false
    } else {
      joined.push(atom)
    }
  }

  joined
}

fn atoms_of(pieces: [Piece]) -> List<Atom> {
  atoms = pieces.flat_map(piece => match piece {
    :word(said) => [spoken(said)]
    :filler(filler) => {
      editions: List<Level> = if filler == :hesitation { [:verbatim] } else { [:verbatim, :light] }
      [Atom { written: " \{{filler.text}\}", word: filler.text, editions }]
    }
    :pause(pause) => [Atom { written: pause.text }]
    :note => [Atom { written: " [laughs]", word: "laughs" }]
    :repair(first, abandoned, replacement) => repaired(first, abandoned, replacement)
    :restart(first, rest) => repaired(first, rest.first_items(2), [Piece.word(first)] + rest)
  })

  with_dashes_joined(atoms)
}

fn script_of(parts: [Part]) -> List<Atom> {
  parts.flat_map(part => match part {
    :piece(piece) => atoms_of([piece])
    :unclosed(said, has_plus) => [
      Atom { written: " [" },
      spoken(said),
      Atom { written: if has_plus { " +" } else { "" } },
    ]
  })
}

// The person says their next few atoms. If they already had the floor, they begin a paragraph,
// unless there's a remark, which needs a label.
// A guest who cuts in first only hesitates, under a label that stays since it might be speech.
data Turn { person: Person, size: TurnSize, has_guest: Bool = false, has_remark: Bool = false }
type TurnSize = Int where 0 <= it <= 5

data Conversation { ann: List<Part>, bob: List<Part>, cy: List<Part>, turns: List<Turn> }
data Passage { name: Text, remark: Text? = none, atoms: List<Atom> }

// After the turns that were drawn, they go round until all has been said.
fn Conversation.passages(self) -> List<Passage> {
  var left = [script_of(@ann), script_of(@bob), script_of(@cy)], passages = List<Passage>()
  var count = 0
  while count < @turns.size or left.any(atoms => not atoms.is_empty()) {
    turn = @turns.get(count) else Turn { person: Person.all[count % 3], size: 4 }
    count += 1
    if turn.has_guest {
      passages.push(Passage { name: "Our guest {count}", atoms: atoms_of([:filler(:hesitation)]) })
    }

    edit script = left[Int(turn.person)]
    passages.push(Passage {
      name: turn.person.name.upper_ascii(),
      remark: if turn.has_remark { " (nod {count})" } else { none },
      atoms: script.first_items(turn.size),
    })

    script.remove_range(0, min(turn.size, script.size))
  }

  passages
}

// Takes out the spaces beside marks and after dashes. A note needs its own.
fn tightened(speech: Str) -> Text {
  var text = speech.replace("[laughs]", "NOTE").replace("— ", "—")
  for mark in ["[", "+", "]", "\{", "\}"] {
    text = text.replace(" {mark}", mark).replace("{mark} ", mark)
  }

  text.replace("NOTE", " [laughs] ")
}

fn written(passages: [Passage], is_tight: Bool = false) -> Text {
  var text = ""
  for at, passage in passages {
    is_same_turn = at > 0 and passages[at - 1].name == passage.name and passage.remark is none
    text.add(if is_same_turn { "\n" } else { "{passage.name}{passage.remark else ""}: " })
    speech = passage.atoms.map(atom => copy atom.written).join("")
    text.add("{if is_tight { tightened(speech) } else { speech }}\n")
  }

  text
}

fn plain_words(text: Str) -> List<Text> {
  unicode
    .split_where(text, c => not unicode.is_letter(c) and not c.is_digit())
    .filter(word => word != "")
    .map(word => word.lower_ascii())
}

// Reads an edition back as a list such as ["ANN we", "BOB (nod 2)", "BOB went"].
fn words_in(text: Str) -> List<Text> {
  var found = List<Text>(), speaker = ""
  for line in text.lines() {
    (label, speech) = line.cut(':')
    if speech is not none {
      speaker = label.cut_text(" (").0
      if speaker != label { found.push(label) }
    }

    for word in plain_words(speech else line) { found.push("{speaker} {word}") }
  }

  found
}

fn words_of(passages: [Passage], level: Level) -> List<Text> {
  passages.flat_map(passage => {
    words = passage.atoms
      .filter(atom => atom.editions.has(level))
      .filter_map(atom => atom.word.map(word => "{passage.name} {word.trim_suffix("-")}"))
    if passage.remark is some(remark) { ["{passage.name}{remark}"] + words } else { words }
  })
}

fn expect_model_editions(passages: [Passage], is_tight: Bool = false) {
  transcript = marks.read(written(passages, is_tight))
  for level in Level.all {
    expect words_in(edition.make(transcript, level).text) == words_of(passages, level)
  }
}

test "each edition has the model's words and remarks, under the right speakers" (
  talk: Conversation,
) {
  set_time_limit(120s)
  expect_model_editions(talk.passages())
}

// The proofs follow letters, so they wouldn't notice this.
test "no words run together where only a mark parted them" (talk: Conversation) {
  set_time_limit(120s)
  expect_model_editions(talk.passages(), is_tight: true)
}

// These are all that Unicode requires a line to end at, besides LF.
test "the editions and the review are the same however lines end" (talk: Conversation, pick: u8) {
  set_time_limit(120s)
  endings = ["\r\n", "\r", "\u{b}", "\u{c}", "\u{85}", "\u{2028}", "\u{2029}"]
  ending = endings[Int(pick) % endings.size]
  text = written(talk.passages())
  (usual, other) = (marks.read(text), marks.read(text.replace("\n", ending)))
  for level in Level.all {
    expect edition.make(other, level).text == edition.make(usual, level).text
  }

  expect report.full(other, Doublings()) == report.full(usual, Doublings())
}

test "two speakers' repairs may cross in any way" {
  set_time_limit(120s)
  choices: List<Piece> = [:repair(:we, [], [:word(:went)]), :restart(:we, []), :repair(:we, [], [])]
  (ann, bob) = (choices[each(0..3)], choices[each(0..3)])

  // Each bit says who goes next, and each has five atoms at most.
  for order in 0..1024 {
    turns = List.filled_by(10, bit => Turn { person: Person.all[(order >> bit) & 1], size: 1 })
    if turns.count(turn => turn.person == :ann) != 5 { continue }
    expect_model_editions(
      Conversation { ann: [:piece(ann)], bob: [:piece(bob)], cy: [], turns }.passages()
    )
  }
}

fn is_sensitive(word: Str) -> Bool { word is "never" | "no" | "1952" }

fn sensitive_words(text: Str) -> List<Text> { plain_words(text).filter(is_sensitive) }

fn quote_in(line: Str) -> Str { line.cut_text("<<").1?.cut_text(">>").0 else "" }

// Joins each passage that has no label of its own to the one before.
fn turns_of(passages: [Passage]) -> List<Passage> {
  var turns = List<Passage>()
  for passage in passages {
    if passage.remark is none and edit turns.last() is some(last) and last.name == passage.name {
      last.atoms.extend(passage.atoms)
    } else {
      turns.push(passage)
    }
  }

  turns
}

fn words_of_lost_answers(passages: [Passage], level: Level) -> List<Text> {
  turns = turns_of(passages)
  var lost = List<Text>()
  for at in 1..turns.size {
    is_asked = turns[at - 1].atoms.any(atom => atom.written == "?")
    said = turns[at].atoms.filter(atom => atom.word is some(word) and word != "laughs")
    if is_asked
        and turns[at - 1].name != turns[at].name
        and not said.any(atom => atom.editions.has(level)) {
      lost.append(said.flat_map(atom => plain_words(atom.written)))
    }
  }

  lost
}

fn expect_model_review(transcript: Transcript, passages: [Passage]) {
  review = report.full(transcript, Doublings()).lines().map(line => copy line.trim())
  for level in Level.all {
    lost = passages
      .flat_map(passage => passage.atoms.filter(atom => not atom.editions.has(level)))
      .filter_map(atom => copy atom.word)
    made = edition.make(transcript, level)
    quoted = made.risky_removals.map(line => quote_in(line))
    expect sensitive_words(quoted.join(" ")) == lost.filter(word => is_sensitive(word))
    expect quoted.all(removal => not sensitive_words(removal).is_empty())
    expect made.lost_answers.flat_map(line => plain_words(quote_in(line)))
      == words_of_lost_answers(passages, level)
    expect review.filter(line => line.contains("the {level.name} edition drops"))
      == made.risky_removals + made.lost_answers
  }
}

test "the review quotes every negative, number and answer that an edition lacks" (
  talk: Conversation,
) {
  set_time_limit(120s)
  passages = talk.passages()
  expect_model_review(marks.read(written(passages)), passages)
}

// Where one of the transcript's words is among the passages.
data Spot { passage: Size, atom: Size, word: Word }

fn spots_of(passages: [Passage], transcript: Transcript) -> List<Spot> {
  words = transcript.words.filter(word => word.text != "")
  var spots = List<Spot>()
  for passage, each in passages {
    for atom, said in each.atoms {
      if said.word is not none { spots.push(Spot { passage, atom, word: words[spots.size] }) }
    }
  }

  spots
}

fn Spot.atom_in(self, passages: [Passage]) -> Atom { passages[@passage].atoms[@atom] }

// Returns the words of the suggestion on this line of the review.
fn quoted_by(line: Str, spots: [Spot]) -> List<Spot> {
  start = spots.find_where(spot => line.starts_with("{spot.word.place}:")) else panic("it's there")
  copy spots[start..start + plain_words(quote_in(line)).size]
}

// Takes the words of the suggestion on this line of the review out of the model's editions, and
// returns all the spots that it names.
fn accept(
  edit passages: List<Passage>,
  spots: [Spot],
  line: Str,
  unedited: [Passage],
) -> List<Spot> {
  named = quoted_by(line, spots)
  said = named.filter(
    spot => spot.atom_in(unedited).is_speech and spot.atom_in(unedited).editions.has(:fluent)
  )
  has_more_in_light = named.any(spot => {
    atom = spot.atom_in(passages)
    not said.has(spot) and atom.word != "laughs" and atom.editions.has(:light)
  })

  for spot in if line.contains(": repetition: ") { said[..said.size / 2] } else { said[..] } {
    passages[spot.passage].atoms[spot.atom].editions.retain(
      level => level == :verbatim or (level == :light and has_more_in_light)
    )
  }

  named
}

// Returns a few words from the one that's picked, as far as a paragraph's end or one that's taken.
fn pick_spots(spots: [Spot], pick: u8, size: TurnSize, taken: [Spot]) -> List<Spot> {
  from = spots[Int(pick) % (spots.size + 1)..].first_items(size)
  end = from.find_where(spot => taken.has(spot) or spot.word.paragraph != from[0].word.paragraph)
  copy from[..end else from.size]
}

fn decision_on(named: [Spot], verb: Str) -> Text {
  "{verb} {named[0].word.place} <<{named.map(spot => copy spot.word.text).join(" ")}>>"
}

// The fillers go from the fluent edition, and from the light one if they're hesitations. A repair
// removes nothing if they're all that replaces it.
fn with_fillers(unedited: [Passage], fillers: [Spot]) -> List<Passage> {
  var passages = copy unedited, scripts = Map<Text, List<(Size, Size)>>()
  for passage, each in unedited {
    for atom in 0..each.atoms.size { scripts.get_or_insert(each.name, []).push((passage, atom)) }
  }

  named = Set.of(fillers.map(spot => (spot.passage, spot.atom)))
  for _, script in scripts {
    for at, where_said in script {
      edit atom = passages[where_said.0].atoms[where_said.1]
      if not atom.is_speech { continue }
      complete = atom.replacements.filter(
        each => each.distances.any(distance => not named.has(script[at + distance]))
      )
      is_filler = named.has(where_said)
      atom.editions = Level.all.filter(level => match level {
        :verbatim => true
        :light => not (complete.any(each => each.is_repeated) or (is_filler and atom.word == "um"))
        :fluent => complete.is_empty() and not is_filler
      })
    }
  }

  passages
}

// Which cut-off words can't be dropped is left to the examples in decisions.tests.
fn may_be_dropped(transcript: Transcript, lines: [Text], fillers: [Text]) -> List<Text> {
  _ = decisions.apply(transcript, (lines.map(line => "drop {line}") + fillers).join("\n")) catch e {
    refused = e.refusals.map(refusal => copy lines[refusal.line - 1])
    expect e.refusals.all(refusal => refusal.problem == :not_replaced)
    expect refused.all(line => line.contains(": cut-off word: "))
    return lines.filter(line => not refused.has(line))
  }

  lines
}

// The editor calls a few words from each of `missed` on a filler, pastes in each suggestion that's
// left and isn't `declined`, and keeps a few words from each of `kept` on.
test "the editions and the review follow any decisions, in any order" (
  talk: Conversation,
  missed: List<(u8, TurnSize)>,
  declined: List<Bool>,
  kept: List<(u8, TurnSize)>,
) {
  set_time_limit(120s)
  unedited = talk.passages()
  undecided = marks.read(written(unedited))
  spots = spots_of(unedited, undecided)
  var lines = List<Text>(), taken = List<Spot>()
  for (pick, size) in missed.first_items(each(0, missed.size)) {
    named = pick_spots(spots, pick, size, [])
    if not named.is_empty() { lines.push(decision_on(named, "filler")) }
    taken.extend(named)
  }

  var passages = with_fillers(unedited, taken)
  suggestions = report.suggestions(undecided, Doublings())
    .filter(line => not quoted_by(line, spots).any(spot => taken.has(spot)))
  expect report.suggestions(decisions.apply(undecided, lines.join("\n")), Doublings())
    == suggestions

  var wanted = List<Text>()
  for at, line in suggestions {
    if declined.get(at) != true { wanted.push(line) }
  }

  accepted = may_be_dropped(undecided, wanted, lines)
  for line in accepted {
    taken.append(accept(edit passages, spots, line, unedited))
    lines.push("drop {line}")
  }

  for (pick, size) in kept {
    named = pick_spots(spots, pick, size, taken)
    if not named.is_empty() { lines.push(decision_on(named, "keep")) }
    for spot in named { passages[spot.passage].atoms[spot.atom].editions = Level.all }
  }

  transcript = decisions.apply(undecided, lines.join("\n"))
  expect transcript.rulings
    == decisions.apply(undecided, (lines.reversed() + lines).join("\n")).rulings
  for level in Level.all {
    expect words_in(edition.make(transcript, level).text) == words_of(passages, level)
  }

  expect edition.make(transcript, :verbatim).text == edition.make(undecided, :verbatim).text
  expect_model_review(transcript, passages)
  left = report.suggestions(transcript, Doublings())
  expect is_within(left, suggestions.filter(line => not accepted.has(line)))
}

test "fillers give the fluent edition and the unfinished repairs that braces would" (
  talk: Conversation,
  picks: List<u8>,
) {
  set_time_limit(120s)
  unedited = talk.passages()
  undecided = marks.read(written(unedited))
  spots = spots_of(unedited, undecided)
  var braced = copy unedited, lines = List<Text>()
  for spot in picks.flat_map(pick => pick_spots(spots, pick, 1, [])) {
    lines.push(decision_on([spot], "filler"))
    atom = spot.atom_in(unedited)
    if not atom.is_speech { continue }
    braced[spot.passage].atoms[spot.atom].written =
      atom.written.replace(spot.word.text, "\{{spot.word.text}\}")
  }

  (decided, marked) = (decisions.apply(undecided, lines.join("\n")), marks.read(written(braced)))
  expect edition.make(decided, :fluent).text == edition.make(marked, :fluent).text
  expect report.unfinished_repairs(decided).size == report.unfinished_repairs(marked).size
}

test "a listed removal's line and column lead to its first word" (talk: Conversation) {
  set_time_limit(120s)
  text = written(talk.passages())
  for line in report.losses(marks.read(text), each(Level.all)).risky {
    [row, column] = line.split(':').list().first_items(2).filter_map(part => part.to_int())
      else panic("it begins with its place")
    there = text.lines()[row - 1].char_list()[column - 1..].map(c => "{c}").join("")
    expect there.lower_ascii().starts_with(plain_words(line.cut_text("<<").1 else "")[0])
  }
}

fn is_within(part: [Text], whole: [Text]) -> Bool {
  var matched = 0
  for word in whole {
    if part.get(matched) == word { matched += 1 }
  }

  matched == part.size
}

const scraps = (
  `[|]|+|{|}| [a + a] | {um} |we| We |um|é|1|-|—|.|,|?|:|"|'|(|)|\| |`
    + "\n|\n\n|\r|\nANN: |\nBOB: "
).split('|').map(scrap => copy scrap)

fn letters_in(text: Str) -> List<Text> {
  text
    .replace("ANN:", "")
    .replace("BOB:", "")
    .lower_ascii()
    .char_list()
    .filter(c => c is 'a'..='z' | '0'..='9')
    .map(c => "{c}")
}

test "any text is either refused, or printed with no letter added or moved" (choices: List<u8>) {
  text = choices.map(choice => copy scraps[Int(choice) % scraps.size]).join("")
  transcript = marks.read(text) catch marks.BadMark(_) { return }
  _ = report.full(transcript, Doublings())
  expect letters_in(edition.make(transcript, :verbatim).text) == letters_in(text)
  expect is_within(letters_in(edition.make(transcript, each(Level.all)).text), letters_in(text))
}

test "whatever the text, a removal's line of the review can be pasted in to keep it" (
  choices: List<u8>,
) {
  text = choices.map(choice => copy scraps[Int(choice) % scraps.size]).join("")
  transcript = marks.read(
    "[no {text.replace("\nANN: ", "<<").replace("\nBOB: ", ">")} 1 + yes]"
  ) catch marks.BadMark(_) {
    return
  }

  lines = report.losses(transcript, :fluent).risky.map(line => "keep {line}")
  expect report.losses(decisions.apply(transcript, lines.join("\n")), :fluent).risky.is_empty()
}
