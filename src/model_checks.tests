// Checks the editions and the review of generated conversations against the model.
import ./conversations { Conversation, Person, Piece, Turn, written }
import ./doublings { Doublings }
import ./edition
import ./helpers { quote_in }
import ./marks
import ./model { Passage, is_sensitive, plain_words, words_of, words_of_lost_answers }
import ./removal { Level }
import ./report
import ./transcript { Transcript }

// Reads an edition back as a list such as ["ANN we", "BOB (nod 2)", "BOB went"].
pub fn words_in(text: Str) -> List<Text> {
  var found = List<Text>(), speaker = ""
  for line in text.lines() {
    (label, speech) = line.cut(':')
    if speech is not none {
      speaker = label.cut_text(" (").0
      if speaker != label { found.push(label) }
    }

    for word in plain_words(speech else line) { found.push("{speaker} {word}") }
  }

  found
}

fn expect_model_editions(passages: [Passage], is_tight: Bool = false) {
  transcript = marks.read(written(passages, is_tight))
  for level in Level.all {
    expect words_in(edition.make(transcript, level).text) == words_of(passages, level)
  }
}

test "each edition has the model's words and remarks, under the right speakers" (
  talk: Conversation,
) {
  set_time_limit(120s)
  expect_model_editions(talk.passages())
}

// The proofs follow letters, so they wouldn't notice this.
test "no words run together where only a mark parted them" (talk: Conversation) {
  set_time_limit(120s)
  expect_model_editions(talk.passages(), is_tight: true)
}

// These are all that Unicode requires a line to end at, besides LF.
test "the editions and the review are the same however lines end" (talk: Conversation, pick: u8) {
  set_time_limit(120s)
  endings = ["\r\n", "\r", "\u{b}", "\u{c}", "\u{85}", "\u{2028}", "\u{2029}"]
  ending = endings[Int(pick) % endings.size]
  text = written(talk.passages())
  (usual, other) = (marks.read(text), marks.read(text.replace("\n", ending)))
  for level in Level.all {
    expect edition.make(other, level).text == edition.make(usual, level).text
  }

  expect report.full(other, Doublings()) == report.full(usual, Doublings())
}

test "two speakers' repairs may cross in any way" {
  set_time_limit(120s)
  choices: List<Piece> = [:repair(:we, [], [:word(:went)]), :restart(:we, []), :repair(:we, [], [])]
  (ann, bob) = (choices[each(0..3)], choices[each(0..3)])

  // Each bit says who goes next, and each has five atoms at most.
  for order in 0..1024 {
    turns = List.filled_by(10, bit => Turn { person: Person.all[(order >> bit) & 1], size: 1 })
    if turns.count(turn => turn.person == :ann) != 5 { continue }
    expect_model_editions(
      Conversation { ann: [:piece(ann)], bob: [:piece(bob)], cy: [], turns }.passages()
    )
  }
}

fn sensitive_words(text: Str) -> List<Text> { plain_words(text).filter(is_sensitive) }

pub fn expect_model_review(transcript: Transcript, passages: [Passage]) {
  review = report.full(transcript, Doublings()).lines().map(line => copy line.trim())
  for level in Level.all {
    lost = passages
      .flat_map(passage => passage.atoms.filter(atom => not atom.editions.has(level)))
      .filter_map(atom => copy atom.word)
    made = edition.make(transcript, level)
    quoted = made.risky_removals.map(line => quote_in(line))
    expect sensitive_words(quoted.join(" ")) == lost.filter(word => is_sensitive(word))
    expect quoted.all(removal => not sensitive_words(removal).is_empty())
    expect made.lost_answers.flat_map(line => plain_words(quote_in(line)))
      == words_of_lost_answers(passages, level)
    expect review.filter(line => line.contains("the {level.name} edition drops"))
      == made.risky_removals + made.lost_answers
  }
}

test "the review quotes every negative, number and answer that an edition lacks" (
  talk: Conversation,
) {
  set_time_limit(120s)
  passages = talk.passages()
  expect_model_review(marks.read(written(passages)), passages)
}

test "a listed removal's line and column lead to its first word" (talk: Conversation) {
  set_time_limit(120s)
  text = written(talk.passages())
  for line in report.losses(marks.read(text), each(Level.all)).risky {
    [row, column] = line.split(':').list().first_items(2).filter_map(part => part.to_int())
      else panic("it begins with its place")
    there = text.lines()[row - 1].char_list()[column - 1..].map(c => "{c}").join("")
    expect there.lower_ascii().starts_with(plain_words(line.cut_text("<<").1 else "")[0])
  }
}
