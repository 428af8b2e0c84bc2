// Checks whole editions against a model, which works on the tree of marks and not on its text.
import unicode
import ./doublings { Doublings }
import ./edition
import ./marks
import ./removal { Level }
import ./report

table Said | text: Str | is_sensitive: Bool {
  we       | "we"      | false
  went     | "went"    | false
  capital  | "The"     | false
  fragment | "wen-"    | false
  negative | "never"   | true
  number   | "1952"    | true
}

table Filler | text: Str | is_sensitive: Bool {
  hesitation | "um"      | false
  phrase     | "like"    | false
  negative   | "no"      | true
}

table Pause  | text: Str {
  comma      | ","
  stop       | "."
  dash       | "—"
  quote      | "\""
  line_break | "\n"
}

type Piece =
  | word(Said)
  | filler(Filler)
  | pause(Pause)
  | note
  | interruption(Said)
  | repair(Said, List<Piece>, List<Piece>)  // It abandons at least that one word.

fn written(pieces: [Piece]) -> Text {
  pieces
    .map(piece => match piece {
      :word(said) => " {said.text}"
      :filler(filler) => " \{{filler.text}\}"
      :pause(pause) => copy pause.text
      :note => " [laughs]"
      :interruption(said) => "\nBOB: {said.text}\nANN: "
      :repair(first, abandoned, replacement) =>
        " [{first.text}{written(abandoned)} +{written(replacement)}]"
    })
    .join("")
}

fn is_replacement(pieces: [Piece]) -> Bool {
  pieces.any(piece => match piece {
    :word(said) => said != :fragment
    :repair(_, _, replacement) => is_replacement(replacement)
    else => false
  })
}

data Heard { speaker: Text, text: Text, is_fluent: Bool, is_sensitive: Bool = false }

fn heard(pieces: [Piece], is_replaced: Bool = false) -> List<Heard> {
  pieces.flat_map(piece => match piece {
    :word(said) => [spoken("ANN", said, not is_replaced)]
    :filler(filler) => [
      Heard {
        speaker: "ANN",
        text: filler.text,
        is_fluent: false,
        is_sensitive: filler.is_sensitive,
      },
    ]
    :pause(_) => List<Heard>()
    :note => [Heard { speaker: "ANN", text: "laughs", is_fluent: true }]
    :interruption(said) => [spoken("BOB", said, true)]
    :repair(first, abandoned, replacement) => {
      goes = is_replaced or is_replacement(replacement)
      heard([:word(first)], goes) + heard(abandoned, goes) + heard(replacement, is_replaced)
    }
  })
}

fn spoken(speaker: Str, said: Said, is_fluent: Bool) -> Heard {
  Heard {
    speaker,
    text: said.text.trim_suffix("-").lower_ascii(),
    is_fluent,
    is_sensitive: said.is_sensitive,
  }
}

// Reads an edition back as a list such as ["ANN we", "BOB went"].
fn words_in(text: Str) -> List<Text> {
  var found = List<Text>(), speaker = ""
  for word in unicode.split_where(text, c => not unicode.is_letter(c) and not c.is_digit()) {
    if word is "ANN" | "BOB" {
      speaker = word
    } else if word != "" {
      found.push("{speaker} {word.lower_ascii()}")
    }
  }

  found
}

fn words_of(words: [Heard]) -> List<Text> { words.map(word => "{word.speaker} {word.text}") }

fn is_within(part: [Text], whole: [Text]) -> Bool {
  var matched = 0
  for word in whole {
    if part.get(matched) == word { matched += 1 }
  }

  matched == part.size
}

fn count_sensitive(text: Str) -> Int {
  words_in(text).count(word => word.cut(' ').1 is some(said) and said is "never" | "no" | "1952")
}

test "each edition has the model's words, under the right speakers" (pieces: List<Piece>) {
  transcript = marks.read("ANN: {written(pieces)}")
  everything = heard(pieces)
  [verbatim, light, fluent] = Level.all.map(level => words_in(edition.make(transcript, level).text))
    else panic("there are three levels")
  expect verbatim == words_of(everything)
  expect fluent == words_of(everything.filter(word => word.is_fluent))
  expect is_within(fluent, light) and is_within(light, verbatim)
}

test "the review quotes every negative and number that an edition lacks" (pieces: List<Piece>) {
  transcript = marks.read("ANN: {written(pieces)}")
  made = edition.make(transcript, each(Level.all))
  quoted = made.risky_removals.map(line => line.cut_text("<<").1?.cut_text(">>").0 else "")
  expect count_sensitive(made.text) + count_sensitive(quoted.join(" "))
    == heard(pieces).count(word => word.is_sensitive)
  expect quoted.all(removal => count_sensitive(removal) > 0)
}

const scraps = (
  `[|]|+|{|}| [a + a] | {um} |we| We |um|é|1|-|—|.|,|?|:|"|'|(|)|\| |`
    + "\n|\n\n|\r|\nANN: |\nBOB: "
).split('|').map(scrap => copy scrap)

fn letters_in(text: Str) -> List<Text> {
  text
    .replace("ANN:", "")
    .replace("BOB:", "")
    .lower_ascii()
    .char_list()
    .filter(c => c is 'a'..='z' | '0'..='9')
    .map(c => "{c}")
}

test "any text is either refused, or printed with no letter added or moved" (choices: List<u8>) {
  text = choices.map(choice => copy scraps[Int(choice) % scraps.size]).join("")
  transcript = marks.read(text) catch marks.BadMark(_) { return }
  _ = report.full(transcript, Doublings())
  expect letters_in(edition.make(transcript, :verbatim).text) == letters_in(text)
  expect is_within(letters_in(edition.make(transcript, each(Level.all)).text), letters_in(text))
}
