// Generates conversations, as the model's passages and as text. The speakers may cut in on each
// other anywhere, so all can have repairs open at once.
import ./model { Atom, Passage }

pub type Person = ann | bob | cy

pub table Said | text: Str {
  we           | "we"
  went         | "went"
  capital      | "The"
  article      | "the"
  fragment     | "wen-"
  negative     | "never"
  number       | "1952"
  unmarked     | "um"
}

pub table Filler | text: Str {
  hesitation     | "um"
  phrase         | "like"
  negative       | "no"
}

pub table Pause | text: Str {
  comma         | ","
  stop          | "."
  question      | "?"
  dash          | "—"
  lone_dash     | " —"
  open_round    | " ("
  end_round     | ")"
  quote         | "\""
  line_break    | "\n"
}

pub type Piece =
  | word(Said)
  | filler(Filler)
  | pause(Pause)
  | note
  | repair(Said, List<Piece>, List<Piece>)  // It abandons at least that one word.
  | restart(Said, List<Piece>)              // The same, with a replacement that begins alike.

// A repair that's never closed holds all that its speaker says later.
pub type Part = piece(Piece) | unclosed(Said, has_plus: Bool)

fn spoken(said: Said) -> Atom {
  is_real = said is not :fragment | :unmarked
  Atom { written: " {said.text}", word: said.text.lower_ascii(), is_speech: true, is_real }
}

fn repaired(first: Said, rest: [Piece], replacement: [Piece]) -> List<Atom> {
  model.repaired([spoken(first)] + atoms_of(rest), atoms_of(replacement))
}

// A dash that directly follows a word is joined to it, so that no turn can come between them.
fn with_dashes_joined(atoms: [Atom]) -> List<Atom> {
  var joined = List<Atom>()
  for atom in atoms {
    if atom.written == "—" and edit joined.last() is some(last) and last.is_speech {
      last.written.add("—")
      last.is_real = false
    } else {
      joined.push(atom)
    }
  }

  joined
}

fn atoms_of(pieces: [Piece]) -> List<Atom> {
  atoms = pieces.flat_map(piece => match piece {
    :word(said) => [spoken(said)]
    :filler(filler) => {
      editions = model.editions_with_filler(is_hesitation: filler == :hesitation)
      [Atom { written: " \{{filler.text}\}", word: filler.text, editions }]
    }
    :pause(pause) => [Atom { written: pause.text }]
    :note => [Atom { written: " [laughs]", word: "laughs" }]
    :repair(first, abandoned, replacement) => repaired(first, abandoned, replacement)
    :restart(first, rest) => repaired(first, rest.first_items(2), [Piece.word(first)] + rest)
  })

  with_dashes_joined(atoms)
}

fn script_of(parts: [Part]) -> List<Atom> {
  parts.flat_map(part => match part {
    :piece(piece) => atoms_of([piece])
    :unclosed(said, has_plus) => [
      Atom { written: " [" },
      spoken(said),
      Atom { written: if has_plus { " +" } else { "" } },
    ]
  })
}

// The person says their next few atoms. If they already had the floor, they begin a paragraph,
// unless there's a remark, which needs a label.
// A guest who cuts in first only hesitates, under a label that stays since it might be speech.
pub data Turn { person: Person, size: TurnSize, has_guest: Bool = false, has_remark: Bool = false }
pub type TurnSize = Int where 0 <= it <= 5

pub data Conversation { ann: List<Part>, bob: List<Part>, cy: List<Part>, turns: List<Turn> }

// After the turns that were drawn, they go round until all has been said.
pub fn Conversation.passages(self) -> List<Passage> {
  var left = [script_of(@ann), script_of(@bob), script_of(@cy)], passages = List<Passage>()
  var count = 0
  while count < @turns.size or left.any(atoms => not atoms.is_empty()) {
    turn = @turns.get(count) else Turn { person: Person.all[count % 3], size: 4 }
    count += 1
    if turn.has_guest {
      passages.push(Passage { name: "Our guest {count}", atoms: atoms_of([:filler(:hesitation)]) })
    }

    edit script = left[Int(turn.person)]
    passages.push(Passage {
      name: turn.person.name.upper_ascii(),
      remark: if turn.has_remark { " (nod {count})" } else { none },
      atoms: script.first_items(turn.size),
    })

    script.remove_range(0, min(turn.size, script.size))
  }

  passages
}

// Takes out the spaces beside marks and after dashes. A note needs its own.
fn tightened(speech: Str) -> Text {
  var text = speech.replace("[laughs]", "NOTE").replace("— ", "—")
  for mark in ["[", "+", "]", "\{", "\}"] {
    text = text.replace(" {mark}", mark).replace("{mark} ", mark)
  }

  text.replace("NOTE", " [laughs] ")
}

pub fn written(passages: [Passage], is_tight: Bool = false) -> Text {
  var text = ""
  for at, passage in passages {
    is_same_turn = at > 0 and passages[at - 1].name == passage.name and passage.remark is none
    text.add(if is_same_turn { "\n" } else { "{passage.name}{passage.remark else ""}: " })
    speech = passage.atoms.map(atom => copy atom.written).join("")
    text.add("{if is_tight { tightened(speech) } else { speech }}\n")
  }

  text
}
