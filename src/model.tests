// A model of what each edition keeps. It works on each speaker's tree of marks and not on its text,
// and calls none of the code that it checks. model_checks.tests compares the two.
import unicode
import ./removal { Level }

// A complete repair that abandons a word. The real words that replace it come this many atoms later
// in its speaker's script.
pub data Replacement { distances: List<Int>, is_repeated: Bool }

// One word, mark or pause as it's written. A word also has its letters, and the editions that
// keep it.
pub data Atom {
  written: Text,
  word: Text? = none,
  is_speech: Bool = false,
  is_real: Bool = false,  // It's a word that was said to its end, and not given up on.
  editions: List<Level> = [:verbatim, :light, :fluent],
  replacements: List<Replacement> = [],
}

pub data Passage { name: Text, remark: Text? = none, atoms: List<Atom> }

fn speech_in(atoms: [Atom], level: Level) -> List<Text> {
  atoms
    .filter(atom => atom.is_speech and atom.editions.has(level))
    .filter_map(atom => copy atom.word)
}

// Returns where the real words are that are left once each pair of round brackets has gone, with
// all that it holds.
fn find_replacing(atoms: [Atom]) -> List<Int> {
  var left = List<Int>()
  for at, atom in atoms {
    if atom.written == ")"
        and left.find_last_where(each => atoms[each].written == " (") is some(open) {
      left.truncate(open)
    } else {
      left.push(at)
    }
  }

  left.filter(at => atoms[at].is_real)
}

// Says whether these are the replacement's first words, with any number of cut-off tries at each.
fn is_one_try(tried: [Text], replacement: [Text]) -> Bool {
  first = tried.first() else return true
  wanted = replacement.first() else return false
  if first == "wen-" {
    return wanted.starts_with("wen") and is_one_try(tried[1..], replacement)
  }

  first == wanted and is_one_try(tried[1..], replacement[1..])
}

// Each try goes on for as long as it can.
fn is_only_tries(abandoned: [Text], replacement: [Text]) -> Bool {
  for size in reverse 1..abandoned.size + 1 {
    if is_one_try(abandoned[..size], replacement) {
      return is_only_tries(abandoned[size..], replacement)
    }
  }

  abandoned.is_empty()
}

pub fn editions_with_filler(is_hesitation: Bool) -> List<Level> {
  if is_hesitation { [:verbatim] } else { [:verbatim, :light] }
}

// Returns a whole repair, from what's before its + and what's after.
pub fn repaired(take before: List<Atom>, after: [Atom]) -> List<Atom> {
  is_repeated = is_only_tries(speech_in(before, :light), speech_in(after, :light))
  (replacing, plus) = (find_replacing(after), before.size)
  for at, edit atom in before {
    atom.is_real = false
    if atom.is_speech and not replacing.is_empty() {
      distances = replacing.map(each => plus - at + 1 + each)
      atom.replacements.push(Replacement { distances, is_repeated })
      atom.editions.retain(level => level == :verbatim or (level == :light and not is_repeated))
    }
  }

  [Atom { written: " [" }] + before + [Atom { written: " +" }] + after + [Atom { written: "]" }]
}

pub fn plain_words(text: Str) -> List<Text> {
  unicode
    .split_where(text, c => not unicode.is_letter(c) and not c.is_digit())
    .filter(word => word != "")
    .map(word => word.lower_ascii())
}

pub fn words_of(passages: [Passage], level: Level) -> List<Text> {
  passages.flat_map(passage => {
    words = passage.atoms
      .filter(atom => atom.editions.has(level))
      .filter_map(atom => atom.word.map(word => "{passage.name} {word.trim_suffix("-")}"))
    if passage.remark is some(remark) { ["{passage.name}{remark}"] + words } else { words }
  })
}

pub fn is_sensitive(word: Str) -> Bool { word is "never" | "no" | "1952" }

// Joins each passage that has no label of its own to the one before.
fn turns_of(passages: [Passage]) -> List<Passage> {
  var turns = List<Passage>()
  for passage in passages {
    if passage.remark is none and edit turns.last() is some(last) and last.name == passage.name {
      last.atoms.extend(passage.atoms)
    } else {
      turns.push(passage)
    }
  }

  turns
}

pub fn words_of_lost_answers(passages: [Passage], level: Level) -> List<Text> {
  turns = turns_of(passages)
  var lost = List<Text>()
  for at in 1..turns.size {
    is_asked = turns[at - 1].atoms.any(atom => atom.written == "?")
    said = turns[at].atoms.filter(atom => atom.word is some(word) and word != "laughs")
    if is_asked
        and turns[at - 1].name != turns[at].name
        and not said.any(atom => atom.editions.has(level)) {
      lost.append(said.flat_map(atom => plain_words(atom.written)))
    }
  }

  lost
}
