// The doublings that people say on purpose, which are never suggested as stumbles.
import unicode
import ./line_endings
import ./tokens
import ./vocabulary

const usual = """
  had had
  that that
  do do
  her her
  very very
  really really
  many many
  long long
  far far
  much much
  so so
  no no
  yes yes
  bye bye
  ha ha
  hear hear
  there there
  twenty twenty
  fifty fifty
  """

// It holds one half of each doubling, as the keys of its words.
pub type Doublings { halves: Set<List<Text>> }

pub data NotADoubling { line: Int }

// Reads a doubling from each line of `extra`, and adds the usual ones. # begins a comment.
pub fn Doublings.new(extra: Str = "") -> Doublings {
  var halves = Set<List<Text>>()
  for list in [usual, extra.trim_prefix("\u{feff}")] {
    for index, line in line_endings.unify(list).lines() {
      keys = unicode.words(line.cut('#').0)
        .map(word => vocabulary.key(unicode.trim_where(word, tokens.is_punctuation)))
      if keys.is_empty() { continue }
      half = keys[..keys.size / 2]
      if half != keys[keys.size / 2..] { fail NotADoubling { line: index + 1 } }
      halves.add(half)
    }
  }

  Doublings { halves }
}

pub fn Doublings.only_usual() -> Doublings {
  Doublings() catch _ { panic("each usual line is a doubling") }
}

pub fn Doublings.spares(self, half: [Text]) -> Bool { @halves.has(half) }

test "a list adds to the usual doublings" {
  doublings = Doublings("# Places\n\nWagga Wagga\nNew York, New York  # a song\n")
  expect doublings.spares(["had"]) and doublings.spares(["wagga"])
  expect doublings.spares(["new", "york"]) and not doublings.spares(["new"])
}

expect Doublings("# Places\rWagga Wagga\r").spares(["wagga"])

test "a line that isn't a doubling is refused" {
  expect Doublings("so so\n" + each("had", "had not", "no no no")) fails NotADoubling { line: 2 }
}
