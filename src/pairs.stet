// Finds the quotes and parentheses that have a partner among their speaker's words.
import ./transcript { Word }

pub type Kind = straight | curly | angled | round

// A single quote has no kind, since it might be an apostrophe.
pub table kind_of(c: Char) -> Kind? {
  '"'               => :straight
  '“' or '”' or '„' => :curly
  '«' or '»'        => :angled
  '(' or ')'        => :round
  else              => none
}

// One end of a pair, on the word at `at`.
pub data End { at: Size, kind: Kind?, opens: Bool }

// Returns each speaker's marks of each kind, in order.
fn ends_in(words: [Word]) -> Map<(Size, Kind), List<End>> {
  var found = Map<(Size, Kind), List<End>>()
  for at, word in words {
    for opens in [true, false] {
      for mark in (if opens { word.style.opening } else { word.style.closing }).chars {
        kind = kind_of(mark) else continue
        found.get_or_insert((word.speaker, kind), []).push(End { at, kind, opens })
      }
    }
  }

  found
}

// Of several in a row that open, or that close, only one has a partner. It's one that stays if
// there is one, as in `["Go + "Stay]."`, and otherwise the innermost.
pub fn find(words: [Word], removed: [Bool]) -> Set<End> {
  var paired = Set<End>()
  for _, ends in ends_in(words) {
    runs = ends.chunks_by(end => end.opens).list()
    for index, run in runs {
      staying = run.first_where(end => not removed[end.at])
      if run[0].opens and index + 1 < runs.size { paired.add(staying else run[run.size - 1]) }
      if not run[0].opens and index > 0 { paired.add(staying else run[0]) }
    }
  }

  paired
}
