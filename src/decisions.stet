// Reads an editor's decisions, and applies either all of them or none.
import unicode
import ./doublings { Doublings }
import ./drops
import ./fitting
import ./line_endings
import ./paragraphs { Place }
import ./review { Span }
import ./stumbles { Stumble }
import ./transcript { Ruling, Transcript, Word }

pub table Problem  | message: Str {
  malformed        | "expected a decision, such as keep 2:7 <<Mm-hm.>>"
  no_word          | "no word of the transcript begins at this place"
  other_words      | "these aren't the transcript's next words from this place, in one paragraph"
  not_suggested    | "no suggestion has just this place and these words"
  not_replaced     | "no whole word follows this cut-off word in its sentence"
  contested        | "a word here is named by both a keep and a drop"
  contested_filler | "a word here is named by both a filler and a keep or a drop"
}

pub data Refusal { line: Int, problem: Problem }
pub data Refused { refusals: List<Refusal> }

type Verb = keep | drop | filler

// What one line of the file says.
type Line = skipped | decision(Verb, Span) | faulty(Problem)

// Returns the place that the text begins with, and what follows it.
fn split_place(text: Str) -> (Place, Str)? {
  (line, rest) = text.cut(':')
  (column, after) = unicode.split_prefix_where(try rest, c => c.is_digit())
  (Place { line: try line.parse_digits(10), column: try column.parse_digits(10) }, after)
}

fn read_line(line: Str, words: [Word], starts: Map<Place, Size>) -> Line {
  claim if result is :decision(_, span) { span.start < span.end <= words.size }

  if line.is_empty() or line.starts_with("#") { return :skipped }
  (name, rest) = unicode.split_prefix_where(line, c => not c.is_space())
  verb = Verb.from_name(name) else return :faulty(:malformed)
  (place, quote) = split_place(unicode.trim(rest)) else return :faulty(:malformed)
  if not (quote.cut_text("<<").1 else "").contains(">>") { return :faulty(:malformed) }

  start = starts.get(place) else return :faulty(:no_word)
  span = fitting.find_quoted(words, start, quote) else return :faulty(:other_words)
  :decision(verb, span)
}

fn read(text: Str, words: [Word]) -> List<Line> {
  claim every line in result {
    if line is :decision(_, span) { span.start < span.end <= words.size }
  }

  // An empty note isn't written anywhere, and may share the place of a word that is.
  var starts = Map<Place, Size>()
  for at, word in words {
    if not word.text.is_empty() { starts[word.place] = at }
  }

  line_endings.unify(text)
    .trim_prefix("\u{feff}")
    .lines()
    .map(line => read_line(unicode.trim(line), words, starts))
}

spec fn is_named(at: Int, verb: Verb, lines: [Line]) -> Bool {
  any line in lines {
    line is :decision(own, span) and own == verb and span.start <= at < span.end
  }
}

// Returns a flag for each word, which is true if a decision with this verb names it.
fn named_by(verb: Verb, lines: [Line], word_count: Size) -> List<Bool> {
  claim result.size == word_count
  claim every at in 0..word_count { result[at] == is_named(at, verb, lines) }

  var named = List.filled(word_count, false)
  for line in lines {
    if line is :decision(own, span) and own == verb {
      for at in span.start..span.end { named[at] = true }
    }
  }

  named
}

// For each verb, a flag for each word.
data Named { keep: List<Bool>, drop: List<Bool>, filler: List<Bool> }

spec fn is_uncontested(verb: Verb, span: Span, named: Named) -> Bool {
  every at in span.start..span.end {
    (verb == :keep or named.keep.get(at) != true)
      and (verb == :drop or named.drop.get(at) != true)
      and (verb == :filler or named.filler.get(at) != true)
  }
}

// Returns the problem if a decision with another verb names one of this decision's words.
fn Named.clash(self, verb: Verb, span: Span) -> Problem? {
  claim if result is none { is_uncontested(verb, span, self) }

  Span { start, end } = span
  match verb {
    :keep if @drop[start..end].has(true) => :contested
    :drop if @keep[start..end].has(true) => :contested
    :keep | :drop if @filler[start..end].has(true) => :contested_filler
    :filler if @keep[start..end].has(true) or @drop[start..end].has(true) => :contested_filler
    else => none
  }
}

// Returns a ruling for each word, by the filler decisions alone. A note or a word in braces doesn't
// count as a filler's last, so that naming one changes no punctuation.
fn filler_rulings(lines: [Line], words: [Word], is_filler: [Bool]) -> List<Ruling> {
  proved require is_filler.size == words.size
  proved require every at in 0..words.size { is_filler[at] == is_named(at, :filler, lines) }
  claim result.size == words.size
  claim every at, ruling in result {
    if is_named(at, :filler, lines) { ruling is :filler(_) } else { ruling == :undecided }
  }

  var rulings =
    is_filler.map(named => if named { Ruling.filler(is_last: false) } else { Ruling.undecided })
  for line in lines {
    :decision(:filler, span) = line else continue
    last = words[span.start..span.end].find_last_where(word => word.role == :speech) else continue
    rulings[span.start + last] = :filler(is_last: true)
  }

  rulings
}

fn with_keeps(take rulings: List<Ruling>, is_kept: [Bool]) -> List<Ruling> {
  require rulings.size == is_kept.size
  claim result.size == is_kept.size
  claim every at, ruling in result {
    ruling == if is_kept[at] { :kept } else { (old rulings)[at] }
  }

  for at, edit ruling in rulings {
    if is_kept[at] { ruling = :kept }
  }

  rulings
}

// Returns the suggestions that a drop quotes. What may be dropped doesn't depend on --spare.
fn find_accepted(lines: [Line], transcript: Transcript) -> List<Stumble> {
  claim every stumble in result {
    stumbles.find(transcript, Doublings.only_usual()).has(stumble)
  }

  claim every stumble in result {
    every at in stumble.span.start..stumble.drop_end { is_named(at, :drop, lines) }
  }

  quoted =
    Set.of(lines.filter_map(line => if line is :decision(:drop, span) { span } else { none }))
  stumbles.find(transcript, Doublings.only_usual()).filter(stumble => quoted.has(stumble.span))
}

// Says whether the line fits, drops only a suggestion, and shares no word with another verb.
spec fn is_sound(line: Line, named: Named, accepted: [Stumble]) -> Bool {
  match line {
    :skipped => true
    :faulty(_) => false
    :decision(verb, span) => is_uncontested(verb, span, named)
      and (verb != :drop or any stumble in accepted { stumble.span == span })
  }
}

// Each line is refused for its first problem.
fn find_refusals(
  lines: [Line],
  named: Named,
  accepted: [Stumble],
  unreplaced: Set<Span>,
) -> List<Refusal> {
  claim if result.is_empty() {
    every line in lines { is_sound(line, named, accepted) }
  }

  suggested = Set.of(accepted.map(stumble => stumble.span))
  var refusals = List<Refusal>()
  for index, line in lines {
    problem: Problem = match line {
      :faulty(fault) => fault
      :decision(:drop, span) if not suggested.has(span) => :not_suggested
      :decision(verb, span) if named.clash(verb, span) is some(clash) => clash
      :decision(:drop, span) if unreplaced.has(span) => :not_replaced
      :decision(_, _) | :skipped => continue
    }

    refusals.push(Refusal { line: index + 1, problem })
  }

  refusals
}

pub fn apply(take transcript: Transcript, text: Str) -> Transcript {
  spec given = read(text, (old transcript).words)
  spec suggestions = stumbles.find(old transcript, Doublings.only_usual())
  claim if succeeds {
    result.paragraphs == (old transcript).paragraphs
      and result.words == (old transcript).words
      and result.repairs == (old transcript).repairs
  }

  // It succeeds only if every decision fits, each drop is of a suggestion, and no word is named
  // with two verbs.
  claim if succeeds {
    every line in given { line is not :faulty(_) }
  }

  claim if succeeds {
    every line in given {
      if line is :decision(:drop, span) {
        any stumble in suggestions { stumble.span == span }
      }
    }
  }

  claim if succeeds {
    every at in 0..result.words.size {
      not (is_named(at, :keep, given) and is_named(at, :drop, given))
        and if is_named(at, :filler, given) {
          not is_named(at, :keep, given) and not is_named(at, :drop, given)
        }
    }
  }

  // Just the words that a keep quotes are kept, and none is dropped unless a drop quotes it.
  claim if succeeds {
    every at, ruling in result.rulings {
      (ruling == :kept) == is_named(at, :keep, given)
        and if ruling is :dropped(_) { is_named(at, :drop, given) }
    }
  }

  // Just the words that a filler quotes are called fillers.
  claim if succeeds {
    every at, ruling in result.rulings { (ruling is :filler(_)) == is_named(at, :filler, given) }
  }

  lines = read(text, transcript.words)
  named = Named {
    keep: named_by(:keep, lines, transcript.words.size),
    drop: named_by(:drop, lines, transcript.words.size),
    filler: named_by(:filler, lines, transcript.words.size),
  }

  accepted = find_accepted(lines, transcript)

  // The fillers come first, since none can replace a cut-off word that's dropped.
  fillers = filler_rulings(lines, transcript.words, named.filler)
  with_fillers = transcript.with_rulings(fillers)
  dropped = drops.accept(with_fillers, accepted)

  refusals = find_refusals(lines, named, accepted, dropped.unreplaced)
  if not refusals.is_empty() { fail Refused { refusals } }

  with_fillers.with_rulings(with_keeps(dropped.rulings, named.keep))
}
