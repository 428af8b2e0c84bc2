// Reads an editor's decisions, and applies either all of them or none.
import unicode
import ./doublings { Doublings }
import ./drops
import ./fitting
import ./line_endings
import ./paragraphs { Place }
import ./review { Span }
import ./stumbles
import ./transcript { Ruling, Transcript, Word }

pub table Problem  | message: Str {
  malformed        | "expected a decision, such as keep 2:7 <<Mm-hm.>>"
  no_word          | "no word of the transcript begins at this place"
  other_words      | "these aren't the transcript's next words from this place, in one paragraph"
  not_suggested    | "no suggestion has just this place and these words"
  not_replaced     | "no whole word follows this cut-off word in its sentence"
  contested        | "a word here is named by both a keep and a drop"
  contested_filler | "a word here is named by both a filler and a keep or a drop"
}

pub data Refusal { line: Int, problem: Problem }
pub data Refused { refusals: List<Refusal> }

type Verb = keep | drop | filler

// What one line of the file says.
type Line = skipped | decision(Verb, Span) | faulty(Problem)

// Returns the place that the text begins with, and what follows it.
fn split_place(text: Str) -> (Place, Str)? {
  (line, rest) = text.cut(':')
  (column, after) = unicode.split_prefix_where(try rest, c => c.is_digit())
  (Place { line: try line.parse_digits(10), column: try column.parse_digits(10) }, after)
}

fn read_line(line: Str, words: [Word], starts: Map<Place, Size>) -> Line {
  claim if result is :decision(_, span) { span.start < span.end <= words.size }

  if line.is_empty() or line.starts_with("#") { return :skipped }
  (name, rest) = unicode.split_prefix_where(line, c => not c.is_space())
  verb = Verb.from_name(name) else return :faulty(:malformed)
  (place, quote) = split_place(unicode.trim(rest)) else return :faulty(:malformed)
  if not (quote.cut_text("<<").1 else "").contains(">>") { return :faulty(:malformed) }

  start = starts.get(place) else return :faulty(:no_word)
  span = fitting.find_quoted(words, start, quote) else return :faulty(:other_words)
  :decision(verb, span)
}

fn read(text: Str, words: [Word]) -> List<Line> {
  claim every line in result {
    if line is :decision(_, span) { span.start < span.end <= words.size }
  }

  // An empty note isn't written anywhere, and may share the place of a word that is.
  var starts = Map<Place, Size>()
  for at, word in words {
    if not word.text.is_empty() { starts[word.place] = at }
  }

  line_endings.unify(text)
    .trim_prefix("\u{feff}")
    .lines()
    .map(line => read_line(unicode.trim(line), words, starts))
}

spec fn is_named(at: Int, verb: Verb, lines: [Line]) -> Bool {
  any line in lines {
    line is :decision(own, span) and own == verb and span.start <= at < span.end
  }
}

// Returns a flag for each word, which is true if a decision with this verb names it.
fn named_by(verb: Verb, lines: [Line], word_count: Size) -> List<Bool> {
  claim result.size == word_count
  claim every at in 0..word_count { result[at] == is_named(at, verb, lines) }

  var named = List.filled(word_count, false)
  for line in lines {
    if line is :decision(own, span) and own == verb {
      for at in span.start..span.end { named[at] = true }
    }
  }

  named
}

// Returns a ruling for each word, by the filler decisions alone. A note or a word in braces doesn't
// count as a filler's last, so that naming one changes no punctuation.
fn filler_rulings(lines: [Line], words: [Word]) -> List<Ruling> {
  claim result.size == words.size
  claim every at, ruling in result {
    if is_named(at, :filler, lines) { ruling is :filler(_) } else { ruling == :undecided }
  }

  var rulings = named_by(:filler, lines, words.size)
    .map(is_filler => if is_filler { Ruling.filler(is_last: false) } else { Ruling.undecided })
  for line in lines {
    :decision(:filler, span) = line else continue
    last = words[span.start..span.end].find_last_where(word => word.role == :speech) else continue
    rulings[span.start + last] = :filler(is_last: true)
  }

  rulings
}

pub fn apply(take transcript: Transcript, text: Str) -> Transcript {
  spec given = read(text, (old transcript).words)
  spec suggestions = stumbles.find(old transcript, Doublings.only_usual())
  claim if succeeds {
    result.paragraphs == (old transcript).paragraphs
      and result.words == (old transcript).words
      and result.repairs == (old transcript).repairs
  }

  // It succeeds only if every decision fits, each drop is of a suggestion, and no word is named
  // with two verbs.
  claim if succeeds {
    every line in given { line is not :faulty(_) }
  }

  claim if succeeds {
    every line in given {
      if line is :decision(:drop, span) {
        any stumble in suggestions { stumble.span == span }
      }
    }
  }

  claim if succeeds {
    every at in 0..result.words.size {
      not (is_named(at, :keep, given) and is_named(at, :drop, given))
        and if is_named(at, :filler, given) {
          not is_named(at, :keep, given) and not is_named(at, :drop, given)
        }
    }
  }

  // Just the words that a keep quotes are kept, and none is dropped unless a drop quotes it.
  claim if succeeds {
    every at, ruling in result.rulings {
      (ruling == :kept) == is_named(at, :keep, given)
        and if ruling is :dropped(_) { is_named(at, :drop, given) }
    }
  }

  // Just the words that a filler quotes are called fillers.
  claim if succeeds {
    every at, ruling in result.rulings { (ruling is :filler(_)) == is_named(at, :filler, given) }
  }

  lines = read(text, transcript.words)
  to_keep = named_by(:keep, lines, transcript.words.size)
  to_drop = named_by(:drop, lines, transcript.words.size)
  as_filler = named_by(:filler, lines, transcript.words.size)

  // What may be dropped doesn't depend on --spare.
  quoted =
    Set.of(lines.filter_map(line => if line is :decision(:drop, span) { span } else { none }))
  accepted =
    stumbles.find(transcript, Doublings.only_usual()).filter(stumble => quoted.has(stumble.span))
  suggested = Set.of(accepted.map(stumble => stumble.span))

  // The fillers come first, since none can replace a cut-off word that's dropped.
  fillers = filler_rulings(lines, transcript.words)
  with_fillers = transcript.with_rulings(fillers)
  var rulings = drops.find_rulings(with_fillers, accepted)

  prove every span in suggested {
    any stumble in suggestions { stumble.span == span }
  }

  var refusals = List<Refusal>()
  for index, line in lines {
    invariant if refusals.is_empty() {
      every done in lines[..index] {
        done is not :faulty(_)
          and if done is :decision(:drop, span) {
            suggested.has(span) and every at in span.start..span.end { not to_keep[at] }
          }
          and if done is :decision(:keep | :drop, span) {
            every at in span.start..span.end { not as_filler[at] }
          }
      }
    }

    problem: Problem = match line {
      :faulty(fault) => fault
      :decision(:keep, span) if to_drop[span.start..span.end].has(true) => :contested
      :decision(:drop, span) if not suggested.has(span) => :not_suggested
      :decision(:drop, span) if to_keep[span.start..span.end].has(true) => :contested
      :decision(:keep | :drop, span) if as_filler[span.start..span.end].has(true) =>
        :contested_filler
      :decision(:filler, span) if to_keep[span.start..span.end].has(true) => :contested_filler
      :decision(:filler, span) if to_drop[span.start..span.end].has(true) => :contested_filler
      :decision(:drop, span) if rulings[span.start] == :undecided => :not_replaced
      :decision(_, _) | :skipped => continue
    }

    refusals.push(Refusal { line: index + 1, problem })
  }

  if not refusals.is_empty() { fail Refused { refusals } }

  for at, is_kept in to_keep {
    if is_kept { rulings[at] = :kept }
  }

  with_fillers.with_rulings(rulings)
}
