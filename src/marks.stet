// Reads the marks in a transcript, and refuses those that make no sense.
import ./letters
import ./paragraphs { Paragraph, Place }
import ./tokens { Mark, Spacing, Token }
import ./transcript { Extent, Repair, Role, Style, Transcript, Word, are_in_place }

pub table Problem   | message: Str {
  stray_plus        | `this + is in no repair of this speaker's (write \+ for a plus sign)`
  second_plus       | "this repair already has a + (nest repairs, as in [[a + b] + c])"
  nothing_abandoned | "this repair has no words before its +"
  missing_plus      | "the repair that ends here has no +"
  stray_bracket     | "this ] closes no repair of this speaker's"
  stray_brace       | `this } closes no filler`
  mark_in_filler    | `a filler can't hold other marks (is a } missing?)`
  unclosed_filler   | "this filler isn't closed by the end of its paragraph"
  unclear_line      | `this line is inside a repair, and may be someone else's (write a label, or \: for speech)`
}

pub data BadMark { place: Place, problem: Problem }

type Plus { place: Place, break_at: Size }

type OpenRepair {
  place: Place,
  depth: Size,
  start: Size,
  plus: Plus? = none,
  suspect_colon: Place? = none,  // The first one in it that might end a label that was missed.
}

// A round bracket, and the words after it that aren't in an inner one.
type OpenBracket { place: Place, words: List<Size> = [] }

// Each speaker has their own open repairs and brackets, which wait while someone else talks.
type Speaker {
  open_repairs: List<OpenRepair> = [],
  open_brackets: List<OpenBracket> = [],
  depth: Size = 0,
  latest_word: Size? = none,
}

// What has been read in this paragraph that concerns its next word.
type Cursor {
  paragraph: Size,
  speaker: Size,
  has_word: Bool = false,
  open_filler: Place? = none,
  spacing: Spacing = :joined,
  opening: Text = "",
  latest_mark: Mark? = none,
  marked_line: Int?,  // The latest line that has a label or a mark.
}

type Reader {
  words: List<Word> = [],
  repairs: List<Repair> = [],
  speakers: Map<Size, Speaker> = Map(),
  unclear_colons: List<Place> = [],  // The suspect colons of the repairs that were closed.
}

spec fn said_in(words: [Word]) -> [(Int, Int)] {
  words.flat_map(word => letters.said_by(word.speaker, letters.of(word.text)))
}

// Says whether `words` is `earlier` and then some more, which are all this speaker's in this
// paragraph.
spec fn go_on_from(words: [Word], earlier: [Word], paragraph: Int, speaker: Int) -> Bool {
  earlier.size <= words.size and every at, word in words {
    if at < earlier.size {
      word.paragraph == earlier[at].paragraph and word.speaker == earlier[at].speaker
    } else {
      word.paragraph == paragraph and word.speaker == speaker
    }
  }
}

fn Reader.read_mark(edit self, edit cursor: Cursor, mark: Mark, place: Place) {
  if cursor.open_filler is not none {
    if mark != :close_filler { fail BadMark { place, problem: :mark_in_filler } }
    cursor.open_filler = none
    return
  }

  edit speaker = @speakers.get_or_insert(cursor.speaker, Speaker {})
  match mark {
    :open_filler => cursor.open_filler = place
    :close_filler => fail BadMark { place, problem: :stray_brace }
    :open_repair => {
      speaker.open_repairs.push(OpenRepair { place, depth: speaker.depth, start: @words.size })
      speaker.depth += 1
    }
    :break_off => {
      edit open = speaker.open_repairs.last() else fail BadMark { place, problem: :stray_plus }
      if open.plus is not none { fail BadMark { place, problem: :second_plus } }
      has_words = speaker.latest_word is some(latest) and latest >= open.start
      if not has_words { fail BadMark { place, problem: :nothing_abandoned } }
      open.plus = Plus { place, break_at: @words.size }
      speaker.depth = open.depth
    }
    :close_repair => {
      open = speaker.open_repairs.pop() else fail BadMark { place, problem: :stray_bracket }
      plus = open.plus else fail BadMark { place, problem: :missing_plus }
      if open.suspect_colon is some(colon) { @unclear_colons.push(colon) }
      replacement = Extent { from: plus.place, to: place }
      @repairs.push(Repair { ..open.unclosed(cursor.speaker), end: @words.size, replacement })
    }
  }
}

// Returns the repair as it stands before its ].
fn OpenRepair.unclosed(self, speaker: Size) -> Repair {
  break_at = @plus?.break_at else @start
  Repair {
    speaker,
    place: @place,
    depth: @depth,
    start: @start,
    break_at,
    end: break_at,
    replacement: none,
  }
}

fn Reader.add_word(edit self, edit cursor: Cursor, text: Str, role: Role, place: Place) {
  claim said_in(@words) == said_in(old @words) + letters.said_by(cursor.speaker, letters.of(text))
  claim go_on_from(@words, old @words, cursor.paragraph, cursor.speaker)
  claim cursor.speaker == old cursor.speaker and cursor.paragraph == old cursor.paragraph

  // A mark parts two words even if it has no space around it, unless a dash already does, or
  // the second is an ending, as in "[Tom + John]'s".
  is_ending = cursor.latest_mark == :close_repair and text.chars.first() is some('\'' | '’' | '-')
  if cursor.latest_mark is not none
      and not is_ending
      and cursor.has_word
      and not @words[@words.size - 1].style.ends_with_dash() {
    cursor.spacing = cursor.spacing.widest(:space)
  }

  edit speaker = @speakers.get_or_insert(cursor.speaker, Speaker {})
  speaker.latest_word = @words.size
  if edit speaker.open_brackets.last() is some(open) { open.words.push(@words.size) }
  @words.push(Word {
    text,
    role,
    style: Style { spacing: cursor.spacing, opening: cursor.opening },
    speaker: cursor.speaker,
    paragraph: cursor.paragraph,
    place,
    depth: speaker.depth,
  })

  cursor = Cursor { ..cursor, has_word: true, spacing: :joined, opening: "", latest_mark: none }
}

// A dash, an ellipsis or a straight quote may stand apart, and other punctuation hugs its word.
fn Reader.add_closing(edit self, cursor: Cursor, punctuation: Str, spacing: Spacing) {
  claim said_in(@words) == said_in(old @words)
  claim go_on_from(@words, old @words, cursor.paragraph, cursor.speaker)

  edit word = @words[@words.size - 1]
  is_direct = spacing == :joined and cursor.latest_mark is none and word.style.closing.is_empty()
  if is_direct and (punctuation is "–" | "—" or punctuation.starts_with("--")) {
    word.has_dash = true
  }

  hugs = punctuation is "," | "." | ";" | ":" | "?" | "!" | ")" | "”" | "’" | "»"
  spaced = "{if spacing == :joined or hugs { "" } else { " " }}{punctuation}"
  word.style.closing.add(spaced)
  if word.role == :filler and cursor.open_filler is none { word.after_brace.add(spaced) }
}

// A colon that's escaped, in a note or between digits is part of a word, and so never comes here.
// The innermost repair stands for them all, since no other can close before it does.
fn Reader.read_colon(edit self, cursor: Cursor, place: Place) {
  if cursor.marked_line == place.line { return }
  edit speaker = @speakers.get(cursor.speaker) else return
  edit open = speaker.open_repairs.last() else return
  if open.suspect_colon is none { open.suspect_colon = place }
}

fn Reader.open_bracket(edit self, cursor: Cursor, place: Place) {
  @speakers.get_or_insert(cursor.speaker, Speaker {}).open_brackets.push(OpenBracket { place })
}

fn Reader.close_bracket(edit self, cursor: Cursor, place: Place) {
  claim said_in(@words) == said_in(old @words)
  claim go_on_from(@words, old @words, cursor.paragraph, cursor.speaker)

  edit speaker = @speakers.get(cursor.speaker) else return
  open = speaker.open_brackets.pop() else return
  brackets = Frozen.of(Extent { from: open.place, to: place })
  for at in open.words { @words[at].brackets = brackets }
}

fn Reader.read_token(edit self, edit cursor: Cursor, token: Token) {
  claim said_in(@words)
    == said_in(old @words) + letters.said_by(cursor.speaker, tokens.letters_of(token.kind))
  claim go_on_from(@words, old @words, cursor.paragraph, cursor.speaker)
  claim cursor.speaker == old cursor.speaker and cursor.paragraph == old cursor.paragraph

  if cursor.opening.is_empty() { cursor.spacing = cursor.spacing.widest(token.spacing) }
  match token.kind {
    :closing(":") => @read_colon(cursor, token.place)
    :opening("(") => @open_bracket(cursor, token.place)
    :closing(")") => @close_bracket(cursor, token.place)
    else => {}
  }

  match token.kind {
    :word(text) => {
      role: Role = if cursor.open_filler is none { :speech } else { :filler }
      @add_word(edit cursor, text, role, token.place)
    }
    :note(text) => @add_word(edit cursor, text, :note, token.place)
    :closing(punctuation) if cursor.has_word and cursor.opening.is_empty() => {
      @add_closing(cursor, punctuation, token.spacing)
      if cursor.spacing == :space { cursor.spacing = :joined }
    }
    :opening(punctuation) | :closing(punctuation) => cursor.opening.add(punctuation)
    :mark(mark) => {
      @read_mark(edit cursor, mark, token.place)
      cursor.latest_mark = mark
      cursor.marked_line = token.place.line
    }
  }
}

fn Reader.read_paragraph(edit self, index: Size, paragraph: Paragraph) {
  claim if succeeds { go_on_from(@words, old @words, index, paragraph.speaker) }
  claim if succeeds {
    said_in(@words)
      == said_in(old @words) + letters.said_by(paragraph.speaker, letters.of(paragraph.body))
  }

  marked_line = paragraph.label.map(_ => paragraph.start.line)
  var cursor = Cursor { paragraph: index, speaker: paragraph.speaker, marked_line }
  found = tokens.scan(paragraph)
  for at, token in found {
    invariant cursor.speaker == paragraph.speaker and cursor.paragraph == index
    invariant said_in(@words)
      == said_in(old @words) + letters.said_by(
        paragraph.speaker,
        found[..at].flat_map(each => tokens.letters_of(each.kind)),
      )

    @read_token(edit cursor, token)
  }

  if cursor.open_filler is some(place) { fail BadMark { place, problem: :unclosed_filler } }

  // An empty note holds a label or punctuation that has no word to go with, as in "BOB: ...".
  if not cursor.opening.is_empty() or (not cursor.has_word and paragraph.label is not none) {
    @add_word(edit cursor, "", :note, paragraph.start)
  }
}

pub fn read(text: Str) -> Transcript {
  // The words have the letters of the paragraphs' bodies, each once, in order, and by the speaker
  // of its paragraph.
  claim if succeeds { result.paragraphs == paragraphs.split(text) }
  claim if succeeds {
    said_in(result.words) == result.paragraphs.flat_map(
      paragraph => letters.said_by(paragraph.speaker, letters.of(paragraph.body))
    )
  }

  found = paragraphs.split(text)
  var reader = Reader {}
  for index, paragraph in found { reader.read_paragraph(index, paragraph) }

  Reader { words, repairs: closed, speakers, unclear_colons } = take reader
  if unclear_colons.min() is some(place) { fail BadMark { place, problem: :unclear_line } }

  var repairs = closed
  for id, speaker in speakers {
    for open in reverse speaker.open_repairs { repairs.push(open.unclosed(id)) }
  }

  Transcript(found, words, repairs)
}
