// Cuts a paragraph into words, notes, punctuation and marks.
import ./letters
import ./paragraphs { Paragraph, Place }

pub type Mark = open_repair | break_off | close_repair | open_filler | close_filler

pub type Kind =
  | word(Text)
  | note(Text)     // The transcriber's own remark, with its brackets, such as [laughs].
  | opening(Text)  // Punctuation that belongs to the next word.
  | closing(Text)  // Punctuation that belongs to the word before.
  | mark(Mark)

// Punctuation and marks count for nothing here, so a letter that's taken for one is a letter lost.
pub spec fn letters_of(kind: Kind) -> [Int] {
  match kind {
    :word(text) | :note(text) => letters.of(text)
    else => []
  }
}

// The white space before something.
pub table Spacing | text: Str {
  joined          | ""
  space           | " "
  new_line        | "\n"
}

pub fn Spacing.widest(self, other: Spacing) -> Spacing {
  if Int(self) >= Int(other) { self } else { other }
}

pub data Token { kind: Kind, spacing: Spacing, place: Place }

table mark_of(c: Char) -> Mark? {
  '['  => :open_repair
  '+'  => :break_off
  ']'  => :close_repair
  '{'  => :open_filler
  '}'  => :close_filler
  else => none
}

pub fn is_dash(c: Char) -> Bool { c is '—' | '–' | '-' }
fn is_shaped_to_open(c: Char) -> Bool { c is '“' | '‘' | '„' | '«' | '(' | '¿' | '¡' }

// Any of these may open or close, since languages and word processors differ on which way they
// face.
pub fn is_quote(c: Char) -> Bool { c is '"' | '\'' | '“' | '”' | '„' | '‘' | '’' | '«' | '»' }
pub fn is_closer(c: Char) -> Bool { is_quote(c) or c == ')' }

pub fn is_punctuation(c: Char) -> Bool {
  c is '.' | ',' | ';' | ':' | '?' | '!' | '…' or is_dash(c) or is_shaped_to_open(c) or is_closer(c)
}

pub fn is_word_char(c: Char) -> Bool {
  not (c.is_space() or is_punctuation(c) or mark_of(c) is not none)
}

pub fn ends_with_dash(punctuation: Str) -> Bool {
  punctuation.chars.last() is some(c) and is_dash(c)
}

// Says whether there's anything more than closing quotes and parentheses.
pub fn has_pause(punctuation: Str) -> Bool {
  punctuation.chars.any(c => c != ' ' and not is_closer(c))
}

type Scanner { chars: List<Char>, at: Size = 0, place: Place }

spec fn Scanner.passed(self) -> [Int] { letters.among(@chars[..min(@at, @chars.size)]) }

// A paragraph reads as if it had spaces all around it.
fn Scanner.peek(self, offset: Int = 0) -> Char { @chars.get(@at + offset) else ' ' }

fn Scanner.advance(edit self, count: Int = 1) -> Text {
  claim @chars == old @chars and @at == old @at + max(count, 0)
  claim @passed() == (old self).passed() + letters.of(result)
  claim if count > 0 {
    @at <= @chars.size and letters.of(result) == letters.among(@chars[old @at..@at])
  }

  var text = ""
  for done in 0..count {
    invariant @chars == old @chars and @at == old @at + done
    invariant done == 0
      or (@at <= @chars.size
        and utf8_chars(text) == @chars[old @at..@at].map(each => Int(u32(each))))
    invariant if done == 0 { text == "" }

    c = @chars[@at]
    text.push_char(c)
    @at += 1
    @place = if c == '\n' {
      Place { line: @place.line + 1, column: 1 }
    } else {
      Place { ..@place, column: @place.column + 1 }
    }
  }

  if count > 0 {
    proof letters.among_split(@chars, 0, old @at, @at)
  }

  text
}

fn Scanner.is_at_escape(self, offset: Int = 0) -> Bool {
  next = @peek(offset + 1)
  @peek(offset) == '\\' and (mark_of(next) is not none or next is '\\' | ':')
}

// Returns the size of the note that starts here. A note is a bracket with no marks inside it.
fn Scanner.note_size(self) -> Int? {
  if @peek() != '[' { return none }
  var size = 1
  while @at + size < @chars.size and mark_of(@peek(size)) is none {
    size += if @is_at_escape(size) { 2 } else { 1 }
  }

  if @peek(size) == ']' { size + 1 } else { none }
}

// Says whether the character at `offset` has nothing on its left that it could belong to.
fn Scanner.follows_gap(self, offset: Int = 0) -> Bool {
  before = @peek(offset - 1)
  before.is_space() or is_dash(before) or is_shaped_to_open(before) or before is '[' | '{' | '+'
}

// Says whether a number begins here, perhaps with a sign or a point, as "–5" and ".22" do.
fn Scanner.is_at_number(self) -> Bool {
  var offset = if @peek() is '-' | '–' { 1 } else { 0 }
  if @peek(offset) == '.' { offset += 1 }
  @peek(offset).is_digit() and (@follows_gap() or (@peek(-1) is '"' | '\'' and @follows_gap(-1)))
}

// Says whether the next character is part of a word, as the punctuation is in "don't", "'em",
// "well-off", "wen-", "U.S", "1,000" and "10:30".
fn Scanner.is_at_word(self, is_inside: Bool) -> Bool {
  if not is_inside and @is_at_number() { return true }
  next = @peek(1)
  match @peek() {
    '\'' | '’' => is_inside or is_word_char(next)
    '‘' => is_inside  // It's an apostrophe that was typed the wrong way round.
    '-' => next != '-' and (is_inside or is_word_char(next))
    '.' => is_inside and is_word_char(next)
    ',' | ':' => is_inside and @peek(-1).is_digit() and next.is_digit()
    else => is_word_char(@peek())
  }
}

// Reads a word or a note. A note that touches a word is a part of it, as in "walk[ed]".
fn Scanner.read_word(edit self) -> Kind {
  claim @chars == old @chars and @passed() == (old self).passed() + letters_of(result)

  var text = "", is_spoken = false, note_end = 0
  loop {
    invariant @chars == old @chars and @passed() == (old self).passed() + letters.of(text)

    if @at >= note_end and @note_size() is some(size) { note_end = @at + size }
    is_in_note = @at < note_end
    if not is_in_note and not @is_at_word(is_inside: not text.is_empty()) {
      return if is_spoken { :word(text) } else { :note(text) }
    }

    if not is_in_note and (is_word_char(@peek()) or not text.ends_with("]")) { is_spoken = true }
    if @is_at_escape() { _ = @advance() }
    text.add(@advance())
  }
}

// A straight quote opens if it has a gap on its left, and something to quote on its right. Any
// other goes by its shape, unless both of its sides say otherwise.
fn Scanner.is_at_opening(self) -> Bool {
  (c, after) = (@peek(), @peek(1))
  if not is_quote(c) { return is_shaped_to_open(c) }
  has_speech = not (after.is_space() or after is ']' | '}' | '+' | ',' | ';' | '?' | '!' | ')')
    and (after != '.' or @peek(2) is '.' | '0'..='9')
  if c is '"' | '\'' { return @follows_gap() and has_speech }

  // A dash tells nothing here, since a word processor takes any quote after one to be opening.
  has_gap = @follows_gap() and not is_dash(@peek(-1))
  if is_shaped_to_open(c) { return has_gap or has_speech }
  has_gap and has_speech and not is_punctuation(after)
}

fn Scanner.read_punctuation(edit self) -> Kind {
  proved require is_punctuation(@peek())
  claim @chars == old @chars and @passed() == (old self).passed() and letters_of(result) == []

  if @is_at_opening() { return :opening(@advance()) }

  // "--" and "..." each count as one piece of punctuation.
  var size = 1
  while @peek() is '-' | '.' and @peek(size) == @peek() { size += 1 }
  :closing(@advance(size))
}

fn Scanner.read(edit self) -> Kind {
  proved require not @peek().is_space()
  claim @chars == old @chars and @passed() == (old self).passed() + letters_of(result)

  if @note_size() is not none or @is_at_word(is_inside: false) { return @read_word() }
  mark = mark_of(@peek()) else return @read_punctuation()
  _ = @advance()
  :mark(mark)
}

pub fn scan(paragraph: Paragraph) -> List<Token> {
  // The words and notes have the paragraph's letters, each once and in order.
  claim result.flat_map(token => letters_of(token.kind)) == letters.of(paragraph.body)

  var scanner = Scanner { chars: paragraph.body.char_list(), place: paragraph.start }
  var found = List<Token>(), spacing = Spacing.joined
  while scanner.at < scanner.chars.size {
    invariant scanner.chars == paragraph.body.char_list()
    invariant found.flat_map(token => letters_of(token.kind)) == scanner.passed()

    if scanner.peek().is_space() {
      spacing = spacing.widest(if scanner.advance() == "\n" { :new_line } else { :space })
    } else {
      place = scanner.place
      found.push(Token { kind: scanner.read(), spacing, place })
      spacing = :joined
    }
  }

  found
}
