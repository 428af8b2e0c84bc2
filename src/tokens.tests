import ./paragraphs

fn tokens_of(text: Str) -> List<Token> { scan(paragraphs.split(text)[0]) }

// Shows each token's kind by what's around it.
fn shown(text: Str) -> Text {
  parts = tokens_of(text).map(token => match token.kind {
    :word(word) => copy word
    :note(note) => "note{note}"
    :opening(punctuation) => "{punctuation}>"
    :closing(punctuation) => "<{punctuation}"
    :mark(mark) => "{mark.name}"
  })

  parts.join(" ")
}

test "marks need no spaces around them" {
  expect shown(each(`[I+{um}I]`, `[ I + { um } I ]`))
    == "open_repair I break_off open_filler um close_filler I close_repair"
}

test "punctuation inside a word is part of it" {
  word = each("don't", "’em", "goin'", "well-off", "wen-", "U.S", "1,000", "10:30", ".5", "$5")
  expect tokens_of(word).map(token => copy token.kind) == [:word(word)]
}

test "punctuation between words is not" {
  expect shown("no,never--well...1952...53 - yes.")
    == "no <, never <-- well <... 1952 <... 53 <- yes <."
}

test "a quote belongs to the word that it touches" {
  expect shown(`said, "Go." ("so") “a”`) == `said <, "> Go <. <" (> "> so <" <) “> a <”`
  expect shown(`"but—" he said—"...go"`) == `"> but <— <" he said <— "> <... go <"`
}

test "a bracket with no marks in it is a note" {
  expect shown("so [tape\nends], walk[ed] [T]he") == "so note[tape\nends] <, walk[ed] [T]he"
  expect shown("[[coughs] + a]") == "open_repair note[coughs] break_off a close_repair"
  expect shown("[inaudible]'") == "note[inaudible]'"
}

test "a backslash makes a mark plain text" {
  expect shown(`B\+ \[a\] \{ \\ said\: a\b \`) == `B+ [a] { \ said: a\b \`
}

test "an escape is its own character, in a word or in a note" (picks: List<u8>) {
  special = `[]{}+:\`.char_list()
  chosen = picks.map(pick => special[Int(pick) % special.size])
  (written, meant) = (chosen.map(c => "\\{c}").join(""), chosen.map(c => "{c}").join(""))
  expect shown("a{written}") == "a{meant}"
  expect shown("[a {written}] b") == "note[a {meant}] b"
  expect shown("a[{written}] b") == "a[{meant}] b"
}

test "a token knows its place, and the space before it" {
  expect tokens_of("A: é, b\n  c")
      .map(token => (token.place.line, token.place.column, token.spacing))
    == [(1, 4, :space), (1, 5, :joined), (1, 7, :space), (2, 3, :new_line)]
}
