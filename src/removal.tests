import ./marks

fn kept(text: Str, level: Level) -> Text {
  transcript = marks.read(text)
  removed = find_removed(transcript, level)
  var words = List<Text>()
  for at, word in transcript.words {
    if not removed[at] { words.push(word.text) }
  }

  words.join(" ")
}

test "the fluent edition loses fillers and repaired words" {
  expect kept(`{um} in [May + {I mean} June] {you know}`, :fluent) == "in June"
  expect kept(`[[a + b] c + d [e {um} + f]]`, :fluent) == "d f"
  expect kept(`[a + [b + c]]`, :fluent) == "c"
  expect kept(`[[a +] + b]`, :fluent) == "b"
}

test "the light edition loses hesitations and what's said again" {
  expect kept(`{um, you know} [We + we] left`, :light) == "you know we left"
  expect kept(`[[I + I] was + I {uh} was going]`, :light) == "I was going"
  expect kept(`[I, I was, I + I was]`, :light) == "I was"
  expect kept(`[th- th- the ho- + the house]`, :light) == "the house"
}

test "the light edition keeps a change of mind" {
  expect kept(`[can + can't] [fif- + sixty] [I was not + I was]`, :light)
    == "can can't fif- sixty I was not I was"
  expect kept(`[[May + June] + June]`, :light) == "May June June"
}

test "the light edition keeps a filler that means something, on either side of a +" {
  expect kept(each(`[I {um, no} + I] did`, `[I + {um, no} I] did`), :light) == "no I did"
}

test "abandoned words stay until their repair is complete" {
  level = each(Level.light, Level.fluent)
  expect kept(each(`[a +`, `[a +]`, `[a + {um}]`, `[a`), level) == "a"
  expect kept(`[a + a`, level) == "a a"
  expect kept(`[a + a-]`, level) == "a a-"
  expect kept(`[a + [a +]]`, level) == "a a"
  expect kept(`[a + [inaudible]]`, level) == "a [inaudible]"
  expect kept("A: [a +\nB: a\nA: ] b", level) == "a a b"
  expect kept("A: [a +\nB: a\nA: ]", level) == "a a "  // An empty note holds the last label.
}

test "a word is cut off whichever hyphen ends it" {
  fragment = "wen" + each("-", "\u{2010}", "\u{2011}")
  expect kept("[left + {fragment}]", :fluent) == "left {fragment}"
  expect kept("[{fragment} + went]", :light) == "went"
}

test "neither a cut-off word with something on its end nor a symbol completes a repair" {
  replacement = each("dro-[coughs]", "dro-'", "*", "\u{200b}")
  expect kept("[we went + {replacement}]", :fluent) == "we went {replacement}"
}

// These are read as a part of the word that they touch, but nobody says them.
table Trimming | text: Str {
  note         | "[coughs]"
  query        | "[?]"
  quote        | "'"
  curly_quote  | "’"
  star         | "*"
  bar          | "―"
  invisible    | "\u{200b}"
}

fn written(trimmings: [Trimming]) -> Text { trimmings.map(trimming => trimming.text).join("") }

test "only a whole word completes a repair" (before: List<Trimming>, after: List<Trimming>) {
  is_whole = each(true, false)
  said = if is_whole {
    each("drove", "é", "李", "5", "½", "well-off", "dr-drove", "dro-[coughs]ve", "uh-huh", "M")
  } else {
    each("", "dro-", "5-", "dr-dro\u{2011}", "um", "Errr", "mm")
  }

  transcript = marks.read("[went + {written(before)}{said}{written(after)}]")
  expect find_removed(transcript, :fluent)[0] == is_whole
}

test "a dash leaves a repair unfinished just if it directly follows the word" {
  dash = each("--", "---", "–", "—")
  word = each("drove", "5", "drove[coughs]")
  direct = each("{word}{dash}]", "{word}{dash} ]", "{word}{dash}{word}{dash}]", "\"{word}{dash}\"]")
  expect kept("[went + {direct}", :fluent).starts_with("went")

  other = each("{word}]{dash}", "{word} {dash}]", "{dash} {word}]", "[a + {word}]{dash}]")
  expect kept("[went + {other}", :fluent) == word
}

test "round brackets leave a repair unfinished just if both are in its replacement" {
  pieces = `so [ went + [ ran + drove {um} ] {um} ] home`.words().list()
  (outer_plus, inner_plus, word, inner_end, outer_end) = (3, 6, 7, 9, 11)
  gap = each(" ", "\nB: (or) so) (\nA: ")
  for open in 0..pieces.size {
    for close in open..pieces.size {
      var written = pieces.map(piece => copy piece)
      written[open].insert(0, "( ")
      written[close].add(" )")
      left = kept("A: {written.join(gap)}", :fluent)
      expect left.contains("went") == (outer_plus < open <= word <= close < outer_end)
      expect left.contains("ran") == (inner_plus < open <= word <= close < inner_end)
    }
  }
}

test "a repair inside an unfinished one is still tidied" {
  expect kept(`[a [b + b] c`, each(Level.light, Level.fluent)) == "a b c"
}

test "an interruption and a note outlast the repair around them" {
  level = each(Level.light, Level.fluent)
  expect kept("A: [we\nB: Who?\nA: went [sighs] +\nB: Oh\nA: we went]", level)
    == "Who [sighs] Oh we went"
}
