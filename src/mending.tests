// Checks commas, quotes and capitals. Stops are in sentences.tests, and dashes in breaks.tests.
import unicode
import ./helpers { fluent }

test "commas that only set off a filler go with it" {
  expect fluent(`I was, {um,} going.`) == "I was going."
  expect fluent(`We walked, {you know}, home.`) == "We walked home."
  expect fluent(`It was a, {um,} {like,} big house.`) == "It was a big house."
  expect fluent(`And, {um,} we met, {uh,} John in, {um} 1952.`) == "And we met John in 1952."
  expect fluent(`I was {um}, going {um,} home.`) == "I was going home."
  expect fluent(`I was, {um,} [go- + going].`) == "I was going."
}

test "a comma that the sentence needs stays" {
  expect fluent(`Well, {um,} nobody came.`) == "Well, nobody came."
  expect fluent(`No, {um,} never.`) == "No, never."
  expect fluent(`When it ended, {um,} we left.`) == "When it ended, we left."
  expect fluent(`Yes it was, {um,} but only once.`) == "Yes it was, but only once."
  expect fluent(`We grew beans, {um,} peas, and leeks.`) == "We grew beans, peas, and leeks."
  expect fluent(`Let's eat, {um,} Grandma.`) == "Let's eat, Grandma."
  expect fluent(`About twenty, {um,} five of them.`) == "About twenty, five of them."
  expect fluent(`We sold bread, {um,} six loaves.`) == "We sold bread, six loaves."
  expect fluent(`At last, {um} spring came.`) == "At last, spring came."
  expect fluent(`At last, [we, + spring] came.`) == "At last, spring came."
}

test "what's a number only for listing keeps no comma" {
  word = each("f-fif-", "sixp—", "tuppenny", "thirdly")
  expect fluent("It cost, \{um,\} {word} lots") == "It cost {word} lots"
}

test "no comma is left dangling" {
  expect fluent(`The end, {you know}`) == "The end"
  expect fluent(`Yes. [laughs] {Um}, we left.`) == "Yes. [laughs] We left."
}

test "a pause outside a filler's braces is the sentence's own" {
  expect fluent(`When it ended {you know}, spring came.`) == "When it ended, spring came."
  expect fluent(`It ended {um}—at last.`) == "It ended—at last."
  expect fluent(`It ended—{um}—at last.`) == "It ended—at last."
}

test "a dash after a filler stays at the end of a turn, and after a comma" {
  expect fluent("A: I was \{um\}—\nB: Cold?") == "A: I was—\nB: Cold?"
  expect fluent(`It was, {um}—I think—cold.`) == "It was—I think—cold."
}

test "whatever follows a filler's brace moves to the word before, wherever they stand" {
  punctuation = each(".", "?", "!", ";", ":", ",", "—", " –", "--", "...", "…")
  said = each("A: It ended", "A: It ended,")
  fillers = each(`{um}`, `{uh,} {um}`) + punctuation + each("", ` {er}`)
  rest = each("", "\nB: When?", "\n\nI left.", " I left.", " [we + I] left.")
  expect fluent("{said} {fillers}{rest}")
    == "A: It ended{punctuation}{rest.replace("[we + I]", "I")}"
}

test "a quote or a parenthesis moves off a removed word" {
  expect fluent(`He said, "[I + I] won't."`) == `He said, "I won't."`
  expect fluent(`He said, “{um,} go, {you know}.” I went.`) == `He said, “go.” I went.`
  expect fluent(`It rained ({um} a lot, {like}), so we left.`) == "It rained (a lot), so we left."
  expect fluent("A: He said, \"[I\nB: Who?\nA: + I] won't.\"")
    == "A: He said—\nB: Who?\nA: \"I won't.\""
}

test "a quote is never doubled or left alone" {
  expect fluent(`He said, ["Go" + "Stay"].`) == `He said, "Stay".`
  expect fluent(`He said, ["Go + "Stay]."`) == `He said, "Stay."`
  expect fluent(`[He said, "Go + She said, "Stay]."`) == `She said, "Stay."`
  expect fluent(`"Go [home" + away"]`) == `"Go away"`
  expect fluent(`"Go [on," he said, "now + on," she said, "now]."`) == `"Go on," she said, "now."`
  expect fluent(`"Go." It was [6" + seven inches].`) == `"Go." It was seven inches.`
  expect fluent(`It was ({you know}) cold.`) == "It was cold."
}

test "a quote or a parenthesis that ends among abandoned words is still closed" {
  expect fluent(`He said "go [home" and he + and she] left.`) == `He said "go" and she left.`
  expect fluent(`It rained (a lot [then) we + we] left.`) == "It rained (a lot) we left."
  expect fluent(`[He said "go + go] home."`) == `"Go home."`
}

test "a word that now begins a sentence gets a capital" {
  expect fluent(`{Um,} we left. [It + it] rained? {uh} élan.`) == "We left. It rained? Élan."
  expect fluent(`It was cold, {you know}. {So,} 'cause of that`) == "It was cold. 'Cause of that"
  expect fluent(`He said, "{Um,} go." {Well,} nobody did.`) == `He said, "Go." Nobody did.`
  expect fluent(`We left at 5 p.m. {Um,} nobody saw.`) == "We left at 5 p.m. Nobody saw."
  expect fluent(`Yes. [sighs] {Um,} [laughs] we left.`) == "Yes. [sighs] [laughs] We left."
  expect fluent("A: Yes. [We\nB: Who?\nA: + we] left.") == "A: Yes.\nB: Who?\nA: We left."
}

expect fluent(`"Yes." {um} that was it.`) == `"Yes." That was it.`

test "a word in mid-sentence gets no capital" {
  expect fluent(`Then [I + we] left at 5 p.m. {um} on foot.`) == "Then we left at 5 p.m. on foot."
  expect fluent(`"Why?" {um} she said... {uh} twice.`) == `"Why?" she said... twice.`
  expect fluent(`Ask Mr. [Smith + de Souza].`) == "Ask Mr. de Souza."
  expect fluent("A: We left [in\nB: When?\nA: + on] foot.") == "A: We left—\nB: When?\nA: on foot."
}

test "a restart in mid-sentence loses its capital" {
  expect fluent(`And then [I went. + We drove] home.`) == "And then we drove home."
  expect fluent(`So, [it + They'd] left.`) == "So, they'd left."
}

test "a name keeps its capitals" {
  expect fluent(`So [we + I] saw [her + Mary] in [Leeds + The Hague].`)
    == "So I saw Mary in The Hague."
  expect fluent(`{Um,} eBay had [the + IT] and vitamin [B + A].`) == "eBay had IT and vitamin A."
}

test "an ending stays on the word that was repaired" {
  expect fluent(`[Tom + John]'s [two + three]-room house`) == "John's three-room house"
}

test "quotes, capitals, endings and escapes are mended together" {
  expect fluent(
    `ANN: He said, "{Um,} go, {you know}." And then [I went. + We drove] to [Tom + John]'s.`
      + "\nBOB: I got a B\\+ \{um\} for it.\n"
  ) == "ANN: He said, \"Go.\" And then we drove to John's.\nBOB: I got a B+ for it."
}

test "a number keeps its own point and sign" {
  expect fluent(`It was a [.22 + .303] rifle.`) == "It was a .303 rifle."
  expect fluent(`It was [.4+.5] inches.`) == "It was .5 inches."
  expect fluent(`It was [–5 + 5] degrees.`) == "It was 5 degrees."
  expect fluent(`It was [5 + –5] degrees.`) == "It was –5 degrees."
}

table Pair | open: Str | close: Str {
  straight | "\""      | "\""
  curly    | "“"       | "”"
  round    | "("       | ")"
}

table Fate          | before: Str | after: Str {
  kept              | ""          | ""
  filler            | "\{"        | "\}"
  abandoned         | "["         | " + so]"
  abandoned_later   | "[then "    | " + so]"
  abandoned_earlier | "["         | " then + so]"
}

// One word, which may open a pair, and then may close the innermost one. No pair is inside its own
// kind, since that can't be told from a mark that a repair says again, as in [(a + (b]).
data Step { fate: Fate, opens: Pair?, closes: Bool }

fn in_pairs(steps: [Step]) -> Text {
  var text = "So", open_pairs = List<Pair>()
  for step in steps {
    text.add(" {step.fate.before}")
    if step.opens is some(pair) and not open_pairs.has(pair) {
      text.add(pair.open)
      open_pairs.push(pair)
    }

    text.add("word")
    if step.closes and open_pairs.pop() is some(pair) { text.add(pair.close) }
    text.add(step.fate.after)
  }

  "{text} end{open_pairs.reversed().map(pair => pair.close).join("")}"
}

test "quotes and parentheses that were in pairs stay so, whatever is removed" (steps: List<Step>) {
  var awaited = List<Char>()
  for word in fluent(in_pairs(steps)).words() {
    (opening, rest) = unicode.split_prefix_where(word, c => not unicode.is_letter(c))
    for mark in opening.chars {
      awaited.push(match mark {
        '“' => '”'
        '(' => ')'
        else => mark
      })
    }

    for mark in unicode.split_prefix_where(rest, unicode.is_letter).1.chars {
      expect awaited.pop() == mark
    }
  }

  expect awaited.is_empty()
}
