import ./marks

fn listed(text: Str, level: Level) -> List<Text> { losses(marks.read(text), level).risky }

test "a removal is listed whole, with its place and its context" {
  expect listed(`A: So in the end we all left in [1952, + {no,} 1953]. It was a wet year.`, :fluent)
    == [
      "1:34: the fluent edition drops a negative and a number: "
        + "end we all left in <<1952, no,>> 1953. It was a wet",
    ]
}

test "a removal is listed even if its replacement says the same" {
  expect listed(`[I didn't + I didn't] go`, :light)
    == ["1:2: the light edition drops a negative: <<I didn't>> I didn't go"]
}

test "a negative or a number is listed however it's written down" {
  word = each("not[laughs]", "two[sic]", "nooo", "didn'-", "didn‘t")
  expect listed("[{word} + yes]", :fluent).size == 1
}

test "a number is listed with an ending, or cut off in one" {
  text = "ANN: It cost [sixp- + a shilling].\nBOB: In [sixpences + coins]?\n"
    + "ANN: In the [twentie- + war].\nBOB: Not [a tenner + much].\n"
  expect listed(text, :fluent) == [
    "1:15: the fluent edition drops a number: It cost <<sixp->> a shilling.",
    "2:10: the fluent edition drops a number: In <<sixpences>> coins?",
    "3:14: the fluent edition drops a number: In the <<twentie->> war.",
    "4:11: the fluent edition drops a number: Not <<a tenner>> much.",
  ]

  expect listed("[{each("fourpe-", "fiver")} + a pound]", :fluent).size == 1
}

test "a word that a dash cuts off is listed, and so is a cut-off word's last part" {
  stop = each("-", "\u{2011}", "--", "–", "—", "-—", "[coughs]—")
  (said, kind) = each(
    ("sixp", "a number"),
    ("f-fif", "a number"),
    ("mid-fift", "a number"),
    ("Nev", "a negative"),
    ("nevvv", "a negative"),
    ("d-didn'", "a negative"),
  )
  expect listed("[{said}{stop} + yes]", :fluent)
    == ["1:2: the fluent edition drops {kind}: <<{said}{stop}>> yes"]
}

test "a word isn't listed for its beginning unless it's cut off there" {
  said = each("nev —", "nev,—", "f-fif", "fif-fa-", "f-fi-", "went—", "uh-—")
  expect listed("[{said} + yes]", :fluent).is_empty()
}

test "each edition lists only its own removals" {
  text = `{um} [we + we] had [two + three]`
  expect listed(text, each(Level.verbatim, Level.light)).is_empty()
  expect listed(text, :fluent)
    == ["1:21: the fluent edition drops a number: um we we had <<two>> three"]
}

test "an interrupted removal is listed wherever it has something to check" {
  expect listed("A: [I never\nB: \{uh-uh\}\nA: had\ntwo + I had one]", :fluent) == [
    "1:5: the fluent edition drops a negative: <<I never>>",
    "2:5: the fluent edition drops a negative: <<uh-uh>>",
    "3:4: the fluent edition drops a number: <<had two>> I had one",
  ]
}

test "a quote is one line that's safe for a terminal, and has all of its words" {
  expect listed("[no\u{1b}[J]\twalk[ed\n  on] + yes]", :fluent)
    == ["1:2: the fluent edition drops a negative: <<no\u{fffd}[J] walk[ed on]>> yes"]
}

test "making one line changes only white space and what isn't safe to show" (text: Text) {
  expect one_line(text).char_list().filter(c => c != ' ')
    == text.char_list()
      .filter(c => not c.is_space())
      .map(c => if c.is_unsafe_to_print() { '\u{fffd}' } else { c })
}

fn lost(text: Str) -> List<Text> { losses(marks.read(text), :fluent).answers }

test "each removal in a lost answer is listed, in all of its paragraphs" {
  expect lost("A: Why?\n\nTell me.\nB: \{Um,\} [sighs] \{well.\}\n\n[We +\nA: Go on.\nB: I] left.")
    == [
      "4:5: the fluent edition drops an answer: <<Um,>> [sighs] well.",
      "4:19: the fluent edition drops an answer: Um, [sighs] <<well.>>",
      "6:2: the fluent edition drops an answer: <<We>>",
    ]
}

test "a question mark anywhere in the turn before makes an answer" {
  question = each("A: Why? I see.", "A: ?", `A: {eh?}`, "A: Leeds [?]", "A: So.\n\nWhy?", "Why?")
  expect lost("{question}\nB (nods): \{Mm.\}").size == 1
}

test "nothing is listed unless the turn is an answer, and all of it goes" {
  expect lost(
    each(
      "A: I see.\nB: \{Mm?\}",
      "A: Why?\na: \{Mm.\}",
      "A: Why?\n\n\{Mm.\}",
      "A: Why?\nC:\nB: \{Mm.\}",
      "A: Why?\nB: Well.\nB: \{Mm.\}",
      "A: Why?\nB: \{Mm.\}\n\nRain.",
      "A: Why?\nB: [sighs]",
    )
  ).is_empty()
}

test "unfinished repairs are listed in order" {
  expect unfinished_repairs(marks.read(`[a + [b + {um}] [c + d]`)) == [
    "1:1: this repair is never closed, so it removes nothing",
    "1:6: this repair has no replacement, so it removes nothing",
  ]
}

fn suggested(text: Str, extra: Str = "") -> List<Text> {
  suggestions(marks.read(text), Doublings(extra))
}

test "unmarked stumbles are suggested" {
  expect suggested("The the cat") == ["1:1: repetition: <<The the>> cat"]
  expect suggested(`so we were, {um,} we were late`)
    == ["1:4: repetition: so <<we were, um, we were>> late"]
  expect suggested("we, er, wen- went")
    == ["1:5: hesitation: we, <<er,>> wen- went", "1:9: cut-off word: we, er, <<wen->> went"]
  expect suggested("I [I + I] went") == ["1:1: repetition: <<I I I>> went"]
}

test "what's marked, meant or far apart isn't suggested" {
  expect suggested(
    each(
      `[the + the] {um} [wen- + went]`,
      "We had had enough, and I knew that that was that.",
      `I liked it. It rained on "it." It was it; it was.`,
      "A: Why\nB: Why\n\nWhy",
      "pre- and post-war 35 mm film [laughs] [laughs]",
    )
  ).is_empty()
}

test "a listed doubling is spared" {
  expect suggested("in Wagga Wagga").size == 1
  expect suggested("in Wagga Wagga", extra: "wagga wagga").is_empty()
}

type Chatter = had | wagga | new | york | the | filler

test "a doubling is suggested unless it's listed, wherever it stands" (chatter: List<Chatter>) {
  text = chatter.map(word => if word == :filler { copy `{um}` } else { copy word.name }).join(" ")
  quoted = suggested(
    "{text} {each("had had", "Wagga Wagga", "New York New York")} so and and",
    extra: "wagga wagga\nNew York, New York",
  ).map(line => (line.cut_text("<<").1?.cut_text(">>").0 else "").lower_ascii().replace(" um", ""))
  expect not quoted.any(words => words[..] is "had had" | "wagga wagga" | "new york new york")
  expect quoted.last() == "and and"
}
