import ./marks

fn listed(text: Str, level: Level) -> List<Text> { removals(marks.read(text), level) }

test "a removal is listed whole, with its place and its context" {
  expect listed(`A: So in the end we all left in [1952, + {no,} 1953]. It was a wet year.`, :fluent)
    == [
      "1:34: the fluent edition drops a negative and a number: "
        + "end we all left in <<1952, no,>> 1953. It was a wet",
    ]
}

test "a removal is listed even if its replacement says the same" {
  expect listed(`[I didn't + I didn't] go`, :light)
    == ["1:2: the light edition drops a negative: <<I didn't>> I didn't go"]
}

test "each edition lists only its own removals" {
  text = `{um} [we + we] had [two + three]`
  expect listed(text, each(Level.verbatim, Level.light)).is_empty()
  expect listed(text, :fluent)
    == ["1:21: the fluent edition drops a number: um we we had <<two>> three"]
}

test "an interrupted removal is listed wherever it has something to check" {
  expect listed("A: [I never\nB: \{uh-uh\}\nA: had\ntwo + I had one]", :fluent) == [
    "1:5: the fluent edition drops a negative: <<I never>>",
    "2:5: the fluent edition drops a negative: <<uh-uh>>",
    "3:4: the fluent edition drops a number: <<had two>> I had one",
  ]
}

test "unfinished repairs are listed in order" {
  expect unfinished_repairs(marks.read(`[a + [b + {um}] [c + d]`)) == [
    "1:1: this repair is never closed, so it removes nothing",
    "1:6: this repair has no replacement, so it removes nothing",
  ]
}
