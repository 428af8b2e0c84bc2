import ./marks

// Returns how many words the line quotes, from the first one on.
fn count(speech: Str, line: Str) -> Int? {
  find_quoted(marks.read(speech).words, 0, line).map(span => span.end)
}

test "a quote fits whatever its capitals, spacing and punctuation" {
  line = each(
    "<<We didn't, um,>>",
    "<<we DIDN’T um>>",
    "<<  \"we\tdidn't\"—um... >>",
    `<<[We didn't + {um}>>`,
    ": repetition: so <<We didn't, um,>> go >> home",
  )
  expect count("[We\ndidn't, + \{um,\} go] home", line) == 3
}

test "a quote doesn't fit other words, or parts of words" {
  line = each(
    "<<we're apart>> ",
    "<<were a part>>",
    "<<we re a part>>",
    "<<we>>",
    "<<we're a par>>",
    "<<we're a parts>>",
    "<<we're part>>",
    "<<a part>>",
    "<<we're a part of>>",
    "<<we're a part",
    "<<>> we're",
    "<<, >>",
  )
  expect count("We're a part", line) is none
}

test "a quote stays within one paragraph" {
  expect count(each("A: We\n\nleft", "A: We\nA: left", "A: We\nB: left"), "<<We left>>") is none
}

test "a word may be quoted without the hyphen or the apostrophe at its end" {
  expect count("'em wen- goin'", "<<em wen goin>>") == 3
}

test "what the review prints of an odd word fits it" {
  expect count("John[Tom + Bob]'s hat", "<<John Tom Bob's>>") == 4
  expect count("no\u{1b}[J]\twalk[ed\n  on] [?] 5", "<<no\u{fffd}[J] walk[ed on] [?] 5>>") == 4
  expect count(`B\+ \+ one`, "<<B+ +>> one") == 2
  expect count("<<no>> <b> then", ": <<sighs>> <<<<no>> <b>>> then") == 2
}

test "a >> in the transcript neither ends a quote nor joins one" {
  expect count("no. >> 1 yes", "<<no. >> 1>> yes") == 3
  expect count("no. >> 1 yes", "<<no. >>>> 1 yes") == 2
  expect count("no. >> 1 yes", "<<no.>> >> 1 yes") == 1
  expect count(">> 1 yes", "<<>> 1>> yes") == 2
}
