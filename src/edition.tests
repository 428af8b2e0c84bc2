import ./marks

fn verbatim_of(text: Str) -> Text { verbatim(marks.read(text)).trim_suffix("\n") }

test "a transcript with no marks is printed as it was written" {
  text = each(
    "Tape 1\n\nANN: We left\nin May—no, June.\n\nIt rained.\nBOB: Did it?",
    `He said, "Go -- now" (twice) ... and I went [laughs].`,
    "ANN:\nYes.\nBOB: ...\nANN:\n\n—and so on.",
    "It was .5 of 1,000 at 10:30, in the U.S., for $5.",
    "",
  )
  expect verbatim_of(text) == text
}

test "the verbatim edition shows each break with a dash" {
  expect verbatim_of(`[[I + I] was + {um,} we were] late.`) == "I— I was— um, we were late."
  expect verbatim_of(`in [1952+1953]`) == "in 1952— 1953"
  expect verbatim_of(`[I [coughs] + I]`) == "I— [coughs] I"
  expect verbatim_of("A: in [May\nB: Mm\nA: + June]") == "A: in May—\nB: Mm\nA: June"
  expect verbatim_of(`I [was +`) == "I was—"
}

test "a break that's already shown needs no dash" {
  expect verbatim_of(`[I, + I] [wen- + went] [home— + out]`) == "I, I wen- went home— out"
}
