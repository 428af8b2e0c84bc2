fn one_of(words: Str) -> Str {
  choices = words.words().list()
  choices[each(0..choices.size)]
}

test "negatives" {
  expect is_negative(one_of("no Not NEVER didn't won’t shouldn't've dont nothin' nobody's uh-uh"))
}

test "a negative that's cut off, or inside a longer word" {
  expect is_negative(one_of("nev- didn- no- no-one non-union did[n't] yes/no no.Then"))
}

test "words that aren't negatives" {
  expect not is_negative(one_of("know note north now uh-huh um I n-"))
}

test "numbers in figures" { expect is_number(one_of("1952 '52 $5 3rd ½ ٣ VIII VI's")) }

test "numbers in words" {
  expect is_number(one_of("One forty-five fifties sixes twentieth fourth fortyish half twice fif-"))
}

test "words that aren't numbers" {
  expect not is_number(one_of("I I'd often someone did tent th- to"))
}
