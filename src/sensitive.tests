import server/scenarios { CommandResult, run_command }
import ./commands { review_of, with_tool }
import ./marks
import ./paragraphs { Place }
import ./report
import ./transcript { Style }

fn one_of(words: Str) -> Str {
  choices = words.words().list()
  choices[each(0..choices.size)]
}

fn spoken(text: Str) -> Word {
  (style, place) = (Style { spacing: :space }, Place { line: 1, column: 1 })
  Word { text, role: :speech, style, speaker: 0, paragraph: 0, place, depth: 0 }
}

fn is_negative(text: Str) -> Bool { is_negative_for_review(spoken(text)) }

// Ranges and the review have to agree on it.
fn is_number(text: Str) -> Bool {
  expect is_number_for_ranges(spoken(text)) == is_number_for_review(spoken(text))
  is_number_for_ranges(spoken(text))
}

test "negatives" {
  expect is_negative(one_of("no Not NEVER didn't won’t shouldn't've dont nothin' nobody's uh-uh"))
}

test "a negative that's cut off, or inside a longer word" {
  expect is_negative(one_of("nev- didn- no- no-one non-union did[n't] yes/no no.Then"))
}

test "words that aren't negatives" {
  expect not is_negative(one_of("know note north now uh-huh um I n-"))
}

test "a dialect's negatives, and old money" {
  expect is_negative(one_of("hasnae dinna"))
  expect is_number(one_of("fourpence threescore"))
}

test "numbers in figures" { expect is_number(one_of("1952 '52 $5 3rd ½ ٣ VIII VI's")) }

test "numbers in words" {
  expect is_number(one_of("One forty-five fifties sixes twentieth fourth fortyish half twice fif-"))
}

test "words that aren't numbers" {
  expect not is_number(one_of("I I'd often someone did tent th- to"))
}

test "the review takes the most for a number, and commas the least" {
  (text, wanted) = each(
    ("six", (true, true, true)),
    ("fif-", (true, true, true)),
    ("thirdly", (false, true, true)),
    ("ha'p-", (false, true, true)),
    ("f-fif-", (false, false, true)),
    ("fif—", (false, false, true)),
  )
  word = marks.read(text).words[0]
  expect (is_number_for_commas(word), is_number_for_ranges(word), is_number_for_review(word))
    == wanted
}

// The proofs take the lists on trust, so here the words come from grammar, and not from them.
fn in_any_capitals(word: Str) -> Text {
  each(word.lower_ascii(), word.upper_ascii(), word[..1].upper_ascii() + word[1..])
}

test "every auxiliary with its n't is a negative, with any apostrophe or none" {
  stem = one_of(
    "ai are ca could did does do had has have is might must need sha should was were wo would"
  )
  expect is_negative(in_any_capitals("{stem}n{each("'", "’", "ʼ", "´", "`", "")}t"))
}

test "every auxiliary with a Scots ending is a negative" {
  stem = one_of("can could did din dis does had has have is should was were will win wis would")
  expect is_negative(in_any_capitals(stem + one_of("nae na")))
}

test "the other negatives of standard English" {
  expect is_negative(
    in_any_capitals(
      one_of(
        "no not never none nothing nobody nowhere neither nor cannot without hardly scarcely barely seldom rarely"
      )
    )
  )
}

const counting_words = """
  zero one two three four five six seven eight nine ten eleven twelve thirteen fourteen fifteen
  sixteen seventeen eighteen nineteen twenty thirty forty fifty sixty seventy eighty ninety
  hundred thousand million billion first second third fourth fifth sixth seventh eighth ninth
  tenth eleventh twelfth thirteenth fourteenth fifteenth sixteenth seventeenth eighteenth
  nineteenth twentieth thirtieth fortieth fiftieth sixtieth seventieth eightieth ninetieth
  hundredth thousandth millionth twenties thirties forties sixties seventies eighties nineties
  hundreds thousands millions dozens
  """

const small_counts = "two three four five six seven eight nine ten eleven half"

test "every word that's used in counting is a number" {
  expect is_number(
    in_any_capitals(one_of(counting_words)) + each("", "-", "-odd", "\u{2011}odd", "'s")
  )
}

test "a sum or a count that's written as one word is a number" {
  expect is_number(in_any_capitals(one_of(small_counts) + one_of("pence penny score fold")))
}

test "a number is one with any ending, and wherever it's cut off after three letters" {
  var words = "{counting_words} fiver fivers tenner tenners tuppences fortyish twentysomething"
  for count in small_counts.words() {
    for ending in "pence pences penceish penny pennies score scores fold ish".words() {
      words.add(" {count}{ending}")
    }
  }

  word = in_any_capitals(one_of(words))
  expect is_number(word)
  for size in 3..=word.size {
    for stop in ["-", "\u{2011}", "'"] { expect is_number(word[..size] + stop) }
  }
}

test "a cut-off word is no number if it's too short, or could begin none" {
  expect not is_number(one_of("si- tw- sixa- fourpa- twentia- tend- hou- sixp twentie"))
}

test "a word with a figure anywhere in it is a number" (before: Text, figure: u8, after: Text) {
  expect is_number("{before}{figure}{after}")
}

// These are ways to write down how a word was said, and none of them changes which word it is.
type Delivery = whole | drawn_out | cut_off | clipped

table Note    | before: Str | after: Str {
  absent      | ""          | ""
  leading     | "[sighs]"   | ""
  trailing    | ""          | "[laughs]"
  surrounding | "[?]"       | "[sic][clears throat]"
}

// `at` picks the letter that's drawn out, or where the word stops, after three letters at least.
fn delivered(word: Str, delivery: Delivery, at: u8) -> Text {
  letter = Int(at) % word.size
  start = word.first_bytes(max(letter + 1, 3))
  match delivery {
    :drawn_out if word[letter] != '\'' => {
      word[..letter] + word[letter..letter + 1].repeat(3) + word[letter..]
    }
    :cut_off => "{start}-"
    :clipped => "{start.trim_suffix("'")}'"
    else => word
  }
}

test "a removed word is listed in any delivery, and with any note on it" (at: u8, note: Note) {
  word = one_of("no not never nothing didn't can't wasn't two three fifteen hundred")
  said = delivered(word, each(Delivery.all), at).replace("'", each("'", "’", "‘"))
  transcript = marks.read("[we {note.before}{said}{note.after} + yes]")
  expect report.losses(transcript, :fluent).risky.size == 1
}

// It has to be listed whole, and wherever it's cut off after three letters.
fn expect_listed(word: Str, kind: Str) {
  var forms: List<Text> = [in_any_capitals(word)]
  for size in 3..word.size {
    if word[size - 1].is_letter() { forms.extend(["{word[..size]}-", "{word[..size]}—"]) }
  }

  apostrophe = each("'", "’")
  for form in forms {
    transcript = marks.read("[{form.replace("'", apostrophe)} + yes]")
    expect report.losses(transcript, :fluent).risky.any(line => line.contains("drops a {kind}"))
  }
}

test "a spoken no, and a Scots nobody or nothing, is listed, whole or cut off" {
  expect_listed(one_of("uh-uh unh-uh unh-unh nuh-uh huh-uh naebody naebody's naething"), "negative")
}

test "every ordinal with -ly is listed, whole or cut off" {
  ordinals = counting_words.words().filter(word => word.ends_with("th")).join(" ")
  expect_listed("{one_of("first second third twenty-first {ordinals}")}ly", "number")
}

test "an old coin is listed with any ending, whole or cut off" {
  coin = one_of("tup thrup ha' two three half") + one_of("penny pennies penny's penny-bit")
  expect_listed(coin, "number")
}

test "either world war is listed" { expect_listed(one_of("WWI WWII WWI's WWII-era"), "number") }

test "a dialect's negatives, old coins, the wars and \"thirdly\" are listed" with scenarios {
  with_tool(() => {
    input = "ANN: [Naebody + Somebody] had a [tuppenny + large] loaf in [WWII + Korea].\n"
      + "BOB: Did you sign?\nANN: \{Unh-uh.\} My brother did.\n"
    listed = review_of(risky: [
      "1:7: the fluent edition drops a negative: <<Naebody>> Somebody had a tuppenny large",
      "1:34: the fluent edition drops a number: Naebody Somebody had a <<tuppenny>> large loaf in WWII Korea.",
      "1:61: the fluent edition drops a number: a tuppenny large loaf in <<WWII>> Korea.",
      "3:7: the fluent edition drops a negative: <<Unh-uh.>> My brother did.",
    ])
    expect run_command("review", input: input) == CommandResult { stdout: listed }

    more_input = "ANN: We had [naething + a bit].\nBOB: And [thirdly + lastly] the pay.\n"
      + "ANN: A [ha'penny + coin].\nBOB: A [thruppenny + small] bit.\n"
    more_listed = review_of(risky: [
      "1:14: the fluent edition drops a negative: We had <<naething>> a bit.",
      "2:11: the fluent edition drops a number: And <<thirdly>> lastly the pay.",
      "3:9: the fluent edition drops a number: A <<ha'penny>> coin.",
      "4:9: the fluent edition drops a number: A <<thruppenny>> small bit.",
    ])
    expect run_command("review", input: more_input) == CommandResult { stdout: more_listed }
  })
}

test "what only looks like one of those isn't listed" {
  word = one_of("unh-huh monthly earthly singly lastly happen hap- ha' penny www")
  expect report.losses(marks.read("[{word} + yes]"), :fluent).risky.is_empty()
}
