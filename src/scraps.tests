// Checks what has to hold for any text at all, on random scraps of words, marks and punctuation.
import ./decisions
import ./doublings { Doublings }
import ./edition
import ./helpers { is_within }
import ./marks
import ./removal { Level }
import ./report

const scraps = (
  `[|]|+|{|}| [a + a] | {um} |we| We |um|é|1|-|—|.|,|?|:|"|'|(|)|\| |`
    + "\n|\n\n|\r|\nANN: |\nBOB: "
).split('|').map(scrap => copy scrap)

fn letters_in(text: Str) -> List<Text> {
  text
    .replace("ANN:", "")
    .replace("BOB:", "")
    .lower_ascii()
    .char_list()
    .filter(c => c is 'a'..='z' | '0'..='9')
    .map(c => "{c}")
}

test "any text is either refused, or printed with no letter added or moved" (choices: List<u8>) {
  text = choices.map(choice => copy scraps[Int(choice) % scraps.size]).join("")
  transcript = marks.read(text) catch marks.BadMark(_) { return }
  _ = report.full(transcript, Doublings())
  expect letters_in(edition.make(transcript, :verbatim).text) == letters_in(text)
  expect is_within(letters_in(edition.make(transcript, each(Level.all)).text), letters_in(text))
}

test "whatever the text, a removal's line of the review can be pasted in to keep it" (
  choices: List<u8>,
) {
  text = choices.map(choice => copy scraps[Int(choice) % scraps.size]).join("")
  transcript = marks.read(
    "[no {text.replace("\nANN: ", "<<").replace("\nBOB: ", ">")} 1 + yes]"
  ) catch marks.BadMark(_) {
    return
  }

  lines = report.losses(transcript, :fluent).risky.map(line => "keep {line}")
  expect report.losses(decisions.apply(transcript, lines.join("\n")), :fluent).risky.is_empty()
}
