// Words the lists for review, with one line for each thing to look at.
import printf
import unicode
import ./doublings { Doublings }
import ./removal { Level }
import ./review { Span }
import ./sensitive
import ./stumbles
import ./transcript { Transcript, Word }

const context_words = 5

// Quotes the words on one line that's safe to show on a terminal.
fn quote(words: [Word]) -> Text {
  var quoted = ""
  for word in words {
    if not quoted.is_empty() and word.style.spacing != :joined { quoted.push(' ') }
    quoted.add("{word.style.opening}{word.text}{word.style.closing}")
  }

  printf.replace_control_chars(unicode.words(quoted).join(" "))
}

// Shows the span between << and >>, with a few words of its paragraph on either side.
fn in_context(words: [Word], span: Span) -> Text {
  paragraph = words[span.start].paragraph
  before = words[..span.start].last_items(context_words).filter(word => word.paragraph == paragraph)
  after = words[span.end..].first_items(context_words).filter(word => word.paragraph == paragraph)
  "{quote(before)} <<{quote(words[span.start..span.end])}>> {quote(after)}".trim()
}

fn describe_removal(words: [Word], span: Span, level: Level) -> Text {
  lost = words[span.start..span.end]
  var kinds = List<Text>()
  if lost.any(word => sensitive.is_negative(word.text)) { kinds.push("a negative") }
  if lost.any(word => sensitive.is_number(word.text)) { kinds.push("a number") }
  "{lost[0].place}: the {level.name} edition drops {kinds.join(" and ")}: {in_context(words, span)}"
}

pub fn removals(transcript: Transcript, level: Level) -> List<Text> {
  claim result.size == review.risky_removals(transcript, level).size

  review.risky_removals(transcript, level)
    .map(span => describe_removal(transcript.words, span, level))
}

pub fn unfinished_repairs(transcript: Transcript) -> List<Text> {
  review.unfinished_repairs(transcript).map(repair => {
    reason = if repair.is_closed { "has no replacement" } else { "is never closed" }
    "{repair.place}: this repair {reason}, so it removes nothing"
  })
}

pub fn suggestions(transcript: Transcript, doublings: Doublings) -> List<Text> {
  words = transcript.words
  stumbles.find(transcript, doublings).map(stumble => {
    "{words[stumble.span.start].place}: {stumble.kind.description}: {in_context(words, stumble.span)}"
  })
}

fn section(title: Str, lines: [Text]) -> Text {
  var text = "{title} ({lines.size})\n"
  for line in lines { text.add("  {line}\n") }
  text
}

pub fn full(transcript: Transcript, doublings: Doublings) -> Text {
  risky = removals(transcript, :light) + removals(transcript, :fluent)
  [
    section("Removals with a negative or a number", risky),
    section("Unfinished repairs", unfinished_repairs(transcript)),
    section("Possible stumbles with no marks", suggestions(transcript, doublings)),
  ].join("\n")
}
