// Words the lists for review, with one line for each thing to look at.
import printf
import unicode
import ./doublings { Doublings }
import ./removal { Level }
import ./review { Span }
import ./sensitive
import ./stumbles
import ./transcript { Transcript, Word }

const context_words = 5

fn as_written(words: [Word]) -> Text {
  claim every word in words { result.contains(word.text) }

  var text = ""
  for word in words {
    if word.style.spacing != :joined { text.push(' ') }
    text.add("{word.style.opening}{word.text}{word.style.closing}")
  }

  text
}

// Makes the text one line that's safe to show on a terminal.
pub fn one_line(text: Str) -> Text { printf.replace_control_chars(unicode.words(text).join(" ")) }

fn quote(words: [Word]) -> Text { one_line(as_written(words)) }

fn marked(words: [Word], span: Span) -> Text { "<<{quote(words[span.start..span.end])}>>" }

fn side_by_side(left: Str, right: Str) -> Text {
  if left.is_empty() or right.is_empty() { "{left}{right}" } else { "{left} {right}" }
}

// Shows the span between << and >>, with a few words of its paragraph on either side.
fn in_context(words: [Word], span: Span) -> Text {
  claim result.contains(marked(words, span))

  paragraph = words[span.start].paragraph
  before = words[..span.start].last_items(context_words).filter(word => word.paragraph == paragraph)
  after = words[span.end..].first_items(context_words).filter(word => word.paragraph == paragraph)
  side_by_side(side_by_side(quote(before), marked(words, span)), quote(after))
}

fn describe_removal(words: [Word], span: Span, level: Level, loss: Str) -> Text {
  claim result.starts_with("{words[span.start].place}: the {level.name} edition drops ")
  claim result.contains(marked(words, span))

  "{words[span.start].place}: the {level.name} edition drops {loss}: {in_context(words, span)}"
}

fn risks_in(lost: [Word]) -> Text {
  var kinds = List<Text>()
  if lost.any(sensitive.is_negative_for_review) { kinds.push("a negative") }
  if lost.any(sensitive.is_number_for_review) { kinds.push("a number") }
  kinds.join(" and ")
}

// The lines for one edition's removals.
pub data Losses { risky: List<Text>, answers: List<Text> }

pub fn losses(transcript: Transcript, level: Level) -> Losses {
  // Each risky removal has a line, which says where it is and in which edition, and quotes it all.
  spec risky = review.risky_removals(transcript, removal.find_removed(transcript, level))
  claim result.risky.size == risky.size
  claim every index, span in risky {
    result.risky[index].starts_with(
      "{transcript.words[span.start].place}: the {level.name} edition drops "
    )
      and result.risky[index].contains(
        "<<{one_line(as_written(transcript.words[span.start..span.end]))}>>"
      )
  }

  // So does each removal in a lost answer.
  spec answers = review.lost_answers(transcript, removal.find_removed(transcript, level))
  claim result.answers.size == answers.size
  claim every index, span in answers {
    result.answers[index].starts_with(
      "{transcript.words[span.start].place}: the {level.name} edition drops "
    ) and result.answers[index].contains(marked(transcript.words, span))
  }

  words = transcript.words
  removed = removal.find_removed(transcript, level)
  Losses {
    risky: review.risky_removals(transcript, removed)
      .map(span => describe_removal(words, span, level, risks_in(words[span.start..span.end]))),
    answers: review.lost_answers(transcript, removed)
      .map(span => describe_removal(words, span, level, "an answer")),
  }
}

pub fn unfinished_repairs(transcript: Transcript) -> List<Text> {
  review.unfinished_repairs(transcript).map(repair => {
    reason = if repair.is_closed() { "has no replacement" } else { "is never closed" }
    "{repair.place}: this repair {reason}, so it removes nothing"
  })
}

pub fn suggestions(transcript: Transcript, doublings: Doublings) -> List<Text> {
  words = transcript.words
  open = stumbles.find(transcript, doublings).filter(stumble => not stumble.is_settled(transcript))
  open.map(stumble => {
    "{words[stumble.span.start].place}: {stumble.kind.description}: {in_context(words, stumble.span)}"
  })
}

fn section(title: Str, lines: [Text]) -> Text {
  claim every line in lines { result.contains("  {line}\n") }

  var text = "{title} ({lines.size})\n"
  for line in lines { text.add("  {line}\n") }
  text
}

pub fn full(transcript: Transcript, doublings: Doublings) -> Text {
  // The review has the line for each risky removal and lost answer of both tidied editions.
  claim every line in losses(transcript, :light).risky + losses(transcript, :fluent).risky {
    result.contains("  {line}\n")
  }

  claim every line in losses(transcript, :light).answers + losses(transcript, :fluent).answers {
    result.contains("  {line}\n")
  }

  (light, fluent) = (losses(transcript, :light), losses(transcript, :fluent))
  [
    section("Removals with a negative or a number", light.risky + fluent.risky),
    section("Lost answers", light.answers + fluent.answers),
    section("Unfinished repairs", unfinished_repairs(transcript)),
    section("Possible stumbles with no marks", suggestions(transcript, doublings)),
  ].join("\n")
}
