// Prints words as lines and paragraphs, under their speakers' labels.
import ./capitals
import ./paragraphs { Paragraph }
import ./transcript { Word }

fn begin_paragraph(edit output: Text, paragraph: Paragraph) {
  if not output.is_empty() {
    output.add(if paragraph.follows_blank_line { "\n\n" } else { "\n" })
  }

  if paragraph.label is some(label) { output.add(label) }
}

// A paragraph with nothing left in it loses its label too, unless that might really be speech.
fn pass_over(edit output: Text, emptied: [Paragraph]) {
  for paragraph in emptied {
    if paragraph.has_doubtful_label { begin_paragraph(edit output, paragraph) }
  }
}

// `passed` ends with the word's paragraph, and also has the emptied ones just before it. If the
// word begins a turn, or another label stays in front of it, one of those may hold its label.
fn add_heading(edit output: Text, passed: [Paragraph], first: Word, is_new_speaker: Bool) {
  labeled = passed.find_last_where(paragraph => paragraph.label is not none)
  needs_label = is_new_speaker or passed.any(paragraph => paragraph.has_doubtful_label)
  head = if needs_label and labeled is some(at) { at } else { passed.size - 1 }
  pass_over(edit output, passed[..head])
  begin_paragraph(edit output, passed[head])

  is_empty = first.text.is_empty() and first.style.opening.is_empty()
  if passed[head].label is not none and not is_empty {
    output.add(first.style.spacing.widest(:space).text)
  }
}

pub fn print(paragraphs: [Paragraph], words: [Word]) -> Text {
  var output = "", next_paragraph: Size = 0, speaker: Size? = none
  for word in words {
    if word.paragraph >= next_paragraph {
      add_heading(
        edit output,
        paragraphs[next_paragraph..word.paragraph + 1],
        word,
        speaker != word.speaker,
      )
      speaker = word.speaker
      next_paragraph = word.paragraph + 1
    } else {
      output.add(word.style.spacing.text)
    }

    output.add(word.style.opening)
    output.add(capitals.apply(word.style.initial, word.text))
    output.add(word.style.closing)
  }

  pass_over(edit output, paragraphs[next_paragraph..])
  if not output.is_empty() { output.push('\n') }
  output
}
