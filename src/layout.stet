// Prints words as lines and paragraphs, under their speakers' labels.
import ./capitals
import ./paragraphs { Paragraph }
import ./transcript { Word }

// Returns what comes before a paragraph's first word. `passed` ends with that paragraph, and also
// has those just before it that had nothing left to print, since one of them may hold its label.
fn heading(passed: [Paragraph], first: Word, is_at_top: Bool) -> Text {
  head = passed.last_where(paragraph => paragraph.label is not none) else passed[passed.size - 1]
  gap = if is_at_top { "" } else if head.follows_blank_line { "\n\n" } else { "\n" }
  label = head.label else return gap
  is_empty = first.text.is_empty() and first.style.opening.is_empty()
  "{gap}{label}{if is_empty { "" } else { first.style.spacing.widest(:space).text }}"
}

pub fn print(paragraphs: [Paragraph], words: [Word]) -> Text {
  var output = "", next_paragraph: Size = 0, speaker: Size? = none
  for word in words {
    if word.paragraph >= next_paragraph {
      // A speaker who is still talking doesn't need the label of an earlier paragraph.
      from = if speaker == word.speaker { word.paragraph } else { next_paragraph }
      output.add(heading(paragraphs[from..word.paragraph + 1], word, output.is_empty()))
      speaker = word.speaker
      next_paragraph = word.paragraph + 1
    } else {
      output.add(word.style.spacing.text)
    }

    output.add(
      "{word.style.opening}{capitals.apply(word.style.initial, word.text)}{word.style.closing}"
    )
  }

  if not output.is_empty() { output.push('\n') }
  output
}
