// Finds the turns that answer a question.
import ./paragraphs { Paragraph }

type Turn { speaker: Size = 0, has_question: Bool = false, is_answer: Bool = false }

// Returns, for each paragraph that's in an answer, the paragraph where that answer begins. A turn
// is an answer if the one before it is another speaker's, and has a question mark.
pub fn find(paragraphs: [Paragraph]) -> List<Size?> {
  claim result.size == paragraphs.size

  var found = List<Size?>(), turn = Turn {}, start: Size = 0
  for at, paragraph in paragraphs {
    if paragraph.label is not none {
      is_answer = turn.has_question and turn.speaker != paragraph.speaker
      turn = Turn { speaker: paragraph.speaker, is_answer }
      start = at
    }

    if paragraph.body.has('?') { turn.has_question = true }
    found.push(if turn.is_answer { start } else { none })
  }

  found
}
