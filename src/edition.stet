// Makes an edition from a transcript.
import ./breaks
import ./layout
import ./transcript { Transcript, Word }

pub fn verbatim(transcript: Transcript) -> Text {
  var styles = transcript.words.map(word => copy word.style)
  breaks.add_dashes(transcript, edit styles)

  var words = List<Word>()
  for at, word in transcript.words { words.push(Word { ..word, style: styles[at] }) }
  layout.print(transcript.paragraphs, words)
}
