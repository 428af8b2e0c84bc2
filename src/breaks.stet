// Shows where a speaker broke off, since the marks themselves are never printed.
import ./transcript { Style, Transcript }
import ./vocabulary

fn has_pause(style: Style) -> Bool {
  style.closing.chars.any(c => c is not '"' | '”' | '\'' | '’' | '»' | ')' | ' ')
}

// Puts a dash after the last abandoned word of each repair, unless the transcriber has already
// shown the break, with punctuation or with a cut-off word.
pub fn add_dashes(transcript: Transcript, edit styles: [Style]) {
  for repair in transcript.repairs {
    abandoned = transcript.words[repair.start..repair.break_at]
    offset = abandoned.find_last_where(
      word => word.speaker == repair.speaker and word.role != :note
    ) else continue
    edit style = styles[repair.start + offset]
    if not has_pause(style) and not vocabulary.is_fragment(abandoned[offset].text) {
      style.closing.add("—")
    }
  }
}
