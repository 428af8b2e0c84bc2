// Prints words as lines and paragraphs, under their speakers' labels.
import ./capitals
import ./letters
import ./paragraphs { Paragraph, follow_labels }
import ./tokens { Spacing }
import ./transcript { Word, are_in_place }

// A printed paragraph. It begins as the transcript's paragraph `heading` does, with any label, and
// has the words in start..end.
pub data Block { heading: Size, start: Size, end: Size }

// Says whether the blocks have the first `count` words, each once and in order.
spec fn cover(blocks: [Block], count: Int) -> Bool {
  (blocks.last()?.end else 0) == count and every at, block in blocks {
    block.start == (if at == 0 { 0 } else { blocks[at - 1].end })
      and block.start <= block.end <= count
  }
}

// Says whether the headings are among the first `count` paragraphs, in order, and with no repeats.
spec fn have_rising_headings(blocks: [Block], count: Int) -> Bool {
  every at, block in blocks {
    block.heading < count and (at == 0 or blocks[at - 1].heading < block.heading)
  }
}

// Says whether each label in from..to that has to be kept heads a block.
spec fn keep_labels(blocks: [Block], paragraphs: [Paragraph], from: Int, to: Int) -> Bool {
  every at, paragraph in paragraphs {
    if from <= at < to and paragraph.keeps_label {
      any block in blocks { block.heading == at }
    }
  }
}

spec fn speaker_of(paragraphs: [Paragraph], block: Block?) -> Int {
  if block is some(found) and found.heading < paragraphs.size {
    paragraphs[found.heading].speaker
  } else {
    0
  }
}

// Says whether a reader, who goes by the nearest label above, gives each word to its own speaker.
spec fn credit_speakers(blocks: [Block], paragraphs: [Paragraph], words: [Word]) -> Bool {
  every at, block in blocks {
    block.heading < paragraphs.size
      and block.end <= words.size
      and (paragraphs[block.heading].label is not none
        or speaker_of(paragraphs, block) == speaker_of(paragraphs, blocks.get(at - 1)))
      and every each in block.start..block.end {
        words[each].speaker == speaker_of(paragraphs, block)
      }
  }
}

// A paragraph with nothing left in it loses its label too, unless that's one to keep.
fn pass_over(edit blocks: List<Block>, paragraphs: [Paragraph], from: Size, to: Size, at: Size) {
  claim blocks.size >= old blocks.size and blocks[..old blocks.size] == old blocks
  claim keep_labels(blocks, paragraphs, from, to)
  claim every index in old blocks.size..blocks.size {
    blocks[index].start == at
      and blocks[index].end == at
      and from <= blocks[index].heading < min(to, paragraphs.size)
      and paragraphs[blocks[index].heading].keeps_label
      and (index == old blocks.size or blocks[index - 1].heading < blocks[index].heading)
  }

  for heading in from..to {
    if paragraphs[heading].keeps_label { blocks.push(Block { heading, start: at, end: at }) }
  }
}

// The paragraphs in from..own were emptied. If the word in `own` begins a turn, or another label
// stays in front of it, one of those may hold its label.
fn find_heading(paragraphs: [Paragraph], from: Size, own: Size, is_new_speaker: Bool) -> Size {
  require from <= own < paragraphs.size
  proved require follow_labels(paragraphs)
  claim from <= result <= own and paragraphs[result].speaker == paragraphs[own].speaker
  claim every at in result + 1..own + 1 { not paragraphs[at].keeps_label }
  claim if paragraphs[result].label is none {
    (every at in from..own { not paragraphs[at].keeps_label })
      and (not is_new_speaker
        or paragraphs[own].speaker == if from == 0 { 0 } else { paragraphs[from - 1].speaker })
  }

  if not is_new_speaker and not paragraphs[from..own].any(each => each.keeps_label) { return own }

  for at in reverse from..own + 1 {
    // Until a label is met, the paragraph before has the same speaker.
    invariant paragraphs[own].speaker == if at == 0 { 0 } else { paragraphs[at - 1].speaker }

    if paragraphs[at].label is not none { return at }
  }

  own
}

pub fn arrange(paragraphs: [Paragraph], words: [Word]) -> List<Block> {
  proved require follow_labels(paragraphs) and are_in_place(words, paragraphs)

  // Each word is printed once, in order, and under a label of its own speaker's.
  claim cover(result, words.size)
  claim have_rising_headings(result, paragraphs.size)
  claim credit_speakers(result, paragraphs, words)

  // No label that has to be kept is lost, whichever words are left.
  claim keep_labels(result, paragraphs, 0, paragraphs.size)

  var blocks = List<Block>(), next_paragraph: Size = 0
  for at, word in words {
    invariant cover(blocks, at) and have_rising_headings(blocks, next_paragraph)
    invariant credit_speakers(blocks, paragraphs, words)
    invariant keep_labels(blocks, paragraphs, 0, next_paragraph)
    invariant if at == 0 {
      next_paragraph == 0 and blocks.is_empty()
    } else {
      next_paragraph == words[at - 1].paragraph + 1
        and speaker_of(paragraphs, blocks.last()) == words[at - 1].speaker
    }

    if word.paragraph < next_paragraph {
      blocks[blocks.size - 1].end = at + 1
    } else {
      is_new_speaker = at == 0 or words[at - 1].speaker != word.speaker
      heading = find_heading(paragraphs, next_paragraph, word.paragraph, is_new_speaker)
      pass_over(edit blocks, paragraphs, next_paragraph, heading, at)
      blocks.push(Block { heading, start: at, end: at + 1 })
      next_paragraph = word.paragraph + 1
    }
  }

  pass_over(edit blocks, paragraphs, next_paragraph, paragraphs.size, words.size)
  blocks
}

spec fn letters_of(words: [Word]) -> [Int] {
  words.flat_map(word => letters.of(capitals.apply(word.style.initial, word.text)))
}

// The first word needs a space only to set it off from a label.
fn space_before_first(word: Word, paragraph: Paragraph) -> Spacing {
  is_empty = word.text.is_empty() and word.style.opening.is_empty()
  if paragraph.label is none or is_empty { :joined } else { word.style.spacing.widest(:space) }
}

// allow(slow-guard): It reads only the few characters of punctuation that are being printed.
fn add_word(edit output: Text, spacing: Spacing, word: Word) {
  // Mending works on punctuation, and mustn't slip a word in among it. Nothing is proved about
  // mending, so this is meant to be checked on every word.
  require word.style.is_only_punctuation()
  claim letters.of(output)
    == letters.of(old output) + letters.of(capitals.apply(word.style.initial, word.text))

  output.add(spacing.text)
  prove letters.of(output) == letters.of(old output)
  output.add(word.style.opening)
  prove letters.of(output) == letters.of(old output)
  output.add(capitals.apply(word.style.initial, word.text))
  output.add(word.style.closing)
}

fn add_block(edit output: Text, paragraph: Paragraph, words: [Word]) {
  claim letters.of(output)
    == letters.of(old output) + letters.of(paragraph.label else "") + letters_of(words)

  if not output.is_empty() {
    output.add(if paragraph.follows_blank_line { "\n\n" } else { "\n" })
  }

  prove letters.of(output) == letters.of(old output)
  if paragraph.label is some(label) { output.add(label) }
  for at, word in words {
    invariant letters.of(output)
      == letters.of(old output) + letters.of(paragraph.label else "") + letters_of(words[..at])

    add_word(
      edit output,
      if at == 0 { space_before_first(word, paragraph) } else { word.style.spacing },
      word,
    )
  }
}

spec fn letters_in(block: Block, paragraphs: [Paragraph], words: [Word]) -> [Int] {
  if block.heading >= paragraphs.size or not (block.start <= block.end <= words.size) { return [] }
  letters.of(paragraphs[block.heading].label else "") + letters_of(words[block.start..block.end])
}

pub fn print(paragraphs: [Paragraph], words: [Word]) -> Text {
  proved require follow_labels(paragraphs) and are_in_place(words, paragraphs)

  // It has the letters of each block's label and words, and no others.
  claim letters.of(result)
    == arrange(paragraphs, words).flat_map(block => letters_in(block, paragraphs, words))

  var output = ""
  blocks = arrange(paragraphs, words)
  for at, block in blocks {
    invariant letters.of(output)
      == blocks[..at].flat_map(each => letters_in(each, paragraphs, words))

    add_block(edit output, paragraphs[block.heading], words[block.start..block.end])
  }

  if not output.is_empty() { output.add("\n") }
  output
}
