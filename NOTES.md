# Notes

## Open questions
- **Is `[we went +]` a complete repair?** The spec brackets abandoned words "with their
  replacement", so a repair with no replacement is taken to be unfinished, and its words stay. To
  have a false start removed, put the fresh start inside the brackets.
- **What does the light edition remove?** The spec doesn't say. It removes what tells the reader
  nothing: hesitation sounds, and abandoned words that the replacement says again.
- **Is "unhappy" a negative?** Not here. Negatives are English words such as "not", "never" and
  "didn't", and not words with a negative prefix, apart from "non-".

## Rules that must always hold
1. A tidied edition keeps the speaker's remaining words in their original order, and adds none.
2. Abandoned words are removed only when their repair is complete.
3. A removal that contains a negative or a number is always listed for review.
4. One speaker's repair never removes the words of someone who interrupts it.
5. The verbatim edition has every word.
6. A suggestion never changes an edition, and a listed doubling is never suggested.
