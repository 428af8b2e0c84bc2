# Notes

## Rules that must always hold
1. A tidied edition keeps the speaker's remaining words in their original order, and adds none.
2. Abandoned words are removed only when their repair is complete, so only when their speaker has
   said a real word in their place. A word that a `filler` names isn't one. One speaker's repair never
   removes another's words, and is never completed by them.
3. A removal that contains a negative or a number is always listed for review.
4. The verbatim edition has every word, and is the same whatever is decided.
5. A suggestion changes an edition only when a `drop` accepts it, and a listed doubling is never
   suggested.
6. Apart from the labels as printed and the columns in the review, a transcript gives the same
   editions and review however its timestamps are written, and with none.
7. No edition is made from a transcript with an unclear line, as README.md defines that.
8. Every remark in a label is in every edition, once and in order.
9. A kept word is in every edition. A keep or a drop acts only on the words that it quotes, and a
   `filler` removes no word that it doesn't quote.
10. If any decision is refused, no edition or review is printed or saved.
11. Removing a filler after a `+` never puts a stop, a colon or a semicolon on the abandoned words, or
    on a note after them.
12. Tidying never makes a range that the transcript doesn't have. Where only a dash is left between two
    numbers, and a removed word or a `+` was there too, the dash gets a space after it. So
    `1952–[1953 + 1954]` gives `1952– 1954`, and `[1952—+1953]` has the space even in the verbatim edition.
13. `write` never lets anyone read a file who couldn't read the one that it replaces.
14. An edition is never left beside another run's review.

## Other rules
Reading:
- A filler holds only words and notes, and has to close in its own paragraph.
- A stray `+`, `]` or `}`, a second `+`, or a `+` with nothing before it stops the run, with no output.
- A bad mark is reported before any unclear line or decision. Of several unclear lines, the first is
  reported.
- A bracket with no marks inside is a note, even `[the the]`. A note that touches a word, as in
  `walk[ed]`, is part of that word.
- A mark parts two words, unless the second is an ending that begins with a hyphen or an apostrophe,
  as in `[Tom + John]'s`.
- A remark before a name is set aside whatever follows, so `(laughing) van Dyke:` is no more a label
  than `van Dyke:` is. A round one ends at the `)` that matches its first `(`.
- An invisible character in a label, such as the byte-order mark of a second file, counts for nothing.
- A point, a hyphen or an en dash is part of the figure after it, as in `.22` and `–5`, unless it
  directly follows a word, a `]` or a `}`.
- A cut-off word may also end in a Unicode hyphen or a non-breaking one.
- A whole word, which a repair needs, has a letter or a figure outside its notes, and no hyphen after
  the last of them. So `dro-[coughs]` and `*` complete nothing, and nor does `um[sighs]`.
- "ER", "mm" and "err" are spelled like hesitations, so `[cm + mm]` is unfinished.
- A dash isn't directly after a word if a space, a mark or other punctuation comes between, so
  `[a + b —]` and both repairs of `[a + [b + c]—]` are complete.
- Each speaker's `)` closes their own latest open `(`, even in an earlier turn. In `[a + ([b + c])]`,
  the inner repair is complete and the outer one isn't.
- A line ends at LF, CR LF, CR, a vertical tab, a page break that's not beside another ending, or one
  of Unicode's own line endings. Each counts as a line in the review, and is printed as LF.
- Runs of spaces, and of blank lines, shrink to one.

The light edition:
- A repair only repeats itself if its abandoned speech is one or more tries at the beginning of its
  replacement, as in `[I, I was, I + I was]`. Each try goes on for as long as it can, and a cut-off
  word is a try at any word that begins so. Inner repairs are tidied first.
- Fillers are left out of that comparison. One that isn't a hesitation stays, even before the `+`.

Mending:
- The dash at a break has a space after it. There's no dash if the transcriber's punctuation or a
  cut-off word already shows the break. But where rule 11 holds a stop back, a comma, a semicolon or a
  colon gives way to the dash, and the next word gets the capital that it would have had.
  `[She left, + {um.} she stayed]` keeps its comma, since that stop wouldn't have moved anyway.
- A gap keeps a line break that was in it. After a dash it closes up, as in `cold—wet`, unless that
  would break rule 12.
- Abandoned words take their punctuation with them. Double quotes and parentheses stay in pairs,
  unless a pair is inside its own kind, which looks like the mark that `["Go + "Stay]."` says again.
  A single quote that touches a removed word may go with it, since it might be an apostrophe.
- A filler's punctuation may move to the word before it.
  - What follows its `}` is the sentence's, and moves. A dash or an ellipsis replaces a comma there.
  - From inside the braces only a stop, a colon or a semicolon moves, and `?` or `!` becomes a full
    stop. Such a stop doesn't move onto a word such as "the" or "and". Nor does it move if the first
    word after the fillers is in lower case, unless the very next word, which may be a filler too, has
    a capital.
  - No stop moves if only notes are left before it in its sentence, so `[nods] {Mm.}` gives `[nods]`.
    For this, each turn or paragraph begins a sentence, unless it's rejoined.
- After an escaped colon, a removal leaves no punctuation but a `?`, a `!`, a quote or a parenthesis.
- A pair of commas around a filler goes, unless the words beside it suggest a new clause, a list, an
  aside, a name or a number. This is a guess from word lists.
- A word that now begins a sentence gets a capital. After a restart in mid-sentence, only a common
  word such as "We" loses one, since any other might be a name.
- A turn with nothing left in it goes, and a sentence that it interrupted is rejoined under its first
  label, even one with a remark. A label that's used once and has a lower-case word stays, since it might be speech.
  No sentence is rejoined across it, and whoever speaks next gets their own label.

Review:
- A removal is a run of removed words in one paragraph. It's listed even if the replacement repeats
  the negative or the number.
- Numbers include figures, number words, ordinals, Roman numerals of two letters or more, and words
  such as "half", "twice", "fiver", "tuppenny", "ha'penny" and "WWII", also with an ending, as in
  "fifties", "sixpences" and an ordinal's "-ly". Negatives include "hardly", "without", "naebody",
  "uh-uh" and "unh-uh", but no word with a negative prefix other than "non-", so not "unhappy".
- A word that's cut off by a hyphen, an apostrophe or a dash directly after it counts if its three or
  more letters could begin a negative, or a number with or without its ending, as `fourpe-` and `nev—`
  could. It also counts by its last part, as `f-fif-` does.
- A word counts even if it's drawn out, as in "nooo", or has a note on it, as in `not[laughs]`.
- Each label begins a turn, even the same speaker's, and the turn runs to the next label. Whatever
  comes before the first label is a turn too, of a speaker of its own.
- Any question mark after a label makes the next speaker's turn an answer, even a transcriber's `[?]`.
- The suggestions are hesitations, cut-off words, and up to six words said twice in one sentence.
- In a `--spare` file, `#` begins a comment, and a line that isn't a doubling is refused.

Decisions:
- A verb is in lower case. A line may be indented, even a comment.
- A quote has every word from its first to its last, including fillers, abandoned words and notes.
  All of those are named by the decision, and are a suggestion's words.
- Marks count as punctuation in a quote, and so does a hyphen, an apostrophe or a sign at either end
  of a word. What's inside a word has to match, so neither `were` nor `we re` fits "we're".
- If a line has several `<<`, as a transcript's own words may, the first quote that fits is taken.
- A repetition may be dropped even if its second saying has no whole word, as in `wen- wen-`.
- Neither a drop nor a `filler` lets the light edition tidy a repair around it. With "um" gone,
  `[I + um I]` gives `I— I`, where `[I + {um} I]` gives `I`.
- A dropped hesitation's punctuation is the sentence's, as in `{um}?`. If both sayings of `um um`
  are dropped, both go as hesitations.
- The whole word after a dropped cut-off word is judged as a replacement's is, so it isn't a filler,
  has no dash directly after it, and isn't in round brackets that open after the cut-off word. It
  mustn't be dropped itself or named by a `filler`, and can't be one that a decision brings back.
- A `filler` is mended as if its braces closed after its last word that isn't a note or in braces
  already, so `Oh, I don't know.` as `{Oh, I don't know}.` is. Where two overlap, the punctuation after
  the last word of each is the sentence's.
- A `filler` doesn't bring back a word that the light edition already loses in a repair, as the first
  "like" of `[like I + like I]`, though braces would.
- A note or a word in braces that a `filler` names still clashes with a keep or a drop, and a
  suggestion that holds it, as `the {um} the` does, is no longer listed.

Saving:
- A `write` that's stopped may leave hidden files, such as `.mill.light~`, which is empty and has the
  missing edition's permissions. The next `write` uses them, and removes them.
- If an edition's name is a link to a file in the folder, the link is replaced by a file with mode 600.
