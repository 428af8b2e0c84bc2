# cleanread

cleanread is a command that makes an oral history transcript readable. The transcriber marks each false
start, filler and self-correction. From those marks, cleanread writes a verbatim edition, a lightly
tidied one and a fluent one, and lists what an editor should check before trusting them.

## An example

Run these commands from the project's root. The first builds the program as tmp/main, which you can
later copy onto your PATH as `cleanread`.

    stet build

**1. Mark the transcript.** This is examples/mill.txt. Its fillers are in braces. Each *repair* is in
square brackets, with a plus between the words that the speaker abandoned and their replacement.

    INTERVIEWER: When did you start at the mill?
    ANN: {Um,} [I + I] started in [1952, + {sorry,} 1953]. It was, {uh,} cold, {you know}.
    [[We + we] didn't + we hardly] had shoes. Mother had had the the same job. [She wove +
    INTERVIEWER: At the same mill?
    ANN: she spun] cotton there for years.

**2. Read its review.**

    tmp/main review examples/mill.txt

Each line gives a line and a column in the transcript, and shows the words between `<<` and `>>`.

    Removals with a negative or a number (2)
      2:32: the fluent edition drops a number: Um, I I started in <<1952, sorry,>> 1953. It was, uh, cold,
      2:77: the fluent edition drops a negative: 1953. It was, uh, cold, <<you know. We we didn't>> we hardly had shoes. Mother

    Lost answers (0)

    Unfinished repairs (0)

    Possible stumbles with no marks (1)
      3:58: repetition: had shoes. Mother had had <<the the>> same job. She wove

**3. Write down your decisions.** This is examples/mill-decisions.txt. It keeps Ann's correction of the
year, and accepts the suggestion that "the the" is a stumble, by pasting in that line of the review.

    keep 2:32 <<1952, sorry>>
    drop 3:58: repetition: had shoes. Mother had had <<the the>> same job. She wove

**4. Save the editions.**

    tmp/main write examples/mill.txt --decisions examples/mill-decisions.txt --out editions

The **verbatim** edition, editions/mill.verbatim.txt, has every word, with a dash where the speaker
broke off.

    INTERVIEWER: When did you start at the mill?
    ANN: Um, I— I started in 1952, sorry, 1953. It was, uh, cold, you know.
    We— we didn't— we hardly had shoes. Mother had had the the same job. She wove—
    INTERVIEWER: At the same mill?
    ANN: she spun cotton there for years.

The **light** edition, editions/mill.light.txt, drops hesitations such as "um", and abandoned words that
the replacement says again.

    INTERVIEWER: When did you start at the mill?
    ANN: I started in 1952, sorry, 1953. It was cold, you know.
    We didn't— we hardly had shoes. Mother had had the same job. She wove—
    INTERVIEWER: At the same mill?
    ANN: she spun cotton there for years.

The **fluent** edition, editions/mill.fluent.txt, drops every filler, and the abandoned words of every
complete repair, unless you've decided to keep them.

    INTERVIEWER: When did you start at the mill?
    ANN: I started in 1952, sorry, 1953. It was cold.
    We hardly had shoes. Mother had had the same job.
    INTERVIEWER: At the same mill?
    ANN: She spun cotton there for years.

Beside them, editions/mill.review.txt lists what's still to check, which here is the removed "didn't".

## The commands

| Command | What it does |
|-|-|
| `cleanread verbatim FILE`, or `light` or `fluent` | It prints that edition. |
| `cleanread review FILE` | It prints the review. |
| `cleanread write FILE --out FOLDER` | It saves all three editions and the review. |

Every command takes `--decisions FILE`, and all but `write` read standard input if no transcript is named.
An edition goes to standard output, after its risky removals, lost answers and unfinished repairs have
gone to standard error. `write` replaces the files of an earlier run, and each keeps its permissions. It
never replaces a file that it reads.

The exit code is 1 for a mark that makes no sense or an unclear line, 2 for a wrong command line,
input that can't be read or a decision that's refused, and 3 if output couldn't be written.

## The marks

| Write | For |
|-|-|
| `ANN:` or `00:12:01 ANN:` at the start of a line | a speaker's turn (see Labels) |
| `[we went + we drove]` | a repair: the abandoned words, a plus, and their replacement |
| `{um}`, `{you know}` | a filler |
| `[laughs]` | a note, which every edition keeps unless it touches a removed word |
| `wen-` | a word that was cut off |
| `\[ \] \{ \} \+ \: \\` | that character itself |

A repair is of whole words, so write `[twenty-two + twenty-three]`, and not `twenty-[two + three]`.
Repairs can nest and can hold fillers. If someone interrupts, leave the repair open, and finish it
in a later turn of the same speaker.

## How an edition is tidied

A repair is complete once it's closed and its replacement has a whole word, by the same speaker,
that isn't a filler or abandoned in its turn. Until then it removes nothing, and is listed for
review, as `[we went +]` is. None of these is a whole word:
- a cut-off word, or one that's directly followed, inside the repair, by `--`, `–` or `—`
- a word in round brackets that open and close within the replacement, as in `[Leeds + (inaudible)]`
- a hesitation such as "um", even with no braces

A filler's stop moves to the word before it, but never back across a `+` to the abandoned words, so
`[He hit me, + {um.} He shouted]` is `He hit me— He shouted` in the light edition. Tidying never makes
a range: `1952—{um,} 1953` gives `1952— 1953`.

The commas and capitals around a removal are guesses, which can be wrong and aren't listed for
review. `bread, {um,} butter` loses both of its commas, but `bread, {um} butter` keeps its comma.

## The review

The review has four lists. The first has the *risky removals*, which are those that hold a negative or a
number. The others have the lost answers, the unfinished repairs, and *suggestions* of stumbles that
have no marks.

Negatives and numbers are found by lists of words. No list is complete, so **a rare spelling can be
missed.** `{Uh-uh.}` is a negative, but `{Uh uh.}` with a space is two hesitations, and isn't listed
as one.

A turn is an **answer** if the turn before it is another speaker's and has a question mark. If a
tidied edition removes all of its words, notes aside, each removal in it is listed with "drops an
answer", as `{Mm-hm.}` is after "Did you like her?".

"Had had" and some other usual doublings are never suggested. To spare more, give `review` or `write`
the option `--spare FILE`, with one doubling on each line, such as `Wagga Wagga`.

## Decisions

To act on the review without touching the transcript, give any command `--decisions FILE`, with one
decision on each line, in any order. Blank lines, and lines that begin with `#`, are skipped.

A decision has a verb, its first word's line and column, and words between `<<` and `>>`. Whatever
else follows the place is ignored, so you can paste a line of the review after the verb. It fits if
those are the transcript's next words from that place, within one paragraph, ignoring capitals,
spacing and the punctuation around words.

**`keep`** may name any words, even part of a removal. They stay in both tidied editions, and are
printed as any word that stays. That changes neither which other words go, nor which repairs are
complete. A suggestion whose words are all kept is no longer listed.

**`drop`** accepts a suggestion, which is then no longer listed, and needs just its place and its
words. Neither other decisions nor `--spare` change what counts as a suggestion for this.
- A hesitation goes from both tidied editions, as if it were in braces.
- A cut-off word goes from both, as if abandoned. Its drop is refused unless a whole word that the
  fluent edition keeps follows in its sentence.
- Of a repetition, the first saying goes. The light edition leaves it if it keeps other speech or a
  filler inside the repetition, as in `we, {you know,} we`.

**`filler`** says that any words are a filler that the transcriber missed. They needn't be in the
review, and two fillers may overlap. If a transcript begins `ANN: It was, you know, cold.`, you can write
`filler 1:14 <<you know>>`.
- They go from the fluent edition as if they were in braces, and the punctuation after the last of
  them is the sentence's. So with "like" named, `Was it far, like?` gives `Was it far?`
- It takes only their hesitations out of the light edition.
- A note among them stays, and naming a word that's already in braces changes no edition.
- A suggestion is no longer listed if a filler names any of its words.
- A filler can't replace anything. With "you know" named, `[Leeds + you know]` is an unfinished
  repair, so "Leeds" stays and the repair is listed. Nor can it be the whole word that a cut-off
  word's drop needs.

The review and standard error list what's removed once the decisions are applied. The verbatim
edition never changes.

A malformed line, a decision that doesn't fit, a drop of what isn't suggested, and a word that's named
by two of `keep`, `drop` and `filler` are refused. Nothing is then printed or saved, but for a message
with `FILE:LINE` for every such decision.

## Labels

No rule can tell every label from speech, so this is exactly what counts as one. **Any other line is
taken as more words of the speaker before,** whose repairs can remove them or be completed by them.

A label runs from the start of a line to the first colon that's followed by white space or ends the
line. Apart from any timestamps and remarks, it has to be a name.

- A **name** is one to four words, with at least one letter or digit, and with none of
  `[ ] { } + \ : ; ? ! " “ ”`. If it has several words, the first can't begin in lower case.
- A **timestamp** is two or three groups of digits joined by colons, and may end in a dot and more
  digits: `12:04`, `0:12:04`, `00:12:04.5`. It goes before the name or after it, on either side of a
  remark. It's either bare, and set off by white space, or alone in round or square brackets, with
  no spaces inside them.
- A **remark** is in brackets, and has none of `[ ] { } + \` inside. There can be one before the
  name, in square or round brackets. After the name there can be one in square brackets, one in round
  ones, or both in that order. That round one runs from the name's first `(` to the `)` that ends the
  label.

Labels are the same speaker if their names differ only in capitals. So `BOB:`, `00:12:04 BOB:`,
`(12:04) Bob:`, `BOB [0:12:04]:`, `(laughing) BOB:` and `12:04 BOB (laughing):` are all Bob. A timestamp
is printed as it was written, and goes only when its label goes. It's never listed as a removed number.

A label with a remark is printed in every edition, alone on its line if nothing is left of its turn.
No sentence is rejoined across it, and its own turn is never joined to an earlier one. A timestamp
isn't a remark.

These are speech: `10:30 or so`, `10:30: we left`, `At 10:30 he said: go`, `van Dyke: Yes` and
`BOB:Yes`. So is a bare time after a label's colon. These are labels, even on a line that was only
wrapped: `Mother said:`, `10:30 sharp:` and `It was 10:30:`. To keep one as speech, end it with `\:`.

A line is **unclear** if it has no label, begins inside a repair of the speaker before that's later
closed, and has a colon before its first mark of a repair or a filler. A colon doesn't count if it's
escaped, in a note, or between two digits. An unclear line stops every command, with no output, and
the message gives the colon's line and column. Write a label there, or `\:` if it's speech. **A missed
label with no such colon still goes unnoticed,** as `BOB - When?` does.

## Known limits

These can mislead a reader or lose work. None gives a warning, apart from the refused decisions at the end.

Words and speakers:
- Labels that differ only in a remark, such as `SMITH (Mr):` and `SMITH (Mrs):`, are one speaker, so his
  repair can remove her words. So can a repair around a missed label with no colon. A no-break space
  beside a remark can make one speaker into two.
- `<inaudible>`, `xxx` or a bare timestamp completes a repair, so `[Leeds + xxx]` loses "Leeds".
- A note with a plus in it is a repair, so `[laughs + coughs]` gives the word "coughs". Write `\+`.
- A removed question isn't listed, so its answer may seem to answer an earlier one.
- A lost answer isn't listed if another turn came after the question, or if anything but a note is
  left in its turn, even `(nods)`.
- An emptied turn keeps its label if a blank line follows the label, and the sentence that it
  interrupted isn't rejoined. With a blank line between each of `ANN:`, `We went`, `BOB:`, `{Mm.}`,
  `ANN:` and `to Leeds.`, both tidied editions keep a bare `BOB:`, and leave Ann's sentence in two turns.
- Some stumbles are never suggested, such as `wan- to`, `wen-- went` and "mm". The dialect `'er` is
  taken for a hesitation.

Punctuation:
- An en dash before a currency sign isn't read as a minus, so `{Um,} –£50` gives `£50`, and
  `[–£50 + £50]` leaves the dash behind. Write `-£50`.
- In every edition, a dash that begins a turn joins what follows, so `– 10 degrees` becomes
  `–10 degrees`. The dashes of a list move to the line above, and `the .com` becomes `the.com`.
- A filler's stop can finish what was broken off, unless a `+` comes between, so `He hit me— {um}.` gives
  `He hit me.` It's lost before a word in lower case, and in `I got an A, {you know.} We left.`
- A filler's stop before the `+` finishes the abandoned words, so `[He hit me, {um.} + He shouted]` gives
  `He hit me. He shouted` in the light edition.
- A question can become a statement, as `You took it, {right?}` does. A statement can become a
  question, as `It was cold, you know?` does if a `filler` names "you know".
- A list can lose a comma, and a single quote can be lost or left alone, as by `{‘Course,}`.

Files:
- Only the last `--decisions` counts, and only the first decision on a line.
- `write` leaves out a transcript's extension, so a.txt and a.md replace each other's editions, as do
  `Smith 1987.03.01` and `Smith 1987.03.02`.

Decisions that fit are refused in two rare cases. Each exits with 2, so nothing is lost:
- A pasted line of the review can be refused if the transcript has `>>` just after the quoted words. With
  `B: er… (>>!`, the decision `drop 1:4: hesitation: <<er…>> (>>!` is said to match no suggestion.
- A quote can fail to fit a word in Greek capitals. With `A: {5 ΟΔΟΣ...then} x`, the decision
  `keep 1:5 <<5 ΟΔΟΣ...then>>` is said not to have the transcript's next words.

## What's proved, and what's tested

The compiler proves some rules for every transcript. Chiefly, an edition has the letters of just the
words that weren't removed, in order and under their own speakers, and every removed word that the
program takes for a negative or a number is listed. Recognizing labels, marks and words is only tested,
on examples and generated transcripts, and so is mending the punctuation and the capitals.

Run the proofs with `stet prove --thorough`, and the tests with `stet test --thorough --scripts`.

### The limits of every proof

- **No proof says that anything is recognized correctly.** The rules below use these terms for whatever
  the program takes them to be, and that is only tested:
  - which lines are labels, whose they are, and whether they have a remark
  - where a word or a line ends
  - what the marks make into fillers, notes and repairs
  - what counts as a whole word, the same word, a hesitation, a negative, a number or an answer
- **In reading and printing, the proofs follow only *letters*,** which here are all characters but white
  space, punctuation and marks. So punctuation is only tested, even a word's apostrophe, or a number's
  point, sign or dash. So are the spaces between words, and the line breaks.
- **The proofs hold for runs that finish,** and don't rule out a crash.

### Reading a transcript

This is proved:
- The labels and words that are read have the transcript's letters, each once and in order.
- Each word belongs to the speaker of the label above it.
- Two labels are one speaker just if their names match.

It's only tested that the whole of each file is read, and that an unclear line is refused.

### Removing words

This is proved of what the marks remove, before any decisions:
- A word is removed only if it's a filler, or its own speaker abandoned it in a repair that's
  complete. The last thing that each speaker says, apart from fillers, always stays.
- The verbatim edition removes nothing, and the fluent one removes all that those rules allow.
- The light edition removes just the hesitations that are in braces, and the abandoned speech of
  complete repairs that only repeat themselves, as NOTES.md defines that.
- If the light edition removes a word that's not a filler or cut off, it keeps a later copy of that
  word by the same speaker.

### Applying decisions

This is proved, once the words that each decision quotes have been found:
- The verbatim edition is the same whatever is decided.
- The words that a `keep` quotes are in every edition.
- A `drop` is accepted only if it quotes just the words of a suggestion.
- Of the words that a `filler` quotes, the fluent edition loses all but the notes, which stay. The
  light edition loses the hesitations, and no other word that the marks would leave.
- A word that the marks would leave goes only if a `drop` or a `filler` quotes it.
- A word that no decision quotes stays or goes by the marks alone, unless a `filler` leaves its repair
  unfinished. If it's not in braces, it goes only if its speaker replaced it with a whole word that no
  `filler` quotes.
- Nothing is printed or saved if a decision is malformed or doesn't fit, if a `drop` is of no
  suggestion, or if decisions with different verbs quote one word.

These are only tested:
- reading the file's lines, and finding the words that each one quotes
- that good decisions are accepted, when a cut-off word's drop is refused, and the messages
- which of a suggestion's words a `drop` removes from each edition
- that a `filler` is mended as braces are
- which words come back to the light edition when a repair is left unfinished
- which suggestions are no longer listed

### Printing an edition

This is proved:
- An edition has the letters of exactly the words that weren't removed, each once and in order. Its
  only other letters are those of the transcript's labels.
- At most one letter of a word changes, and only in its case.
- The nearest label above each word is its own speaker's.
- Every label with a remark is in every edition, once and in order.

That no letter slips in among the mended punctuation is checked on every word as it's printed, and
a failure would stop the run.

These are only tested:
- which words get capitals, and where a filler's stop goes
- that no two words run together, and that tidying makes no range
- that a label begins its line, and that no sentence is rejoined across a remark

### Listing what to review

This is proved of what's removed once the decisions are applied:
- Every removed negative or number is inside a listed removal, whose line gives its place and its
  edition, and quotes its words. A label doesn't count as words here, so nothing is listed when one goes
  with its turn.
- If an edition leaves nothing but notes of an answer, each of that answer's removed words is inside a
  listed removal too.
- No listed removal has a word that stays.
- An edition is printed only after its listed removals have been written to standard error. If
  `review` succeeds, it has printed those of both tidied editions, and `write` saves them before it
  saves any edition. There's no other way to print or save an edition.

These are only tested:
- counting lines and columns
- closing up white space, and replacing control characters, in a quote
- that no other turn is listed as a lost answer
- the suggestions, the sparing of doublings, and the list of unfinished repairs

### Saving files

These are only tested:
- that `write` saves all three editions, in the right folder and under the right names
- that it never replaces the transcript, or another file that it reads
- that each file keeps its mode and group, even if a run is stopped and another finishes the job
- that a crash never leaves an edition beside another run's review

### What the tests try

Besides examples that are written by hand, the tests try these:
- Generated conversations, in which three speakers cut in on each other's repairs, are compared with a
  model, with and without generated decisions. That covers every word and remark of all three editions,
  the risky removals and the lost answers. Their fluent editions with `filler` decisions are also
  compared with those that braces give.
- Generated conversations with timestamps in every form have to give each turn to its own speaker. Apart
  from the labels and the columns, their editions and review have to be the same as with no timestamps.
- Generated lines, with colons of every kind, have to be refused just if one is unclear.
- A script runs a million words, which take about 2 seconds and 550 MB for an edition, or 4 seconds and
  700 MB with 400,000 decisions.
