# cleanread

Reads an oral history transcript whose false starts, fillers and self-corrections are marked, and
makes a verbatim, a lightly tidied and a fluent edition of it, with a list of what to review.

Build it with `stet build`, which writes tmp/main, and copy that onto your PATH as `cleanread`.

    cleanread fluent examples/mill.txt                 # or verbatim, or light
    cleanread review examples/mill.txt
    cleanread write examples/mill.txt --out editions   # saves all four
    cleanread fluent mill.txt --decisions second.txt   # any command takes an editor's decisions

All but `write` read standard input if there's no file. An edition goes to standard output, after its
risky removals, lost answers and unfinished repairs have gone to standard error. `write` saves
mill.verbatim.txt, mill.light.txt, mill.fluent.txt and mill.review.txt. It replaces earlier ones, and
each keeps its permissions. It never replaces a file that it reads.

The exit code is 1 for a mark that makes no sense or an unclear line, 2 for a wrong command line,
input that can't be read or a decision that's refused, and 3 if output couldn't be written.

## The marks

| Write | For |
|-|-|
| `ANN:` or `00:12:01 ANN:` at the start of a line | a speaker's turn (see Labels) |
| `[we went + we drove]` | a repair: the abandoned words, a plus, and their replacement |
| `{um}`, `{you know}` | a filler |
| `[laughs]` | a note, which every edition keeps unless it touches a removed word |
| `wen-` | a word that was cut off |
| `\[ \] \{ \} \+ \: \\` | that character itself |

A repair is of whole words, so write `[twenty-two + twenty-three]`, and not `twenty-[two + three]`.
Repairs can nest and can hold fillers. If someone interrupts, leave the repair open, and finish it
in a later turn of the same speaker. This is examples/mill.txt:

    INTERVIEWER: When did you start at the mill?
    ANN: {Um,} [I + I] started in [1952, + {sorry,} 1953]. It was, {uh,} cold, {you know}.
    [[We + we] didn't + we hardly] had shoes. Mother had had the the same job. [She wove +
    INTERVIEWER: At the same mill?
    ANN: she spun] cotton there for years.

## Labels

No rule can tell every label from speech, so this is exactly what counts as one. **Any other line is
taken as more words of the speaker before,** whose repairs can remove them or be completed by them.

A label runs from the start of a line to the first colon that's followed by white space or ends the
line. Apart from any timestamps and remarks, it has to be a name.

- A **name** is one to four words, with at least one letter or digit, and with none of
  `[ ] { } + \ : ; ? ! " “ ”`. If it has several words, the first can't begin in lower case.
- A **timestamp** is two or three groups of digits joined by colons, and may end in a dot and more
  digits: `12:04`, `0:12:04`, `00:12:04.5`. It goes before the name or after it, on either side of a
  remark. It's either bare, and set off by white space, or alone in round or square brackets, with
  no spaces inside them.
- A **remark** is in brackets, and has none of `[ ] { } + \` inside. There can be one before the
  name, in square or round brackets. After the name there can be one in square brackets, one in round
  ones, or both in that order. That round one runs from the name's first `(` to the `)` that ends the
  label.

Labels are the same speaker if their names differ only in capitals. So `BOB:`, `00:12:04 BOB:`,
`(12:04) Bob:`, `BOB [0:12:04]:`, `(laughing) BOB:` and `12:04 BOB (laughing):` are all Bob. A timestamp
is printed as it was written, and goes only when its label goes. It's never listed as a removed number.

A label with a remark is printed in every edition, alone on its line if nothing is left of its turn.
No sentence is rejoined across it, and its own turn is never joined to an earlier one. A timestamp
isn't a remark.

These are speech: `10:30 or so`, `10:30: we left`, `At 10:30 he said: go`, `van Dyke: Yes` and
`BOB:Yes`. So is a bare time after a label's colon. These are labels, even on a line that was only
wrapped: `Mother said:`, `10:30 sharp:` and `It was 10:30:`. To keep one as speech, end it with `\:`.

A line is **unclear** if it has no label, begins inside a repair of the speaker before that's later
closed, and has a colon before its first mark of a repair or a filler. A colon doesn't count if it's
escaped, in a note, or between two digits. An unclear line stops every command, with no output, and
the message gives the colon's line and column. Write a label there, or `\:` if it's speech. **A missed
label with no such colon still goes unnoticed,** as `BOB - When?` does.

## The editions

**Verbatim** has every word, with a dash where the speaker broke off.

    INTERVIEWER: When did you start at the mill?
    ANN: Um, I— I started in 1952, sorry, 1953. It was, uh, cold, you know.
    We— we didn't— we hardly had shoes. Mother had had the the same job. She wove—
    INTERVIEWER: At the same mill?
    ANN: she spun cotton there for years.

**Light** drops hesitations such as "um", and abandoned words that the replacement says again.

    INTERVIEWER: When did you start at the mill?
    ANN: I started in 1952, sorry, 1953. It was cold, you know.
    We didn't— we hardly had shoes. Mother had had the the same job. She wove—
    INTERVIEWER: At the same mill?
    ANN: she spun cotton there for years.

**Fluent** drops every filler, and the abandoned words of every complete repair.

    INTERVIEWER: When did you start at the mill?
    ANN: I started in 1953. It was cold.
    We hardly had shoes. Mother had had the the same job.
    INTERVIEWER: At the same mill?
    ANN: She spun cotton there for years.

A repair is complete once it's closed and its replacement has a whole word, by the same speaker,
that isn't a filler or abandoned in its turn. Until then it removes nothing, and is listed for
review, as `[we went +]` is. None of these is a whole word:
- a cut-off word, or one that's directly followed, inside the repair, by `--`, `–` or `—`
- a word in round brackets that open and close within the replacement, as in `[Leeds + (inaudible)]`
- a hesitation such as "um", even with no braces

A filler's stop moves to the word before it, but never back across a `+` to the abandoned words, so
`[He hit me, + {um.} He shouted]` is `He hit me— He shouted` in the light edition. Tidying never makes
a range: `1952—{um,} 1953` gives `1952— 1953`.

The commas and capitals around a removal are guesses, which can be wrong and aren't listed for
review. `bread, {um,} butter` loses both of its commas, but `bread, {um} butter` keeps its comma.

## The review

Each line gives a line and column in the transcript.

    Removals with a negative or a number (2)
      2:32: the fluent edition drops a number: Um, I I started in <<1952, sorry,>> 1953. It was, uh, cold,
      2:77: the fluent edition drops a negative: 1953. It was, uh, cold, <<you know. We we didn't>> we hardly had shoes. Mother

    Lost answers (0)

    Unfinished repairs (0)

    Possible stumbles with no marks (1)
      3:58: repetition: had shoes. Mother had had <<the the>> same job. She wove

Negatives and numbers are found by lists of words. No list is complete, so **a rare spelling can be
missed.** `{Uh-uh.}` is a negative, but `{Uh uh.}` with a space is two hesitations, and isn't listed
as one.

A turn is an **answer** if the turn before it is another speaker's and has a question mark. If a
tidied edition removes all of its words, notes aside, each removal in it is listed with "drops an
answer", as `{Mm-hm.}` is after "Did you like her?".

"Had had" and some other usual doublings are never suggested. To spare more, give `review` or `write`
the option `--spare FILE`, with one doubling on each line, such as `Wagga Wagga`.

## Decisions

To act on the review without touching the transcript, give any command `--decisions FILE`, with one
decision on each line, in any order. Blank lines, and lines that begin with `#`, are skipped.

    keep 2:32 <<1952, sorry>>
    drop 3:58: repetition: had shoes. Mother had had <<the the>> same job. She wove
    filler 7:14 <<you know>>

A decision has a verb, its first word's line and column, and words between `<<` and `>>`. Whatever
else follows the place is ignored, so you can paste a line of the review after the verb. It fits if
those are the transcript's next words from that place, within one paragraph, ignoring capitals,
spacing and the punctuation around words.

**`keep`** may name any words, even part of a removal. They stay in both tidied editions, and are
printed as any word that stays. That changes neither which other words go, nor which repairs are
complete. A suggestion whose words are all kept is no longer listed.

**`drop`** accepts a suggestion, which is then no longer listed, and needs just its place and its
words. Neither other decisions nor `--spare` change what counts as a suggestion for this.
- A hesitation goes from both tidied editions, as if it were in braces.
- A cut-off word goes from both, as if abandoned. Its drop is refused unless a whole word that the
  fluent edition keeps follows in its sentence.
- Of a repetition, the first saying goes. The light edition leaves it if it keeps other speech or a
  filler inside the repetition, as in `we, {you know,} we`.

**`filler`** says that any words are a filler that the transcriber missed. They needn't be in the
review, and two fillers may overlap.
- They go from the fluent edition as if they were in braces, and the punctuation after the last of
  them is the sentence's. So with "like" named, `Was it far, like?` gives `Was it far?`
- It takes only their hesitations out of the light edition.
- A note among them stays, and naming a word that's already in braces changes no edition.
- A suggestion is no longer listed if a filler names any of its words.
- A filler can't replace anything. With "you know" named, `[Leeds + you know]` is an unfinished
  repair, so "Leeds" stays and the repair is listed. Nor can it be the whole word that a cut-off
  word's drop needs.

The review and standard error list what's removed once the decisions are applied. The verbatim
edition never changes.

A malformed line, a decision that doesn't fit, a drop of what isn't suggested, and a word that's named
by two of `keep`, `drop` and `filler` are refused. Nothing is then printed or saved, but for a message
with `FILE:LINE` for every such decision.

## Known limits

These can mislead a reader or lose work, and give no warning. REVIEWS.md has fuller examples.

Words and speakers:
- Labels that differ only in a remark, such as `SMITH (Mr):` and `SMITH (Mrs):`, are one speaker, so his
  repair can remove her words. So can a repair around a missed label with no colon. A no-break space
  beside a remark can make one speaker into two.
- `<inaudible>`, `xxx` or a bare timestamp completes a repair, so `[Leeds + xxx]` loses "Leeds".
- A note with a plus in it is a repair, so `[laughs + coughs]` gives the word "coughs". Write `\+`.
- A removed question isn't listed, so its answer may seem to answer an earlier one.
- A lost answer isn't listed if another turn came after the question, or if anything but a note is
  left in its turn, even `(nods)`.
- Some stumbles are never suggested, such as `wan- to`, `wen-- went` and "mm". The dialect `'er` is
  taken for a hesitation.

Punctuation:
- An en dash before a currency sign isn't read as a minus, so `{Um,} –£50` gives `£50`, and
  `[–£50 + £50]` leaves the dash behind. Write `-£50`.
- In every edition, a dash that begins a turn joins what follows, so `– 10 degrees` becomes
  `–10 degrees`. The dashes of a list move to the line above, and `the .com` becomes `the.com`.
- A filler's stop can finish what was broken off, unless a `+` comes between, so `He hit me— {um}.` gives
  `He hit me.` It's lost before a word in lower case, and in `I got an A, {you know.} We left.`
- A question can become a statement, as `You took it, {right?}` does. A statement can become a
  question, as `It was cold, you know?` does if a `filler` names "you know".
- A list can lose a comma, and a single quote can be lost or left alone, as by `{‘Course,}`.

Files:
- Only the last `--decisions` counts, and only the first decision on a line.
- `write` leaves out a transcript's extension, so a.txt and a.md replace each other's editions, as do
  `Smith 1987.03.01` and `Smith 1987.03.02`.

## What's proved, and what's tested

The proofs follow a transcript from its text to what's printed or saved. All of them have these limits:
- **They don't say that anything is recognized correctly.** It's only tested which lines are labels,
  whose they are and whether they have a remark; where a word or a line ends; what the marks make into
  fillers, notes and repairs; and what counts as a whole word, the same word, a hesitation, a negative,
  a number or an answer. The rules below use those terms for whatever the program takes them to be.
- **In reading and printing they follow only *letters*,** which here are all characters but white
  space, punctuation and marks. So punctuation is only tested, even a word's apostrophe, or a number's
  point, sign or dash. So are the spaces between words, and the line breaks.
- They hold for runs that finish, and don't rule out a crash.

**Reading.** Proved:
- The labels and words that are read have the transcript's letters, each once and in order.
- Each word belongs to the speaker of the label above it.
- Two labels are one speaker just if their names match.

Only tested: that the whole of each file is read, and that an unclear line is refused.

**Removing.** Proved, of what the marks remove before any decisions:
- A word is removed only if it's a filler, or its own speaker abandoned it in a repair that's
  complete. The last thing that each speaker says, apart from fillers, always stays.
- The verbatim edition removes nothing, and the fluent one removes all that those rules allow.
- The light edition removes just the hesitations that are in braces, and the abandoned speech of
  complete repairs that only repeat themselves, as NOTES.md defines that.
- If the light edition removes a word that's not a filler or cut off, it keeps a later copy of that
  word by the same speaker.

**Decisions.** Reading the file's lines, and finding the words that each one quotes, are only tested.
From there on, this is proved:
- The verbatim edition is the same whatever is decided.
- The words that a `keep` quotes are in every edition.
- A `drop` is accepted only if it quotes just the words of a suggestion.
- Of the words that a `filler` quotes, the fluent edition loses all but the notes, which stay. The
  light edition loses the hesitations, and no other word that the marks would leave.
- A word that the marks would leave goes only if a `drop` or a `filler` quotes it.
- A word that no decision quotes stays or goes by the marks alone, unless a `filler` leaves its repair
  unfinished. If it's not in braces, it goes only if its speaker replaced it with a whole word that no
  `filler` quotes.
- Nothing is printed or saved if a decision is malformed or doesn't fit, if a `drop` is of no
  suggestion, or if decisions with different verbs quote one word.

Only tested: that good decisions are accepted, which of a suggestion's words a `drop` removes from each
edition, and when a cut-off word's drop is refused. So are mending a `filler` as braces are mended,
which words come back to the light edition when a repair is left unfinished, which suggestions are no
longer listed, and the messages.

**Printing.** Proved:
- An edition has the letters of exactly the words that weren't removed, each once and in order. Its
  only other letters are those of the transcript's labels.
- At most one letter of a word changes, and only in its case.
- The nearest label above each word is its own speaker's.
- Every label with a remark is in every edition, once and in order.

That no letter slips in among the mended punctuation is checked on every word as it's printed, and
would stop the run. Only tested: which words get capitals, that no two words run together, that a label
begins its line, and that no sentence is rejoined across a remark. So is where a filler's stop goes,
and that tidying makes no range.

**The review.** Proved, of what's removed once the decisions are applied:
- Every removed negative or number is inside a listed removal, whose line gives its place and its
  edition, and quotes its words. A label doesn't count as words here, so nothing is listed when one goes
  with its turn.
- If an edition leaves nothing but notes of an answer, each of that answer's removed words is inside a
  listed removal too.
- No listed removal has a word that stays.
- An edition is printed only after its listed removals have been written to standard error. If
  `review` succeeds, it has printed those of both tidied editions, and `write` saves them before it
  saves any edition. There's no other way to print or save an edition.

Only tested: counting lines and columns, closing up white space and replacing control characters in a
quote, and that no other turn is listed as a lost answer. So are the suggestions, the sparing of
doublings, and the list of unfinished repairs.

**Saving.** It's only tested that `write` saves all three editions, in the right folder and under the
right names, and that it never replaces the transcript or another file that it reads. So is that each file
keeps its mode and group, even if a run is stopped and another finishes the job, and that a crash never
leaves an edition beside another run's review.

Generated conversations, in which three speakers cut in on each other's repairs, are compared with a
model, word for word and remark for remark in all three editions, also with generated decisions. So
are their risky removals and lost answers, and their fluent editions with `filler` decisions are
compared with those that braces give. Others, with timestamps in every form, are checked to give each
turn to its own speaker, and to have the same editions and review as with none, apart from the labels
and the columns. Generated lines, with colons of every kind, are checked to be refused just if one is
unclear. A script runs a million words, which take about 2 seconds and 550 MB for an edition, or 4
seconds and 700 MB with 400,000 decisions.
