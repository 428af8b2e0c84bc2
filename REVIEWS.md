# Reviews

## 2027-01-08, of commit 1050cd4

**Tried,** all through the built program:
- About 150 transcripts written by hand, on the edges of repairs, rejoining, mending and the lists,
  and on `keep`, `drop` and `filler` where they meet each other, notes, quotes and repairs.
- About 20,000 generated ones, with their review lines pasted back as decisions. None crashed, and no
  decision changed a verbatim edition.
- `write` through links, onto its own input and twelve times at once, a full disk, a closed standard
  error, a file cut short, and an edition piped back in. No input file was harmed.
- A million words, and 100,000 each of speakers, open repairs and interruptions, took about a second
  or less. Only inputs that no transcript would have were slow: 100,000 dropped cut-off words in one
  sentence took 6 s, and repairs nested 20,000 deep took 28 s.

### Bugs, worst first

**1. Some negatives and numbers are removed without being listed.**

    BOB: Did you sign?
    ANN: {Unh-uh.} My brother did.

"Unh-uh" is a usual spelling of the spoken "no". SPEC.md says that a removal with a negative or a
number is always listed, and `{Uh-uh.}` here is. But `fluent` prints `ANN: My brother did.` with
nothing on standard error, and `review` lists nothing. These go unlisted too:

| Input | Fluent edition | Though this is listed |
|-|-|-|
| `[Naebody + Somebody] came.` | `Somebody came.` | "nobody", "didnae" |
| `We had [naething + a bit].` | `We had a bit.` | "didnae" |
| `A [tuppenny + large] loaf`, and "thruppenny" and "ha'penny" | `A large loaf` | "tuppence", "twopenny" |
| `[WWII + Korea]` | `Korea` | "WW2", "XII" |
| `[thirdly + lastly]` | `lastly` | "third" |

**2. Tidying turns a corrected number into a range.**

    ANN: I was there [1952— +
    BOB: {Mm.}
    ANN: 1953].

`light` should give `I was there 1952— 1953.`, as it does without the transcriber's dash. NOTES.md says
that the dash at a break has a space after it, so that this isn't read as a range. It gives
`I was there 1952—1953.`, and lists nothing. So a corrected year reads as a stay over two years. With an
en dash it's the same. `1952—1953` also comes, unlisted, from:
- `It was [1952—{um,} + 1953].` in the light edition
- `It was 1952—{um,} 1953.` in both tidied editions
- `ANN: It was 1952—I mean, 1953.` with `filler 1:18 <<I mean>>`, in the fluent edition

**3. A sum of money loses its minus sign, or gains one, if the sign is an en dash.**

    BOB: And the balance?
    ANN: {Um,} –£50.

Both tidied editions should give `ANN: –£50.`, since only "Um" goes, and `–50` and `-£50` do keep their
signs. Both give `ANN: £50.`, and nothing is listed. So a debt reads as a credit. Also:
- `It was [fine + –£50].` gives `It was £50.` in the fluent edition, unlisted.
- `ANN: The balance was`, `BOB: {Mm.}`, `ANN: –£50.` on three lines gives `The balance was £50.`, unlisted.
- `It was [–£50 + £50].` should give `It was £50.`, and the fluent edition has `It was–£50.` That
  removal is listed, but as `<<£50>>`.

**4. A decision that fits is refused, in two rare cases.** Each exits with 2, so nothing is lost.
README.md says that a line of the review can be pasted after the verb, and that capitals are ignored.
- With `B: er… (>>!`, the review's own line, as `drop 1:4: hesitation: <<er…>> (>>!`, gets "no
  suggestion has just this place and these words".
- With `A: {5 ΟΔΟΣ...then} x`, `keep 1:5 <<5 ΟΔΟΣ...then>>` gets "these aren't the transcript's next
  words".

### For the owner to decide

Each of these is allowed by README.md or NOTES.md, or could fairly be wanted. Each was tried, and could
hurt a user. None gives a warning, unless it says so.

1. **Should a second `--decisions` be refused?** With `--decisions d1 --decisions d2`, d1 is ignored and
   the run succeeds, so a "not" that d1 keeps is removed, and listed as any removal is. A second
   decision on a line is ignored too, as when `cat` joins a file that has no last line ending to another.
2. **Should a `filler` be able to turn a statement into a question?** With "you know" named,
   `It was cold, you know?` gives `It was cold?`, as the ticket asks. Braces can avoid that, by
   `{you know?}`, but no decision can.
3. **Should `write` replace another transcript's editions?** Files named `Smith 1987.03.01` and
   `Smith 1987.03.02` both save as `Smith 1987.03.fluent.txt` and so on. So do a.txt and a.md as `a`.
4. **Should more lost answers be listed?** After `BOB: Did you go?`, `ANN: {Mm-hm.}` goes unlisted if
   `BOB: Take your time.` or `ANN: [laughs]` comes between. So it does if Ann's turn also has `(nods)`,
   a bare timestamp on its next line, or more speech, as in `{Mm-hm.} My brother did.`
5. **Should `{Uh uh.}` with a space count as a negative?** It's taken for two hesitations, so even the
   light edition loses it. "Unhappy" isn't listed either, as NOTES.md says.
6. **Should what isn't speech complete a repair?** `[Leeds + <inaudible>]` and `[Hull + xxx]` lose
   their place names. So does `[Leeds +` if all that follows is a line with just `00:12:04`, and `{um}]`.
7. **Should a missed label with no colon stop the run?** A line `BOB - Before the raid?`, between
   `ANN: We left [in May` and `+ in June].`, is deleted from the fluent edition as Ann's abandoned words.
8. **Should a note with a plus in it be noticed?** `he [laughs + coughs] left` gives `he coughs left`.
9. **Should doubtful punctuation be listed?** `bread, {um,} butter and jam` gives `bread butter and jam`.
   With "you know" named as a filler, `‘go home, you know’ and left` loses its closing quote.

## 2027-01-08, a second review, of commit 9ae2106

The code is the same as above, so those bugs and questions are all still open. The numbers go on from
theirs.

**Tried,** all through the built program, and where the first review didn't look:
- About 100 transcripts written by hand: stops and dashes beside fillers, punctuation that begins a turn
  or a line, labels alone on a line, no-break spaces, dialect spellings, and stumbles that aren't suggested.
- 4,000 generated ones, each laid out eight ways, such as wrapped, or with CR LF, tabs or no-break spaces.
  None crashed, no two words ran together, and no layout changed a word or how many lines were listed.
- The command line: `--name=value`, `-`, empty and piped arguments, odd file names, `..` in `--out`, and a
  second `write` over private files. No input file was harmed.
- Sixteen large inputs of new shapes, such as 1.2 million words on one line. The slowest took 4 s.

### Bugs, worst first

None of these gives a warning, unless it says so.

**5. A full stop is lost between two fillers, so two sentences become one.**

    ANN: I said no {um.} {Er,} one man signed.

Both tidied editions should give `I said no. One man signed.`, as they do for `{um.} One man` and for
`{um}. {Er,} one man`. NOTES.md says that a stop moves from inside the braces. Both give
`I said no one man signed.`, which says something else. README.md's warning about guesses covers only
commas and capitals. Also, in the fluent edition:
- `We did not, {you know.} {Um,} many did.` gives `We did not many did.`
- So does `ANN: We did not, you know. Like, many did.` with `filler 1:18 <<you know. Like>>`.
- `I got an A, {you know.} We left.` gives `I got an A, We left.`

**6. Abandoned words are printed as a finished statement, if the transcriber punctuated the break.**

    ANN: [He hit me— + {um.} He shouted at me].

`light` should give `He hit me— He shouted at me.`, as it does without the transcriber's dash. It gives
`He hit me. He shouted at me.` So what Ann took back reads as something that she stated, and nothing
shows the break. It's the same with a comma for the dash. `[He hit me— + {um}].` gives `He hit me.` in
both tidied editions, where `[He hit me + {um}].` gives `He hit me—`. That one is listed as unfinished.

**7. A dash that resumes a turn becomes a minus sign, even in the verbatim edition.**

    ANN: It was about –
    BOB: In the hut?
    ANN: – 10 degrees.

There are no marks here, so every edition should keep the space in `– 10 degrees.` All three give
`ANN: –10 degrees.`, which NOTES.md reads as minus ten. `ANN: - 5 of us went.` gives `-5 of us went.`
Other unmarked text is changed too, in every edition:
- `It was the .com boom.` gives `It was the.com boom.`
- `We had:`, `- eggs` and `- milk` on three lines give `We had: -`, `eggs -` and `milk`, though NOTES.md
  says that line breaks are kept.

**8. A second `write` makes private editions readable by everyone.** With the usual umask of 022:

    cleanread write t.txt --out q
    chmod 600 q/*
    cleanread write t.txt --out q

All four files should stay private, since an interview may be closed to the public. t.review.txt keeps
mode 600, but the three editions, which have the whole interview, go back to 644.

**9. An emptied turn keeps its label, if a blank line follows the label.** With a blank line between each
of `ANN:`, `We went`, `BOB:`, `{Mm.}`, `ANN:` and `to Leeds.`, both tidied editions keep a bare `BOB:`, and
leave Ann's sentence in two turns. NOTES.md says that such a turn goes and the sentence is rejoined, as
happens when each label has its words on the very next line.

**10. Three small ones.**
- `ANN: {‘Course,} we left.` should give `We left.` in the fluent edition, and gives `‘We left.`, with a
  quote that never closes. `[‘52 + 1953]` gives `‘1953`. A word processor types a leading apostrophe so.
- `I gave it to [him + 'er].` should give `I gave it to 'er.` in the fluent edition. The dialect "her" is
  taken for a hesitation, so "him" stays, and the repair is listed as having no replacement.
- A no-break space (U+00A0) before `(laughing) ANN:`, or before the colon of `BOB (laughing):`, makes it
  a new speaker, where a plain space doesn't. A `+` there that goes on with their repair stops the run.

### For the owner to decide

10. **Should a removed question be listed, if its answer stays?** Here the fluent edition drops "Were you
    hungry?", so Ann's "Yes." comes to answer "Did you steal it?" Nothing is listed.

        INT: Did you steal it?
        ANN: Well.
        INT: [Were you hungry? +
        ANN: Yes.
        INT: Were you starving?]

11. **Should labels that differ only in a remark be one speaker inside a repair?** README.md makes
    `SMITH (Mr):` and `SMITH (Mrs):` the same person. So if she says "I hated it." between his
    `We [went to Leeds` and `+ drove to York].`, the fluent edition deletes her words, unlisted.
12. **Should a filler's stop finish a sentence that was broken off?** With no repair marked,
    `He hit me— {um}.` gives `He hit me.` in both tidied editions. And `You took it, {right?}` gives
    `You took it.` in the fluent one, so an interviewer's question becomes an accusation.
13. **Should more stumbles be suggested?** A cut-off word isn't if "to", "and" or "or" follows, as in
    `I wan- to go`, or if it ends in a dash, as in `wen-- went`. Nor is "mm" without braces. So they can't
    be dropped, and neither README.md nor NOTES.md says so.
