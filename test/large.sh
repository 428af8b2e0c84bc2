#!/bin/sh
# Runs the built program on a million words, with and without timestamps, on a million times in one
# line, on repairs that nest 2,000 deep, and on very many remarks, brackets, unclear lines,
# lost answers, decisions and stops.
set -eu

repeat() { awk -v count="$1" -v text="$2" 'BEGIN { while (count-- > 0) printf "%s", text }'; }

repeat 60000 'A: {Um,} [we + we] left in [1952 +\nB: When?\nA: 1953], {you know}.\n' > long.txt
"$PROGRAM" write long.txt --out out
repeat 60000 'A: We left in—\nB: When?\nA: 1953.\n' | cmp - out/long.fluent.txt
test "$(grep -c 'drops a number' out/long.review.txt)" = 60000

repeat 60000 '0:01 A: {Um,} [we + we] left in [1952 +\n(0:04.5) B: When?\nA 0:00:06: 1953], {you know}.\n' > timed.txt
"$PROGRAM" write timed.txt --out out
repeat 60000 '0:01 A: We left in—\n(0:04.5) B: When?\nA 0:00:06: 1953.\n' | cmp - out/timed.fluent.txt
test "$(grep -c 'drops a number' out/timed.review.txt)" = 60000

{ repeat 1000000 '1:02 '; echo 'was what he said to me: go'; } > times.txt
"$PROGRAM" verbatim times.txt | cmp - times.txt

{ repeat 2000 '['; printf 'never'; repeat 2000 ' + again]'; } > deep.txt
test "$("$PROGRAM" fluent deep.txt 2> review)" = Again
grep -q 'drops a negative' review

repeat 200000 'A: We went\nB (nods): {Mm.}\n' > remarks.txt
"$PROGRAM" light remarks.txt > remarks.light.txt
repeat 200000 'A: We went\nB (nods):\n' | cmp - remarks.light.txt

{ printf '[Leeds + '; repeat 500000 '(so '; repeat 500000 'on) '; echo ']'; } > brackets.txt
test "$("$PROGRAM" fluent brackets.txt 2> review | cut -c 1-5)" = Leeds
grep -q 'has no replacement' review

{ echo 'A: [May'; repeat 200000 'van Dyke: Before the raid?\n'; echo '+ June]'; } > unclear.txt
code=0
"$PROGRAM" fluent unclear.txt > unclear.fluent.txt 2> review || code=$?
test "$code" = 1
test ! -s unclear.fluent.txt
grep -q 'unclear.txt:2:9: ' review

# Every line of the review is pasted in, as a keep or a drop.
repeat 80000 'A: Did you go?\nB: {Uh-uh.}\nB: We um wen- went to to Leeds.\n' > talk.txt
"$PROGRAM" review talk.txt > review
grep -q '^Lost answers (80000)' review
sed -n -e 's/^.* edition drops /keep &/p' -e 's/^  /drop /p' review > decisions.txt
"$PROGRAM" write talk.txt --out out --decisions decisions.txt
repeat 80000 'A: Did you go?\nB: Uh-uh.\nB: We went to Leeds.\n' | cmp - out/talk.fluent.txt
test "$(grep -c '(0)$' out/talk.review.txt)" = 4

# Once the transcript has moved down a line, each of them is refused.
code=0
{ echo; cat talk.txt; } | "$PROGRAM" light --decisions decisions.txt > moved.txt 2> refusals || code=$?
test "$code" = 2
test ! -s moved.txt
test "$(grep -c 'decisions.txt:[0-9]*: ' refusals)" = 400000

# Three fillers in every three lines, of which one is all that replaces a word.
repeat 80000 'A: We went, you know, by\nB: Right.\nA: tram to [Leeds + like].\n' > missed.txt
awk '/know/ { print "filler " NR ":13 <<you know>>" }
  /Right/ { print "filler " NR ":4 <<Right>>" }
  /like/ { print "filler " NR ":21 <<like>>" }' missed.txt > decisions.txt
"$PROGRAM" write missed.txt --out out --decisions decisions.txt
repeat 80000 'A: We went by tram to Leeds—\n' | cmp - out/missed.fluent.txt
grep -q '^Unfinished repairs (80000)' out/missed.review.txt

# One filler of a million words.
{ printf 'So '; repeat 500000 'you know, '; echo 'we left.'; } > one.txt
{ printf 'filler 1:4 <<'; repeat 500000 'you know '; echo '>>'; } > decisions.txt
test "$("$PROGRAM" fluent one.txt --decisions decisions.txt)" = 'So, we left.'

# Very many stops that are taken back, and numbers that are parted.
repeat 80000 'A: [He hit me, + {um.} Tom did] in 1952—{um,} 1953. [nods] {Mm.}\n' > stops.txt
"$PROGRAM" light stops.txt > stops.light.txt
repeat 80000 'A: He hit me— Tom did in 1952— 1953. [nods]\n' | cmp - stops.light.txt

{ printf '[He hit me, + '; repeat 400000 '[sobs] {um}; '; echo ']'; } > notes.txt
"$PROGRAM" fluent notes.txt > notes.fluent.txt 2> review
{ printf 'He hit me—'; repeat 400000 ' [sobs]'; echo; } | cmp - notes.fluent.txt
