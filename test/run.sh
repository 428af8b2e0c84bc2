#!/bin/sh
# Tests the output and exit codes of the built program, $PROGRAM. It runs in an empty folder.
set -eu

# Runs a command, saves what it prints in the files out and err, and checks its exit code.
expect_exit() {
  expected_code=$1
  shift
  code=0
  "$@" > out 2> err || code=$?
  if [ "$code" != "$expected_code" ]; then
    echo "$*: expected exit code $expected_code, but got $code: $(cat err)"
    exit 1
  fi
}

expect_text() {
  grep -qF -- "$2" "$1" || { echo "expected '$2' in $1, but got: $(cat "$1")"; exit 1; }
}

echo 'ANN: {Um,} [we + we] left in [1952 + 1953].' > ann.txt
echo 'ANN: Um, we— we left in 1952— 1953.' > expected
expect_exit 0 "$PROGRAM" verbatim ann.txt
diff expected out

echo 'ANN: We left in 1953.' > expected
expect_exit 0 "$PROGRAM" fluent < ann.txt
diff expected out
expect_text err '<<1952>>'

expect_exit 0 "$PROGRAM" write ann.txt --out editions/1
diff expected editions/1/ann.fluent.txt
expect_text editions/1/ann.review.txt '<<1952>>'

# If the risky removals can't be listed, the edition isn't printed.
if [ -w /dev/full ]; then
  expect_exit 3 sh -c '"$PROGRAM" fluent ann.txt 2> /dev/full'
  test ! -s out
fi

echo 'ANN: a + b' > bad.txt
expect_exit 1 "$PROGRAM" light bad.txt
expect_text err 'bad.txt:1:8:'

expect_exit 2 "$PROGRAM" verbatim missing
expect_text err 'no such file or folder'

expect_exit 0 "$PROGRAM" --help
expect_text out usage

# A second write leaves private files private.
umask 022
chmod 600 editions/1/*
expect_exit 0 "$PROGRAM" write ann.txt --out editions/1
test "$(ls -lA editions/1 | grep -c '^-rw------- ')" = 4
test "$(ls -A editions/1 | wc -l)" -eq 4
