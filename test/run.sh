#!/bin/sh
# Tests the output and exit codes of the built program, $PROGRAM. It runs in an empty folder.
set -eu

# Runs a command, saves what it prints in the files out and err, and checks its exit code.
expect_exit() {
  expected_code=$1
  shift
  code=0
  "$@" > out 2> err || code=$?
  if [ "$code" != "$expected_code" ]; then
    echo "$*: expected exit code $expected_code, but got $code: $(cat err)"
    exit 1
  fi
}

expect_text() {
  grep -qF -- "$2" "$1" || { echo "expected '$2' in $1, but got: $(cat "$1")"; exit 1; }
}

echo '0,0 2,3 0,4 -2,3 0,0 0,-2' > kite.txt
expect_exit 0 "$PROGRAM" sound kite.txt -o kite.wav --length 1s
expect_text err '5 strokes and 1 jump, in 50 loops'

"$PROGRAM" sound - -o - --length 1s < kite.txt 2> err | cmp - kite.wav

cp kite.txt only-copy.txt
expect_exit 1 "$PROGRAM" sound - -o only-copy.txt < only-copy.txt
cmp kite.txt only-copy.txt

"$PROGRAM" draw --message 'Ada ♥ Bo' --seed 13 > card.txt
"$PROGRAM" sound card.txt -o - 2> err | "$PROGRAM" show - > from-drawing
"$PROGRAM" sound --message 'Ada ♥ Bo' --seed 13 -o - 2> err | "$PROGRAM" show - > made-up
cmp from-drawing made-up
expect_text made-up '⡇'

expect_exit 1 "$PROGRAM" sound missing -o missing.wav
expect_text err 'no such file or folder'

expect_exit 0 "$PROGRAM" --help
expect_text out usage
