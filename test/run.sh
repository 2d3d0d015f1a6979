#!/bin/sh
# Tests the output and exit codes of the built program, $PROGRAM. It runs in an empty folder.
set -e

expect_exit() {
  expected_code=$1
  shift
  code=0
  "$@" > out 2> err || code=$?
  if [ "$code" != "$expected_code" ]; then
    echo "$*: expected exit code $expected_code, but got $code: $(cat err)"
    exit 1
  fi
}

expect_text() {
  grep -qF -- "$2" "$1" || { echo "expected '$2' in $1, but got: $(cat "$1")"; exit 1; }
}

cp "$(dirname "$0")/../examples/village.txt" village.txt
expect_exit 0 "$PROGRAM" village.txt --svg show.svg --script host.txt
expect_text show.svg '<svg'
expect_text host.txt DECIDED
ls -l host.txt > mode
expect_text mode -rw-------

# These sums guard every byte of the village's animation and script, timed and live, since the other
# tests let colors and sizes change. If you meant to change the show, look at it and update them.
cat show.svg host.txt | cksum > sum
expect_text sum '709107013 211100'
expect_exit 0 "$PROGRAM" village.txt --live --svg show.svg --script host.txt
cat show.svg host.txt | cksum > sum
expect_text sum '82708626 219707'

# A link is another name for the ballots, which mustn't be overwritten.
ln -s village.txt link.txt
expect_exit 2 "$PROGRAM" village.txt --svg link.txt
expect_text err 'is the contest file'

# The script is private, so it mustn't reach the animation by a link or by being printed.
ln -s unmade.svg early-link.txt
expect_exit 2 "$PROGRAM" village.txt --svg unmade.svg --script early-link.txt
expect_exit 2 "$PROGRAM" village.txt --svg /dev/stdout

sed '$d' village.txt > spoiled.txt
expect_exit 1 "$PROGRAM" spoiled.txt
expect_text err "The Mayor hasn't given every mark"

expect_exit 2 "$PROGRAM" missing
expect_text err 'no such file or folder'
