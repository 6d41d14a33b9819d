#!/bin/sh
# Tests the output and exit codes of the built program, $PROGRAM. It runs in an empty folder.
set -eu

# Runs a command, saves what it prints in the files out and err, and checks its exit code.
expect_exit() {
  expected_code=$1
  shift
  code=0
  "$@" > out 2> err || code=$?
  if [ "$code" != "$expected_code" ]; then
    echo "$*: expected exit code $expected_code, but got $code: $(cat err)"
    exit 1
  fi
}

expect_text() {
  grep -qF -- "$2" "$1" || { echo "expected '$2' in $1, but got: $(cat "$1")"; exit 1; }
}

expect_exit 0 "$PROGRAM" --help
expect_text out usage

expect_exit 3 "$PROGRAM" book audit
expect_exit 0 "$PROGRAM" book start --artefact R-17 --unit ohm --pilot NPL --on 2020-03-02
expect_exit 0 "$PROGRAM" book ship PTB --on 2020-03-05
expect_exit 1 "$PROGRAM" book receive LNE --on 2020-03-08
expect_exit 0 "$PROGRAM" book audit
expect_text out 'Replayed 2 entries'

# No view changes a file, and nobody else can read one.
expect_exit 0 "$PROGRAM" book result NPL --on 2020-03-02 --value 1 --uncertainty 1
expect_exit 0 "$PROGRAM" book result NPL --on 2020-03-03 --value 2 --uncertainty 1
cksum book/* > before
for view in status drift scores audit; do expect_exit 0 "$PROGRAM" book "$view"; done
expect_exit 1 "$PROGRAM" book report PTB
cksum book/* | diff before -
test "$(ls -l book/* | cut -c1-10 | sort -u)" = "-rw-------"

# An entry whose confirmation can't be printed is still recorded.
if [ -w /dev/full ]; then
  expect_exit 4 sh -c '"$PROGRAM" book receive PTB --on 2020-03-08 > /dev/full'
  expect_text err 'the command was carried out, but its output was lost'
  expect_exit 0 "$PROGRAM" book status
  expect_text out 'has been at PTB since 2020-03-08'
fi
