#!/bin/sh
# Tests the output and exit codes of the built program, $PROGRAM. It runs in an empty folder.
set -eu

# Runs a command, saves what it prints in the files out and err, and checks its exit code.
expect_exit() {
  expected_code=$1
  shift
  code=0
  "$@" > out 2> err || code=$?
  if [ "$code" != "$expected_code" ]; then
    echo "$*: expected exit code $expected_code, but got $code: $(cat err)"
    exit 1
  fi
}

expect_text() {
  grep -qF -- "$2" "$1" || { echo "expected '$2' in $1, but got: $(cat "$1")"; exit 1; }
}

# The first list has a precomposed é, and the second has an e and then an acute accent.
printf 'gbogbo\nil\303\251\n' > first
printf 'ile\314\201\ncoco\ngun\n' > second
printf 'gun\ngbogbo\nil\303\251\n' > expected
expect_exit 1 "$PROGRAM" sort first second
diff expected out
expect_text err 'second:2: "coco" is set aside'

expect_exit 0 "$PROGRAM" sort < expected
diff expected out

expect_exit 2 "$PROGRAM" sort missing
expect_text err 'no such file or folder'

# Both commands give the same reason for a word that isn't UTF-8, such as ilé in Latin-1.
printf 'il\351' > latin1
expect_exit 1 "$PROGRAM" sort latin1
expect_text err "wasn't saved as UTF-8"
expect_exit 1 "$PROGRAM" explain "$(cat latin1)" ba
expect_text err "wasn't saved as UTF-8"

# Losing the list, or the account of what it leaves out, is a failure.
if [ -w /dev/full ]; then
  expect_exit 3 sh -c '"$PROGRAM" sort second > /dev/full'
  expect_exit 3 sh -c '"$PROGRAM" sort second 2> /dev/full'
  diff /dev/null out
fi

expect_exit 0 "$PROGRAM" --help
expect_text out usage
