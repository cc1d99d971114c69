#!/bin/sh
# Tests the exit codes of the built program, $PROGRAM, and real runs that share a calendar.
# It runs in an empty folder.
set -eu

# Runs a command, saves what it prints in the files out and err, and checks its exit code.
expect_exit() {
  expected_code=$1
  shift
  code=0
  "$@" > out 2> err || code=$?
  if [ "$code" != "$expected_code" ]; then
    echo "$*: expected exit code $expected_code, but got $code: $(cat err)"
    exit 1
  fi
}

expect_text() {
  grep -qF -- "$2" "$1" || { echo "expected '$2' in $1, but got: $(cat "$1")"; exit 1; }
}

expect_exit 0 "$PROGRAM" cal add Call --from 2027-01-05 --at 09:00 --offset +13:00 \
  --every 'month on the 2nd Tue' --until 2027-06-30
expect_exit 0 "$PROGRAM" cal show
expect_text out '6 occurrences'

expect_exit 1 "$PROGRAM" cal cancel 1 7
expect_text err 'no such meeting'

expect_exit 2 "$PROGRAM" missing show
expect_text err 'no such file or folder'

# A title's bytes may not be UTF-8, and then there's no character to name.
expect_exit 2 "$PROGRAM" cal change 1 1 --title "$(printf 'Caf\351')"
expect_text err "can't contain the byte 0xE9, which isn't UTF-8"

expect_exit 0 "$PROGRAM" --help
expect_text out usage

# No cancellation is lost when several are made at once.
for number in 1 2 3 4 5 6; do "$PROGRAM" cal cancel 1 "$number" > /dev/null & done
wait
expect_exit 0 "$PROGRAM" cal show
[ "$(grep -c canceled out)" = 6 ]

# An edit is saved even if its output is lost, and the exit code says so.
if [ -w /dev/full ]; then
  code=0
  "$PROGRAM" cal split 1 4 > /dev/full 2> err || code=$?
  [ "$code" = 3 ]
  expect_exit 0 "$PROGRAM" cal show
  expect_text out 'series 2'
fi
