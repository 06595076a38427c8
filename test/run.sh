#!/bin/sh
# Tests the output and exit codes of the built program, $PROGRAM. It runs in an empty folder.
set -eu

# Runs a command, saves what it prints in the files out and err, and checks its exit code.
expect_exit() {
  expected_code=$1
  shift
  code=0
  "$@" > out 2> err || code=$?
  if [ "$code" != "$expected_code" ]; then
    echo "$*: expected exit code $expected_code, but got $code: $(cat err)"
    exit 1
  fi
}

expect_text() {
  grep -qF -- "$2" "$1" || { echo "expected '$2' in $1, but got: $(cat "$1")"; exit 1; }
}

expect_exit 0 "$PROGRAM" book add-tank 1P 500t
expect_exit 0 "$PROGRAM" book uptake 1P 200t --place Santos
expect_text out 'Confirmed entry 2.'

expect_exit 1 "$PROGRAM" book uptake 1P 301t --place Santos
expect_text err '1P has room for only 300,000 kg'

expect_exit 0 "$PROGRAM" book soundings
expect_text out '1P    200,000 kg  500,000 kg  40.0%'

# An entry is dated by the real clock, in UTC wherever the ship is.
earliest=$(date -u '+%F %R')
expect_exit 0 env TZ=JST-9 "$PROGRAM" book add-tank 1S 500t
latest=$(date -u '+%F %R')
dated=$(sed -n 's/^Confirmed entry 3\. \(.*\) UTC .*/\1/p' out)
printf '%s\n' "$earliest" "$dated" "$latest" | LC_ALL=C sort -c ||
  { echo "an entry made between $earliest and $latest is dated '$dated'"; exit 1; }

expect_exit 0 "$PROGRAM" --help
expect_text out usage

# The largest amounts that the program takes.
expect_exit 0 "$PROGRAM" huge add-tank A 1000000000000000t
expect_exit 0 "$PROGRAM" huge add-tank B 1000000000000000t
expect_exit 0 "$PROGRAM" huge uptake A 999999999999999999kg --place Santos
expect_exit 0 "$PROGRAM" huge uptake A 1kg --place Santos --generator
expect_exit 0 "$PROGRAM" huge transfer A B 1000000000000000t
expect_exit 0 "$PROGRAM" huge soundings
expect_text out '100.0%'
expect_exit 5 "$PROGRAM" huge check-discharge B 1000000000000000t
expect_exit 0 "$PROGRAM" huge exchange B --lat 0 --lon 0 --depth 9223372036854775807
expect_exit 0 "$PROGRAM" huge mix B
expect_text out 'exchanged  1,000,000,000,000,000,000 kg  100.0%'
expect_exit 0 "$PROGRAM" huge discharge B 1000000000000000t --place Hull
expect_exit 0 "$PROGRAM" huge book
expect_text out 'B holds 0 kg'

# A late entry that leaves too little room for the uptakes after it, one that has them cut, and then
# one that revises many lines.
early='--at 2020-01-01T00:00:00Z'
expect_exit 1 "$PROGRAM" huge exchange A --lat 0 --lon 0 --depth 1 $early
expect_text err 'add --late'
expect_exit 1 "$PROGRAM" huge uptake A 12kg --place Santos $early --late
expect_text err 'entry 3 would then be impossible: A has room for only 999,999,999,999,999,988 kg'
expect_exit 0 "$PROGRAM" huge uptake A 11kg --place Santos $early --late
expect_text out 'entry 3 now took up 999,999,999,999,999,989 kg'
expect_text out 'entry 4 now took up 0 kg'

expect_exit 0 "$PROGRAM" late add-tank A 1000000000000000t
expect_exit 0 "$PROGRAM" late uptake A 1000000000000000t --place Santos $early
for round in $(seq 300); do expect_exit 0 "$PROGRAM" late discharge A 1t --place Hull; done
expect_exit 0 "$PROGRAM" late exchange A --lat 0 --lon 0 --depth 4200 $early --late
[ "$(grep -c 'now released 1,000 kg (0 coastal' out)" = 300 ] || { cat out; exit 1; }
expect_text out 'A now holds 999,999,999,999,700,000 kg (0 coastal'
expect_exit 0 "$PROGRAM" late check-discharge A 1t

# A strike and a correction that each revise all of those lines again, and a capacity that's too
# small for them by the least amount.
expect_exit 0 "$PROGRAM" late strike 303 --reason 'never done'
[ "$(grep -c WARNING out)" = 300 ] || { cat out; exit 1; }
expect_exit 5 "$PROGRAM" late check-discharge A 1t
expect_exit 0 "$PROGRAM" late uptake A 1000000000000000t --place Santos --generator \
  --corrects 2 --reason 'it was fresh'
[ "$(grep -c 'now released 1,000 kg (0 coastal' out)" = 300 ] || { cat out; exit 1; }
expect_exit 1 "$PROGRAM" late add-tank A 999999999999999989kg --corrects 1 --reason 'wrong plan'
expect_text err 'entry 305 would then be impossible'
expect_exit 1 "$PROGRAM" late strike 9223372036854775807 --reason typo
expect_exit 0 "$PROGRAM" late book
[ "$(grep -c 'STRUCK OUT' out)" = 2 ] || { cat out; exit 1; }

# A late exchange of the largest amount, just too shallow, spoils all of those discharges again.
expect_exit 0 "$PROGRAM" late exchange A --lat 0 --lon 0 --depth 199 $early --late
[ "$(grep -c 'WARNING: the depth' out)" = 1 ] || { cat out; exit 1; }
[ "$(grep -c 'now released 1,000 kg (1,000 coastal' out)" = 300 ] || { cat out; exit 1; }
expect_text out 'A holds 1,000,000,000,000,000,000 kg (1,000,000,000,000,000,000 coastal'
expect_exit 5 "$PROGRAM" late check-discharge A 1t

# A correction needs --late to move before the uptake, which it cuts. It shows what it struck out.
moved='uptake A 10kg --place Santos --corrects 306 --reason typo --at 2019-01-01T00:00:00Z'
expect_exit 1 "$PROGRAM" late $moved
expect_text err 'entry 305 is on the same tank'
expect_exit 0 "$PROGRAM" late $moved --late
expect_text out 'entry 305 now took up 999,999,999,999,999,990 kg'
expect_text out 'Struck out: 306. 2020-01-01 00:00 UTC  Exchange of all the water in A'
