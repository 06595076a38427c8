#!/bin/sh
# Three officers enter transfers at once, and many of their commands are killed partway. The book
# has to keep every entry that was confirmed, and the ship all of its water.
set -eu

fail() { echo "$1"; exit 1; }

for tank in A B C; do "$PROGRAM" book add-tank $tank 9000t; done > /dev/null 2>&1
{
  "$PROGRAM" book uptake A 3000t --place Santos
  "$PROGRAM" book uptake B 3000t --place Santos --generator
  "$PROGRAM" book uptake C 3000t --place Santos
  "$PROGRAM" book exchange C --lat -10 --lon -30 --depth 4200
} > /dev/null

officer() {
  for round in $(seq 200); do
    # Every other command is killed after 1 to 9 ms, unless it has finished.
    limit=60
    if [ $((round % 2)) = 0 ]; then limit=0.00$((round % 9 + 1)); fi
    code=0
    timeout -s KILL $limit "$PROGRAM" book transfer "$1" "$2" "$((1000 + round))kg" || code=$?
    [ $code = 0 ] || [ $code = 137 ] || fail "a transfer exited with $code"
  done >> "told.$1" 2> "errors.$1"
}

officer A B & first=$!
officer B C & second=$!
officer C A & third=$!
status=0
for job in $first $second $third; do wait "$job" || status=1; done
[ $status = 0 ] || fail "$(tail -n 3 told.* errors.*)"

"$PROGRAM" book book > printed
sed 's/^Confirmed entry //' told.* > confirmed
[ "$(grep -c Transfer confirmed)" -ge 300 ] || fail "too few transfers were confirmed"
if grep -vxFf printed confirmed; then fail "those confirmed lines aren't in the book"; fi

for origin in coastal exchanged fresh; do
  total=0
  for tank in A B C; do
    held=$("$PROGRAM" book mix $tank | awk -v origin=$origin '$1 == origin { print $2 }' | tr -d ,)
    total=$((total + held))
  done
  [ $total = 3000000 ] || fail "the ship has $total kg of $origin water"
done
