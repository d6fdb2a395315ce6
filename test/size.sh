#!/bin/sh
# Runs the built program, $PROGRAM, with many rounds, many copies and a large state.
set -eu

# Usage: run_all FOLDER COPIES STEP
run_all() {
  started=
  for name in $(seq "$2"); do
    "$PROGRAM" run "$1" "$name" "$3" > /dev/null &
    started="$started $!"
  done
  for pid in $started; do wait "$pid"; done
}

# Usage: play FOLDER COPIES ROUNDS STEP. The copies are all sound, so none may be excluded.
play() {
  "$PROGRAM" init "$1" $(seq "$2") --rounds "$3" --state seed --deadline 1m
  run_all "$1" "$2" "$4"
  [ "$("$PROGRAM" record "$1" | grep -c ": $2 of $2 agreed")" = "$3" ]
}

echo 0 > seed
play long 3 500 sha256sum
expected=0
for _ in $(seq 500); do expected=$(echo "$expected" | sha256sum); done
[ "$("$PROGRAM" state long)" = "$expected" ]

play wide 51 5 cat

head -c 50000000 /dev/urandom > seed
play large 3 2 cat
"$PROGRAM" state large | cmp - seed

# A step needn't read its state.
play unread 3 1 true

# The last bit of a large state can be flipped, and the next one isn't there.
printf '1 3 flip 399999999\n2 3 flip 400000000\n' > drill
"$PROGRAM" init flipped 1 2 3 --rounds 2 --state seed --deadline 1m --faults drill
run_all flipped 3 cat
[ "$(cmp -l seed flipped/round-000001/3.output | wc -l)" = 1 ]
grep -q 'no bit 400000000' flipped/round-000002/3.failure

# A long file of faults may be in any order.
seq 200000 -1 1 | sed 's/$/ a crash/' > drill
timeout 30 "$PROGRAM" init planned a --rounds 200000 --faults drill
"$PROGRAM" report planned 2> /dev/null | grep -qx 'played 0 of 200000 planned faults'
