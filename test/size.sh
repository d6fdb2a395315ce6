#!/bin/sh
# Runs the built program, $PROGRAM, with many rounds, many copies and a large state.
set -eu

# Usage: play FOLDER COPIES ROUNDS STEP. The copies are all sound, so none may be excluded.
play() {
  "$PROGRAM" init "$1" $(seq "$2") --rounds "$3" --state seed --deadline 1m
  started=
  for name in $(seq "$2"); do
    "$PROGRAM" run "$1" "$name" "$4" > /dev/null &
    started="$started $!"
  done
  for pid in $started; do wait "$pid"; done
  [ "$("$PROGRAM" record "$1" | grep -c ": $2 of $2 agreed")" = "$3" ]
}

echo 0 > seed
play long 3 500 sha256sum
expected=0
for _ in $(seq 500); do expected=$(echo "$expected" | sha256sum); done
[ "$("$PROGRAM" state long)" = "$expected" ]

play wide 51 5 cat

head -c 50000000 /dev/urandom > seed
play large 3 2 cat
"$PROGRAM" state large | cmp - seed

# A step needn't read its state.
play unread 3 1 true
