#!/bin/sh
# Runs the built program, $PROGRAM, with many rounds, many copies and a large state.
set -eu
. "$(dirname "$0")/helpers.sh"

# Usage: run_all FOLDER COPIES STEP
run_all() {
  started=
  for name in $(seq "$2"); do
    "$PROGRAM" run "$1" "$name" "$3" > /dev/null &
    started="$started $!"
  done
  for pid in $started; do wait "$pid" || fail "a wrapper in $1 exited with $?"; done
}

# Usage: play FOLDER COPIES ROUNDS STEP. The copies are all sound, so none may be excluded.
play() {
  expect_exit 0 "$PROGRAM" init "$1" $(seq "$2") --rounds "$3" --state seed --deadline 1m
  run_all "$1" "$2" "$4"
  expect_exit 0 "$PROGRAM" record "$1"
  expect_equal "the number of unanimous rounds" "$(grep -c ": $2 of $2 agreed" out)" "$3"
}

echo "many rounds"
echo 0 > seed
play long 3 500 sha256sum
last_state=0
for _ in $(seq 500); do last_state=$(echo "$last_state" | sha256sum); done
expect_exit 0 "$PROGRAM" state long
expect_output "$last_state"

echo "many copies"
play wide 51 5 cat

echo "a large state"
head -c 50000000 /dev/urandom > seed
play large 3 2 cat
expect_exit 0 "$PROGRAM" state large
cmp out seed || fail "the state isn't the seed"

echo "a step needn't read its state"
play unread 3 1 true

echo "the last bit of a large state can be flipped, and the next one isn't there"
printf '1 3 flip 399999999\n2 3 flip 400000000\n' > drill
expect_exit 0 "$PROGRAM" init flipped 1 2 3 --rounds 2 --state seed --deadline 1m --faults drill
run_all flipped 3 cat
expect_equal "the number of changed bytes" "$(cmp -l seed flipped/round-000001/3.output | wc -l)" 1
expect_text flipped/round-000002/3.failure 'no bit 400000000'

echo "a long file of faults may be in any order"
seq 200000 -1 1 | sed 's/$/ a crash/' > drill
expect_exit 0 timeout 30 "$PROGRAM" init planned a --rounds 200000 --faults drill
expect_exit 3 "$PROGRAM" report planned
expect_equal "the total" "$(tail -n 1 out)" 'played 0 of 200000 planned faults'
