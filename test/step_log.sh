#!/bin/sh
# Floods standard error from a step, with the built program, $PROGRAM, and real files and pipes.
set -eu
. "$(dirname "$0")/helpers.sh"

echo 0 > zero
new_run() { rm -rf r; "$PROGRAM" init r a --state zero "$@"; }

# Usage: flood BYTES. No message of the wrapper's has an @ in it.
flood() { printf '%s\n' "head -c $1 /dev/zero | tr '\\0' @ >&2 || exit 7"; }

# Usage: expect_log BYTES NOTICES
expect_log() {
  found="$(tr -cd @ < err | wc -c) $(grep -c dropped err || true)"
  expect_equal "the count of bytes and notices" "$found" "$1 $2"
}

echo "a flood is cut short in each round, and the step still votes"
new_run --rounds 2
expect_exit 0 "$PROGRAM" run r a --max-output 2 -- sh -c "$(flood 5000000); $count"
expect_output 'round 1: 1 of 1 agreed on 4355a46b19d3; a voted 4355a46b19d3
round 2: 1 of 1 agreed on 53c234e5e847; a voted 53c234e5e847'
expect_log 2097152 2

echo "a slow reader gets all that's passed on"
new_run --rounds 3
"$PROGRAM" run r a -- sh -c "$(flood 2000000); $count" 2>&1 > out | { sleep 1; cat > err; }
expect_log 3145728 3

echo "it's passed on as it comes, in order with the wrapper's own output"
new_run --rounds 2 --start-within 10s
"$PROGRAM" run r a -- sh -c 'echo "step $VOTE_ROUND" >&2
  until grep -q "step $VOTE_ROUND" out; do sleep 0.02; done' > out 2>&1
expect_output 'step 1
round 1: 1 of 1 agreed on e3b0c44298fc; a voted e3b0c44298fc
step 2
round 2: 1 of 1 agreed on e3b0c44298fc; a voted e3b0c44298fc'

echo "an endless flood is stopped at the deadline, whether or not the log is read"
wait_until_stopped() { wait_for r/round-000001/decision.json && flock -n alive true; }
for first in true wait_until_stopped; do
  new_run --rounds 1 --deadline 2s --start-within 0s
  "$PROGRAM" run r a -- flock alive sh -c "$(flood 1P)" 2>&1 | { $first && cat > err; }
  expect_log 1048576 1
  expect_text err 'a cast no vote in time'
done

echo "a log that isn't read costs no vote, and only so much is kept for it"
new_run --rounds 20
"$PROGRAM" run r a -- sh -c "$(flood 2000000); $count" 2>&1 > out |
  { wait_for r/round-000020/decision.json; cat > err; }
expect_equal "the state" "$("$PROGRAM" state r)" 20
expect_log $((17 * 1048576)) 20

echo "nor does one that's never read, or is full or closed"
mkfifo unread
for redirection in '2<> unread' '2> /dev/full' '2>&-' '2>&1 > /dev/null | true'; do
  new_run --rounds 2
  expect_exit 0 timeout 60 sh -c "\"\$PROGRAM\" run r a -- sh -c \"\$0\" $redirection" \
    "$(flood 2000000); $count"
  expect_equal "the state" "$("$PROGRAM" state r)" 2
done
